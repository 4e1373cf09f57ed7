// The solids that a study measures, for one bottle or for a family of them.

import ./bounds { Bounds }
import ./grid { Block }
import ./solid { Solid }

// The glass is the body without the cavity. Each grid covers its solid.
pub data Shape {
  body: Solid,
  body_grid: Block,
  cavity: Solid,
  cavity_grid: Block,

  // The height of the stopper's underside, in microns. Room above it isn't capacity.
  fill_limit: Bounds? = none,

  // Only a family has these. Its mouths are those that are known without a search.
  thickest: Walls? = none,
  mouths: List<Block> = [],
}

// A body that's around each of a family's, and a cavity that's within each. Wherever these are
// open, every one of its bottles is.
pub data Walls { body: Solid, cavity: Solid }

pub fn Shape.glass(self) -> Solid { :combined(:difference, @body, @cavity) }
