// The solids that a study measures, for one bottle or for a family of them.

import ./bounds { Bounds }
import ./grid { Block }
import ./solid { Solid }

// The glass is the body without the cavity. Each grid covers its solid.
pub data Shape {
  body: Solid,
  body_grid: Block,
  cavity: Solid,
  cavity_grid: Block,

  // The height of the stopper's underside, in microns. Room above it isn't capacity.
  fill_limit: Bounds? = none,

  // It's none for one bottle.
  family: CommonOpenings? = none,
}

// Where every bottle of a family is open. The family's own solids can't show that, since they're in
// doubt wherever the ranges move a surface.
pub data CommonOpenings {
  // This body is around each bottle's, and this cavity is within each. Wherever these are open,
  // every bottle is.
  outer_body: Solid,
  inner_cavity: Solid,

  // The mouths that are known without a search.
  mouths: List<Block>,
}

pub fn Shape.glass(self) -> Solid { :combined(:difference, @body, @cavity) }
