// How a solid meets a block of the grid. This is where floats become exact integers.

import vectors { Axis, vec3 }
import ./bounds { Bounds }
import ./figure { Figure }
import ./grid { Block, Cube, Microns, Span, max_microns, microns_per_mm }
import ./half_space { HalfSpace, Limit, Normal, Slope, max_limit, max_slope }
import ./joints
import ./linear { Linear, Triple }
import ./region { Extent, Region }
import ./solid { Solid }

pub type Cut = inside | outside | undecided(Slab)

// Two parallel planes that have a solid's surface between them, within one block.
pub type Slab { normal: Normal, inner_limit: Limit, outer_limit: Limit }
  where inner_limit <= outer_limit

pub fn Slab.surely_inside(self) -> HalfSpace { HalfSpace { normal: @normal, limit: @inner_limit } }
pub fn Slab.maybe_inside(self) -> HalfSpace { HalfSpace { normal: @normal, limit: @outer_limit } }

// Returns a slab that says the same. For a decided block, its planes are far beyond any grid.
pub fn Cut.slab(self) -> Slab {
  normal = Normal { x: 1, y: 1, z: 1 }
  match self {
    :inside => Slab { normal, inner_limit: max_limit, outer_limit: max_limit }
    :outside => Slab { normal, inner_limit: -max_limit, outer_limit: -max_limit }
    :undecided(slab) => slab
  }
}

// Returns a cut that's sure of nothing inside, and so is right for any part of the solid.
pub fn Cut.doubted(self) -> Cut { :undecided(Slab { ..@slab(), inner_limit: -max_limit }) }

pub spec fn Cut.is_true_of(self, figure: Figure, block: Block) -> Bool {
  opaque

  match self {
    :inside => figure.fills(block)
    :outside => figure.filled_in(block) == 0
    :undecided(slab) => {
      slab.surely_inside().is_within(figure, block) and slab.maybe_inside().encloses(figure, block)
    }
  }
}

// True if this is what the floating-point geometry says of the block.
pub spec fn Cut.is_found(self, solid: Solid, block: Block) -> Bool {
  opaque

  Cut.of(solid.field(region_of(block)), block) returns _
    and if Cut.of(solid.field(region_of(block)), block) returns found { found == self }
}

// True if the geometry calls none of the blocks that have the cell outside.
pub spec fn is_never_outside(cell: Cube, solid: Solid) -> Bool {
  opaque

  every block: Block { not (block.has(cell) and Cut.outside.is_found(solid, block)) }
}

// True if the figure is the solid, as far as the floating-point geometry can tell: it's within the
// grid, and it agrees with each single block's cut. The proofs of the volumes start from this.
pub spec fn is_figure_of(figure: Figure, solid: Solid, grid: Block) -> Bool {
  figure.is_well_formed()
    and (every speck in figure.filled { grid.has(figure.cell_of(speck)) })
    and every block: Block, found: Cut {
      if found.is_found(solid, block) { found.is_true_of(figure, block) }
    }
}

// Returns the cells that cover an extent, or none if it reaches beyond those that can be counted.
pub fn grid_around(extent: Extent) -> Block? {
  Block {
    x: try span_around(extent.low.x, extent.high.x),
    y: try span_around(extent.low.y, extent.high.y),
    z: try span_around(extent.low.z, extent.high.z),
  }
}

// The spare cell at each end covers the rounding of the products.
fn span_around(low: F64, high: F64) -> Span? {
  (first, last) = (try microns(low, -1.0), try microns(high, 1.0))
  if first >= last { field_is_broken() }
  Span { low: first, high: last }
}

fn microns(mm: F64, spare: F64) -> Microns? {
  ((mm * microns_per_mm).round() + spare).to_int(-max_microns, max_microns)
}

// Rounds a height down and up. No solid is over a meter from the origin, so all heights beyond that
// have the same volume below them, and the next micron stands for them all.
pub fn microns_around(mm: F64) -> Bounds {
  claim are_around(result, mm)

  nearest = (mm * microns_per_mm).round().to_int_clamped(-max_microns, max_microns)

  // This is only rounded once, so its sign is exact.
  excess = mm.mul_add(microns_per_mm, -F64(nearest))
  Bounds { low: nearest - Int(excess < 0.0), high: nearest + Int(excess > 0.0) }
}

// It leaves a picometer for the rounding in its own arithmetic.
pub spec fn are_around(microns: Bounds, mm: F64) -> Bool {
  microns.high - microns.low <= 1
    and if mm.abs() <= 1000.0 {
      F64(microns.low) - 1e-6 <= mm * 1000.0 <= F64(microns.high) + 1e-6
    }
}

pub fn region_of(block: Block) -> Region { region_around(middle_of(block), half_of(block)) }

// Both arguments are in microns.
pub fn region_around(middle: Triple, half: Triple) -> Region {
  Extent { low: (middle - half) / microns_per_mm, high: (middle + half) / microns_per_mm }.region()
}

// In microns. It's well over `solid.contact`, and well under a cell.
pub const margin = 0.01

// Returns a box that reaches past another by the margin. Both arguments are in microns.
pub fn region_just_beyond(middle: Triple, half: Triple) -> Region {
  region_around(middle, half + margin)
}

// Returns a solid's field over a block, such that it also holds on the block's faces. A plain field
// can call all of a block inside when the surface lies on a face, so this looks a little beyond.
pub fn field_with_faces(solid: Solid, block: Block) -> Linear {
  half = half_of(block)
  joints.field(solid, region_just_beyond(middle_of(block), half))
    .over_middle(half / (half + margin))
}

pub fn middle_of(block: Block) -> Triple {
  Block { x, y, z } = block
  vec3(F64(x.low + x.high), F64(y.low + y.high), F64(z.low + z.high)) / 2.0
}

pub fn half_of(block: Block) -> Triple {
  vec3(F64(block.x.length()), F64(block.y.length()), F64(block.z.length())) / 2.0
}

// Says where in the block a field is negative. The field is over `region_of(block)`.
pub fn Cut.of(field: Linear, block: Block) -> Cut {
  claim never panics except [field_is_broken]

  if field.high() < 0.0 { return :inside }
  if field.low() > 0.0 { return :outside }

  half = half_of(block)
  slope = field.slope / half
  scale = scale_for(field, half)
  normal = Normal {
    x: whole(slope.x * scale),
    y: whole(slope.y * scale),
    z: whole(slope.z * scale),
  }

  // The field is 0 where the plane's own value equals this offset.
  direction = vec3(F64(normal.x), F64(normal.y), F64(normal.z))
  plane = linear.sloping(direction.dot(middle_of(block)), direction * half)
  offset = plane.minus(field.times(scale))
  inner_limit = exact(offset.low().floor(), max_limit)
  outer_limit = exact(offset.high().ceil(), max_limit)
  if inner_limit > outer_limit { field_is_broken() }
  :undecided(Slab { normal, inner_limit, outer_limit })
}

// Returns a factor that makes a field's slopes so large that rounding them loses little.
fn scale_for(field: Linear, half: Triple) -> F64 {
  slope = (field.slope / half).map(rise => rise.abs())
  F64(max_slope - 1) / max(max(slope.x, slope.y), max(slope.z, field.slack / max_microns))
}

// Chooses the axis that's most to blame for a slab's thickness. So a block on a straight edge or an
// upright wall stays long in the direction where nothing changes.
pub fn axis_to_split(field: Linear, block: Block) -> Axis {
  claim block.cells() == 1 or block.span(result).length() > 1

  // Rounding a slope tilts the planes, which costs most along a long side.
  half = half_of(block)
  blame = field.blame + half / scale_for(field, half)
  axis: Axis = if blame.x >= blame.y and blame.x >= blame.z {
    0
  } else if blame.y >= blame.z {
    1
  } else {
    2
  }

  if block.span(axis).length() > 1 { axis } else { block.longest_axis() }
}

fn whole(slope: F64) -> Slope {
  truncated = exact(slope, max_slope)
  if truncated == 0 { 1 } else { truncated }
}

// Drops the fraction.
fn exact(number: F64, most: Size) -> Int { number.to_int(-most, most) else field_is_broken() }

// The limits on sizes and stretches are meant to rule this out.
pub fn field_is_broken() -> never { panic("a field isn't finite, or has a negative slack") }
