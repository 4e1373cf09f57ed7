// The exact volume that a plane cuts from a block.

part proofs/half_space

import ./figure { Figure }
import ./grid { Block, Cube, Microns, Span, max_microns }

// With this limit, the cubes that `scaled_volume` adds up fit in an i128 for any block.
pub const max_slope = 1 << 18

// A slope is never 0, so that one formula serves for every plane.
pub type Slope = Int where -max_slope <= it <= max_slope and it != 0

pub data Normal { x: Slope, y: Slope, z: Slope }

// A plane that passes through the grid has a far smaller limit than this.
pub const max_limit = 1 << 50

pub type Limit = Int where -max_limit <= it <= max_limit

// The points, in microns, whose product with `normal` is at most `limit`.
pub data HalfSpace { normal: Normal, limit: Limit }

spec fn Normal.at(self, corner: Cube) -> Int { @x * corner.x + @y * corner.y + @z * corner.z }

// True if some of a speck is strictly under the plane.
pub spec fn HalfSpace.reaches(self, speck: Cube, fineness: Int) -> Bool {
  Normal { x, y, z } = @normal
  @normal.at(speck) + min(x, 0) + min(y, 0) + min(z, 0) < fineness * @limit
}

// True if all of a speck is in the half space.
pub spec fn HalfSpace.covers(self, speck: Cube, fineness: Int) -> Bool {
  Normal { x, y, z } = @normal
  @normal.at(speck) + max(x, 0) + max(y, 0) + max(z, 0) <= fineness * @limit
}

// True if the solid has all of the block that's in the half space.
pub spec fn HalfSpace.is_within(self, figure: Figure, block: Block) -> Bool {
  every speck: Cube {
    if block.has(figure.cell_of(speck)) and @reaches(speck, figure.fineness) {
      figure.touched.has(speck)
    }
  }
}

// True if the solid has none of the block that's beyond the half space.
pub spec fn HalfSpace.encloses(self, figure: Figure, block: Block) -> Bool {
  every speck in figure.filled {
    if block.has(figure.cell_of(speck)) { @covers(speck, figure.fineness) }
  }
}

spec fn Normal.scale(self) -> Int {
  claim result >= 1

  6 * @x.abs() * @y.abs() * @z.abs()
}

spec fn HalfSpace.exact_volume(self, block: Block) -> Int {
  specks_of(block, 1).under(@normal, @limit)
}

pub spec fn HalfSpace.least_volume(self, block: Block) -> Int {
  opaque

  @exact_volume(block).floor_div(@normal.scale())
}

pub spec fn HalfSpace.most_volume(self, block: Block) -> Int {
  opaque

  @exact_volume(block).ceil_div(@normal.scale())
}

// Returns the volume that it shares with the block, in cells.
pub fn HalfSpace.volume(self, block: Block, rounding: Round) -> Int {
  claim never panics
  claim if rounding is :floor { result == @least_volume(block) }
  claim if rounding is :ceiling { result == @most_volume(block) }

  scale = 6 * @normal.x.abs() * @normal.y.abs() * @normal.z.abs()
  proof volume_is_within_block(self, block)
  rounded = @scaled_volume(block).div_round(scale, rounding) else panic("no slope is 0")
  proof rounding_is_unique(self, block, rounded)
  Int(rounded)
}

// The plane cuts a tetrahedron from the octant at each of the block's corners. By inclusion and
// exclusion, those add up to the part of the block.
fn HalfSpace.scaled_volume(self, block: Block) -> i128 {
  claim result == @exact_volume(block)

  depth = @depth(block)
  (x, y, z) = (rise(@normal.x, block.x), rise(@normal.y, block.y), rise(@normal.z, block.z))

  // Once the plane has passed the whole block, going further adds nothing.
  d = min(depth, x + y + z)
  prove cubed(d - x - y - z) == 0
  proof corner_sum_at_ends(depth, x, y, z)
  added = cube(d) + cube(d - x - y) + cube(d - x - z) + cube(d - y - z)
  added - cube(d - x) - cube(d - y) - cube(d - z)
}

const max_rise = 2 * max_slope * max_microns

fn rise(slope: Slope, span: Span) -> Int {
  claim result == rise_over(slope, span.low, span.high) and 1 <= result <= max_rise

  slope.abs() * span.length()
}

fn cube(depth: Int) -> i128 {
  require depth <= 3 * max_rise

  claim result == cubed(depth) and 0 <= result <= 27 * max_rise * max_rise * max_rise

  side = i128(max(depth, 0))
  side * side * side
}

// A point whose coordinates are fractions of a micron, with `fineness` as their denominator.
pub spec data Point { at: Cube, fineness: Int }

spec fn Point.is_in(self, block: Block) -> Bool {
  Box { low, high } = specks_of(block, @fineness)
  @fineness >= 1
    and low.x <= @at.x <= high.x
    and low.y <= @at.y <= high.y
    and low.z <= @at.z <= high.z
}

spec fn HalfSpace.has(self, point: Point) -> Bool {
  @normal.at(point.at) <= point.fineness * @limit
}

// Returns the point at a height, on the block's upright edge that's furthest under the plane.
spec fn HalfSpace.deepest_at(self, block: Block, height: Int) -> Point {
  x = if @normal.x > 0 { block.x.low } else { block.x.high }
  y = if @normal.y > 0 { block.y.low } else { block.y.high }
  Point { at: Cube { x, y, z: height }, fineness: 1 }
}

// Returns the height of the lowest point that it shares with the block, if there is one.
pub fn HalfSpace.lowest(self, block: Block, rounding: Round) -> Microns? {
  claim never panics
  claim if result is some(height) { block.z.low <= height <= block.z.high }

  // Rounded down, no point of the half space is lower, however finely points are placed.
  claim if rounding is :floor {
    every point: Point {
      if point.is_in(block) and @has(point) {
        result is some(height) and height * point.fineness <= point.at.z
      }
    }
  }

  // Rounded up, the half space has a point at that height.
  claim if rounding is :ceiling and result is some(height) { @has(@deepest_at(block, height)) }

  depth = @depth(block)
  prove every point: Point {
    if point.is_in(block) and @has(point) {
      depth >= 0
        and (@normal.z > 0
          or -@normal.z * (point.fineness * block.z.high - point.at.z) <= point.fineness * depth)
    }
  } by {
    depth_limits_point(self, block, point)
  }

  if depth < 0 { return none }
  if @normal.z > 0 { return block.z.low }

  fall = (-depth).mul_div(1, -@normal.z, rounding) else panic("no slope is 0")
  prove every point: Point {
    if rounding is :floor and point.is_in(block) and @has(point) {
      (block.z.high + fall) * point.fineness <= point.at.z
    }
  } by {
    fall_is_enough(
      -@normal.z,
      depth,
      fall,
      point.fineness,
      point.fineness * block.z.high - point.at.z,
    )
  }

  max(block.z.low, block.z.high + fall)
}

// Returns how far under the limit the block's deepest corner is.
fn HalfSpace.depth(self, block: Block) -> Int {
  claim result == specks_of(block, 1).depth(@normal, @limit)
  claim result.abs() <= 2 * max_limit

  @limit - least(@normal.x, block.x) - least(@normal.y, block.y) - least(@normal.z, block.z)
}

fn least(slope: Slope, span: Span) -> Int {
  claim result == least_over(slope, span.low, span.high)
  claim result.abs() <= max_slope * max_microns

  min(slope * span.low, slope * span.high)
}
