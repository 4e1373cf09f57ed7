// The exact volume that a plane cuts from a block.

import ./grid { Block, Span }

// With this limit, the cubes that `scaled_volume` adds up fit in an i128 for any block.
pub const max_slope = 1 << 18

// A slope is never 0, so that one formula serves for every plane.
pub type Slope = Int where -max_slope <= it <= max_slope and it != 0

pub data Normal { x: Slope, y: Slope, z: Slope }

// The points, in microns, whose product with `normal` is at most `limit`.
pub data HalfSpace { normal: Normal, limit: Int }

// Returns the volume that it shares with the block, in cells.
pub fn HalfSpace.volume(self, block: Block, rounding: Round) -> Int {
  scale = 6 * (@normal.x * @normal.y * @normal.z).abs()
  Int(@scaled_volume(block).div_round(scale, rounding) else panic("no slope is 0"))
}

// The plane cuts a tetrahedron from the octant at each of the block's corners. By inclusion and
// exclusion, those add up to the part of the block.
fn HalfSpace.scaled_volume(self, block: Block) -> i128 {
  depth = @depth(block)
  x = @normal.x.abs() * block.x.length()
  y = @normal.y.abs() * block.y.length()
  z = @normal.z.abs() * block.z.length()

  // Once the plane has passed the whole block, going further adds nothing.
  d = min(depth, x + y + z)
  added = cube(d) + cube(d - x - y) + cube(d - x - z) + cube(d - y - z)
  added - cube(d - x) - cube(d - y) - cube(d - z)
}

fn cube(depth: Int) -> i128 {
  side = i128(max(depth, 0))
  side * side * side
}

// Returns the height of the lowest point that it shares with the block, if there is one.
pub fn HalfSpace.lowest(self, block: Block, rounding: Round) -> Int? {
  depth = @depth(block)
  if depth < 0 { return none }
  if @normal.z > 0 { return block.z.low }

  fall = depth.mul_div(1, @normal.z, rounding) else panic("no slope is 0")
  max(block.z.low, block.z.high + fall)
}

// Returns how far under the limit the block's deepest corner is.
fn HalfSpace.depth(self, block: Block) -> Int {
  @limit - least(@normal.x, block.x) - least(@normal.y, block.y) - least(@normal.z, block.z)
}

fn least(slope: Slope, span: Span) -> Int { min(slope * span.low, slope * span.high) }
