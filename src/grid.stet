// Space is a grid of cells, each a micron wide. Volumes are counts of cells, so they add up
// exactly.

import vectors { Axis }

pub const microns_per_mm = 1000
pub const cells_per_microliter = 1_000_000_000

// The cells within a meter of the origin on each axis are about as many as an Int can count.
pub const max_microns = 1_000_000

pub type Microns = Int where -max_microns <= it <= max_microns

// The cells from `low` up to `high` along one axis, not including `high`.
pub data Span { low: Microns, high: Microns } where low < high

// A box of whole cells.
pub data Block { x: Span, y: Span, z: Span }

pub fn Span.length(self) -> Int { @high - @low }
pub fn Span.middle(self) -> Microns { @low + @length() / 2 }
pub fn Span.crosses(self, plane: Int) -> Bool { @low < plane < @high }

// It's 0 if the spans only meet at their ends, and negative if there's a gap.
fn Span.overlap(self, other: Span) -> Int { min(@high, other.high) - max(@low, other.low) }

pub const max_cells = 8 * max_microns * max_microns * max_microns

pub fn Block.cells(self) -> Int {
  claim 1 <= result <= max_cells

  @x.length() * @y.length() * @z.length()
}

pub fn Block.span(self, axis: Axis) -> Span {
  if axis == 0 { @x } else if axis == 1 { @y } else { @z }
}

pub fn Block.with_span(self, axis: Axis, span: Span) -> Block {
  match axis {
    0 => Block { ..self, x: span }
    1 => Block { ..self, y: span }
    else => Block { ..self, z: span }
  }
}

pub spec fn Block.is_within(self, other: Block) -> Bool {
  @x.is_within(other.x) and @y.is_within(other.y) and @z.is_within(other.z)
}

spec fn Span.is_within(self, other: Span) -> Bool { other.low <= @low and @high <= other.high }

// True if it's within the other, and touches none of its faces.
pub fn Block.is_inside(self, other: Block) -> Bool {
  @x.is_inside(other.x) and @y.is_inside(other.y) and @z.is_inside(other.z)
}

fn Span.is_inside(self, other: Span) -> Bool { other.low < @low and @high < other.high }

// Returns a layer of cells on each of its faces, unless those can't be counted.
pub fn Block.surroundings(self) -> List<Block> {
  var layers = List<Block>()
  for axis in 0..3 {
    Span { low, high } = @span(axis)
    if low > -max_microns {
      layers.push(@with_span(axis, Span { low: low - 1, high: low }))
    }

    if high < max_microns {
      layers.push(@with_span(axis, Span { low: high, high: high + 1 }))
    }
  }

  layers
}

// Returns it with another cell on each side, as far as those can be counted.
pub fn Block.grown(self) -> Block { Block { x: @x.grown(), y: @y.grown(), z: @z.grown() } }

fn Span.grown(self) -> Span {
  Span { low: max(@low - 1, -max_microns), high: min(@high + 1, max_microns) }
}

// Returns the smallest block that has both.
pub fn Block.joined(self, other: Block) -> Block {
  Block { x: @x.joined(other.x), y: @y.joined(other.y), z: @z.joined(other.z) }
}

fn Span.joined(self, other: Span) -> Span {
  Span { low: min(@low, other.low), high: max(@high, other.high) }
}

pub fn Block.middle_cell(self) -> Block {
  Block { x: @x.middle_cell(), y: @y.middle_cell(), z: @z.middle_cell() }
}

fn Span.middle_cell(self) -> Span { Span { low: @middle(), high: @middle() + 1 } }

pub fn Block.longest_axis(self) -> Axis {
  claim @cells() == 1 or @span(result).length() > 1

  (x, y, z) = (@x.length(), @y.length(), @z.length())
  if x >= y and x >= z { 0 } else if y >= z { 1 } else { 2 }
}

// A cell, or a smaller cube, by its lowest corner.
pub spec data Cube { x: Int, y: Int, z: Int }

pub spec fn Block.has(self, cell: Cube) -> Bool {
  @x.low <= cell.x < @x.high and @y.low <= cell.y < @y.high and @z.low <= cell.z < @z.high
}

// True if the cells are the same, or share a face.
pub spec fn Cube.borders(self, other: Cube) -> Bool {
  (@x - other.x).abs() + (@y - other.y).abs() + (@z - other.z).abs() <= 1
}

// True if the blocks overlap, or share some area of a face.
pub fn Block.borders(self, other: Block) -> Bool {
  claim every cell: Cube, next: Cube {
    if @has(cell) and other.has(next) and cell.borders(next) { result }
  }

  (x, y, z) = (@x.overlap(other.x), @y.overlap(other.y), @z.overlap(other.z))
  (min(x, min(y, z)) >= 0) & (Int(x == 0) + Int(y == 0) + Int(z == 0) <= 1)
}

pub fn Block.halves(self, axis: Axis) -> (Block, Block) {
  require @span(axis).length() > 1

  claim result.0.cells() + result.1.cells() == @cells()

  // Each of the block's cells is in exactly one half, and no other cell is in either.
  claim every cell: Cube {
    Int(result.0.has(cell)) + Int(result.1.has(cell)) == Int(@has(cell))
  }

  span = @span(axis)
  middle = span.middle()
  (first, second) = (Span { low: span.low, high: middle }, Span { low: middle, high: span.high })
  (@with_span(axis, first), @with_span(axis, second))
}

// Returns the part of the block that's below `height`, if there is any.
pub fn Block.below(self, height: Int) -> Block? {
  claim every cell: Cube {
    (result is some(part) and part.has(cell)) == (@has(cell) and cell.z < height)
  }

  claim if result is some(part) { part.cells() <= @cells() }

  if height <= @z.low { return none }
  Block { ..self, z: Span { low: @z.low, high: min(height, @z.high) } }
}

// Returns the part of the block that isn't below `height`, if there is any.
pub fn Block.above(self, height: Int) -> Block? {
  claim every cell: Cube {
    (result is some(part) and part.has(cell)) == (@has(cell) and cell.z >= height)
  }

  if height >= @z.high { return none }
  Block { ..self, z: Span { low: max(height, @z.low), high: @z.high } }
}
