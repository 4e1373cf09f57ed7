// Subdivides a grid to bound the volume of a solid.

import vectors { Axis }
import ./bounds { Bounds }
import ./cut { Cut, Slab }
import ./grid { Block }
import ./solid { Solid }

// Counts of cells, each a cubic micron. The undecided ones are in blocks that a surface may cross.
pub data Cells { inside: Int, outside: Int, undecided: Int, whole_grid: Int }

// An undecided block. `doubt` is how much of its volume is between the slab's planes.
type Piece { block: Block, slab: Slab, doubt: Int, split: Axis }

// Every block that has been classified and not split.
type Blocks { inside: List<Block> = [], outside_cells: Int = 0, undecided: List<Piece> = [] }

pub type Survey {
  solid: Solid,
  pub readonly grid: Block,
  blocks: Blocks,

  // How many blocks it has classified, apart from the whole grid.
  pub readonly work: Size = 0,

  // It sweeps the undecided blocks, splits those with more doubt than the threshold, and then
  // lowers that for the next sweep.
  threshold: Int,
  cursor: Size = 0,
}
  // No cell is ever lost or counted twice.
  claim @blocks.cells() == @grid.cells()

spec fn Blocks.cells(self) -> Int {
  @inside.sum(block => block.cells())
    + @outside_cells
    + @undecided.sum(piece => piece.block.cells())
}

fn Blocks.classify(edit self, solid: Solid, block: Block) {
  claim @cells() == (old self).cells() + block.cells()

  field = solid.field(cut.region_of(block))
  match Cut.of(field, block) {
    :inside => @inside.push(block)
    :outside => @outside_cells += block.cells()
    :undecided(slab) => {
      volume = volume_in(slab, block)
      split = cut.axis_to_split(field, block)
      @undecided.push(Piece { block, slab, doubt: volume.high - volume.low, split })
    }
  }
}

// Replaces an undecided block with its halves.
fn Blocks.split(edit self, solid: Solid, at: Size) {
  claim @cells() == (old self).cells()

  piece = @undecided.swap_remove(at)

  // The count is now short by just the cells that the halves put back.
  prove @cells() + piece.block.cells() == (old self).cells()

  (first, second) = piece.block.halves(piece.split)
  @classify(solid, first)
  @classify(solid, second)
}

fn volume_in(slab: Slab, block: Block) -> Bounds {
  Bounds {
    low: slab.surely_inside().volume(block, :floor),
    high: slab.maybe_inside().volume(block, :ceiling),
  }
}

pub fn Survey.new(take solid: Solid, grid: Block) -> Survey {
  claim result.grid == grid and result.work == 0

  var blocks = Blocks {}
  blocks.classify(solid, grid)
  Survey { solid, grid, blocks, threshold: grid.cells() / 2 }
}

// Splits blocks until its work in all would pass `max_work`, or no doubt is left to remove.
pub fn Survey.refine(edit self, max_work: Size) {
  claim @grid == old @grid and @work <= max(old @work, max_work)

  while @work + 2 <= max_work and @threshold > 0 {
    if @cursor >= @blocks.undecided.size {
      (@cursor, @threshold) = (0, @threshold / 2)
    } else if @blocks.undecided[@cursor].doubt <= @threshold {
      @cursor += 1
    } else {
      // Its doubt is over one cell, so it has a side that can be split.
      @blocks.split(@solid, @cursor)
      @work += 2
    }
  }
}

pub fn Survey.cells(self) -> Cells {
  claim result.inside + result.outside + result.undecided == result.whole_grid
  claim result.whole_grid == @grid.cells()

  Cells {
    inside: @blocks.inside.sum(block => block.cells()),
    outside: @blocks.outside_cells,
    undecided: @blocks.undecided.sum(piece => piece.block.cells()),
    whole_grid: @grid.cells(),
  }
}

// Bounds the volume of the solid that's below a height in microns, in cells.
pub fn Survey.volume_below(self, height: Int) -> Bounds {
  inside = @blocks.inside.sum(block => block.below(height)?.cells() else 0)
  var low = inside, high = inside
  for piece in @blocks.undecided {
    part = piece.block.below(height) else continue
    volume = volume_in(piece.slab, part)
    low += volume.low
    high += volume.high
  }

  Bounds { low, high }
}
