// Subdivides a grid to bound the volume of a solid.

part proofs/survey

import vectors { Axis }
import ./cut { Cut, Slab }
import ./figure { Figure }
import ./grid { Block, Cube, max_cells, max_microns }
import ./half_space
import ./solid { Solid }
import ./tiling { Tile }

// Counts of cells, each a cubic micron. The undecided ones are in blocks that a surface may cross.
pub data Cells { inside: Int, outside: Int, undecided: Int, whole_grid: Int }

// True if the solid's volume is at least its inside cells, and at most those and the undecided
// ones.
pub spec fn Cells.are_true_of(self, figure: Figure) -> Bool {
  figure.has_at_least(@inside, max_microns)
    and figure.has_at_most(@inside + @undecided, max_microns)
}

// An undecided block. `doubt` is how much of its volume is between the slab's planes.
type Piece { block: Block, slab: Slab, doubt: Int, split: Axis }
  claim @doubt <= 1 or @block.span(@split).length() > 1

// Every block that has been classified and not split.
type Blocks {
  inside: List<Block> = [],
  outside: ProofOnly<List<Block>> = proof_only([]),
  outside_cells: Int = 0,
  undecided: List<Piece> = [],
}

pub type Survey {
  pub readonly solid: Solid,
  pub readonly grid: Block,
  blocks: Blocks,

  // How many blocks it has classified, apart from the whole grid.
  pub readonly work: Size = 0,

  // It sweeps the undecided blocks, splits those with more doubt than the threshold, and then
  // lowers that for the next sweep.
  pub readonly threshold: Int,
  cursor: Size = 0,
}
  // No cell is ever lost or counted twice.
  claim @blocks.cells() == @grid.cells()
  claim every cell: Cube { @blocks.count_having(cell) == Int(@grid.has(cell)) }

  claim @blocks.are_cuts_of(@solid)

spec fn Blocks.cells(self) -> Int {
  @inside.sum(block => block.cells())
    + @outside_cells
    + @undecided.sum(piece => piece.block.cells())
}

spec fn Blocks.count_having(self, cell: Cube) -> Int {
  @inside.count(block => block.has(cell))
    + @outside.count(block => block.has(cell))
    + @undecided.count(piece => piece.block.has(cell))
}

// True if each block is filed under what the geometry said of it.
spec fn Blocks.are_cuts_of(self, solid: Solid) -> Bool {
  @outside_cells == @outside.sum(block => block.cells())
    and (every block in @inside { Cut.inside.is_found(solid, block) })
    and (every block in @outside { Cut.outside.is_found(solid, block) })
    and every piece in @undecided { Cut.undecided(piece.slab).is_found(solid, piece.block) }
}

fn Blocks.classify(edit self, solid: Solid, block: Block) {
  proved require @are_cuts_of(solid), @cells() + block.cells() <= max_cells

  claim @are_cuts_of(solid)
  claim @cells() == (old self).cells() + block.cells()
  claim every cell: Cube {
    @count_having(cell) == (old self).count_having(cell) + Int(block.has(cell))
  }

  field = solid.field(cut.region_of(block))
  found = Cut.of(field, block)
  prove found.is_found(solid, block)
  match found {
    :inside => @inside.push(block)
    :outside => {
      @outside = proof_only(@outside + [block])
      @outside_cells += block.cells()
    }
    :undecided(slab) => {
      volume = tiling.volume_in(slab, block)
      split = cut.axis_to_split(field, block)
      @undecided.push(Piece { block, slab, doubt: volume.high - volume.low, split })
    }
  }
}

// Replaces an undecided block with its halves.
fn Blocks.split(edit self, solid: Solid, at: Size, axis: Axis) {
  proved require @are_cuts_of(solid), @cells() <= max_cells
  proved require at < @undecided.size, @undecided[at].block.span(axis).length() > 1

  claim @are_cuts_of(solid)
  claim @cells() == (old self).cells()
  claim every cell: Cube { @count_having(cell) == (old self).count_having(cell) }

  piece = @undecided.swap_remove(at)

  // The count is now short by just the cells that the halves put back.
  prove @cells() + piece.block.cells() == (old self).cells()
  prove every cell: Cube {
    @count_having(cell) + Int(piece.block.has(cell)) == (old self).count_having(cell)
  }

  (first, second) = piece.block.halves(axis)
  @classify(solid, first)
  @classify(solid, second)
}

pub fn Survey.new(take solid: Solid, grid: Block) -> Survey {
  claim result.grid == grid and result.work == 0
  claim identical(result.solid, old solid)

  var blocks = Blocks {}
  blocks.classify(solid, grid)
  Survey { solid, grid, blocks, threshold: grid.cells() / 2 }
}

// Splits blocks until its work in all would pass `max_work`, or no doubt is left to remove.
pub fn Survey.refine(edit self, max_work: Size) {
  claim @grid == old @grid and @work <= max(old @work, max_work)
  claim identical(@solid, old @solid)
  claim never panics except [cut.field_is_broken, "deep recursion"]
  claim terminates

  while @work + 2 <= max_work and @threshold > 0 {
    decreases (max_work - @work, @threshold, max(@blocks.undecided.size - @cursor, 0))

    if @cursor >= @blocks.undecided.size {
      (@cursor, @threshold) = (0, @threshold / 2)
    } else if @blocks.undecided[@cursor].doubt <= @threshold {
      @cursor += 1
    } else {
      // Its doubt is over one cell, so it has a side that can be split.
      @blocks.split(@solid, @cursor, @blocks.undecided[@cursor].split)
      @work += 2
    }
  }
}

// Splits the wanted blocks into ever shorter ones, as long as they're murky, until its work in all
// would pass `max_work`.
pub fn Survey.refine_where(edit self, wanted: Set<Block>, max_work: Size) {
  claim @grid == old @grid and @work <= max(old @work, max_work)
  claim identical(@solid, old @solid)
  claim never panics except [cut.field_is_broken, "deep recursion"]
  claim terminates

  // They're moved to the end of the list, which is also where their halves go.
  var start = @blocks.undecided.size
  for at in reverse 0..@blocks.undecided.size {
    if wanted.has(@blocks.undecided[at].block) {
      start -= 1
      @blocks.undecided.swap(at, start)
    }
  }

  var next = start, longest = max_microns
  while @work + 2 <= max_work and longest > 0 {
    decreases (max_work - @work, longest, max(@blocks.undecided.size - next, 0))

    if next >= @blocks.undecided.size {
      (next, longest) = (start, longest / 2)
      continue
    }

    if @blocks.undecided[next].axis_to_shorten(longest) is some(axis) {
      @blocks.split(@solid, next, axis)
      @work += 2
    } else {
      next += 1
    }
  }
}

// Returns none if the block is short enough, or isn't murky.
fn Piece.axis_to_shorten(self, longest: Int) -> Axis? {
  require longest > 0

  claim if result is some(axis) { @block.span(axis).length() > 1 }

  axis = @block.longest_axis()
  if @block.span(axis).length() <= longest or not @is_murky() { return none }

  // Its own choice suits a film or a long neck, but left to itself would only make thinner slivers.
  if @block.span(@split).length() > max(longest / 16, 1) { @split } else { axis }
}

// True unless its slab is thin, with plenty of the block on each side.
fn Piece.is_murky(self) -> Bool {
  volume = tiling.volume_in(@slab, @block)
  @doubt >= min(volume.low, @block.cells() - volume.high)
}

pub fn Survey.cells(self) -> Cells {
  claim result.inside + result.outside + result.undecided == result.whole_grid
  claim result.whole_grid == @grid.cells()
  claim result.inside >= 0 and result.outside >= 0 and result.undecided >= 0
  claim every figure: Figure {
    if cut.is_figure_of(figure, @solid, @grid) { result.are_true_of(figure) }
  } by {
    counts_are_true(self, figure)
  }

  claim never panics

  Cells {
    inside: total(@blocks.inside, block => block.cells()),
    outside: @blocks.outside_cells,
    undecided: total(@blocks.undecided, piece => piece.block.cells()),
    whole_grid: @grid.cells(),
  }
}

// Returns the blocks that aren't outside the solid.
pub fn Survey.tiles(self) -> List<Tile> {
  claim are_survey_of(result, @solid, @grid)

  proof tiles_are_sound(self)
  var tiles = List<Tile>()
  tiles.reserve(@blocks.inside.size + @blocks.undecided.size)
  for block in @blocks.inside { tiles.push(tiling.whole(block)) }

  for at, piece in @blocks.undecided {
    invariant tiles == @blocks.inside.map(tiling.whole) + @blocks.undecided[..at].map(Piece.tile)

    tiles.push(piece.tile())
  }

  tiles
}

fn Piece.tile(self) -> Tile { Tile { block: @block, cut: :undecided(@slab) } }

spec fn Blocks.tiles(self) -> [Tile] { @inside.map(tiling.whole) + @undecided.map(Piece.tile) }

// True if each tile is what the geometry said of its block, and the rest of the grid is in blocks
// that it called outside.
pub spec fn are_survey_of(tiles: [Tile], solid: Solid, grid: Block) -> Bool {
  tiling.are_apart(tiles)
    and (every tile in tiles { tile.cut.is_found(solid, tile.block) })
    and every cell: Cube {
      if grid.has(cell) and cut.is_never_outside(cell, solid) { tiling.covers(tiles, cell) }
    }
}

pub proof fn tiles_are_true(tiles: [Tile], solid: Solid, grid: Block, figure: Figure) {
  require are_survey_of(tiles, solid, grid), cut.is_figure_of(figure, solid, grid)

  claim tiling.are_true_of(tiles, figure)
}

// This is `items.sum(cells)`, in a form that's proved not to overflow.
fn total<T>(items: [T], cells: pure fn(T) -> Int) -> Int {
  proved require every item in items { cells(item) >= 0 }, items.sum(cells) <= max_cells

  claim result == items.sum(cells)

  var sum = 0
  for at, item in items {
    invariant sum == items[..at].sum(cells)

    sum += cells(item)
  }

  sum
}
