// Adds up the volume of a solid from the blocks that it's been divided into.

part proofs/tiling

import ./bounds { Bounds }
import ./cut { Cut, Slab }
import ./figure { Figure }
import ./grid { Block, Cube, max_cells }
import ./half_space

// A block, and how a solid meets it.
pub data Tile { block: Block, cut: Cut }

pub fn whole(block: Block) -> Tile { Tile { block, cut: :inside } }

pub type Tiling { pub readonly tiles: List<Tile> }
  claim are_apart(@tiles)

pub fn Tiling.new(take tiles: List<Tile>) -> Tiling {
  proved require are_apart(tiles)

  Tiling { tiles }
}

// True if no cell is in two tiles, and their cells can be counted.
pub spec fn are_apart(tiles: [Tile]) -> Bool {
  tiles.sum(tile => tile.block.cells()) <= max_cells
    and every cell: Cube { tiles.count(tile => tile.block.has(cell)) <= 1 }
}

pub spec fn covers(tiles: [Tile], cell: Cube) -> Bool {
  any tile in tiles { tile.block.has(cell) }
}

// True if the tiles have all of the solid between them, and each one's cut is right.
pub spec fn are_true_of(tiles: [Tile], figure: Figure) -> Bool {
  figure.is_well_formed()
    and are_apart(tiles)
    and (every speck in figure.filled { covers(tiles, figure.cell_of(speck)) })
    and every tile in tiles { tile.cut.is_true_of(figure, tile.block) }
}

// Bounds the volume of the solid that's below a height in microns, in cells.
pub fn Tiling.volume_below(self, height: Int) -> Bounds {
  claim result.low == least_below(@tiles, height) and result.high == most_below(@tiles, height)
  claim 0 <= result.low and result.high <= max_cells
  claim never panics

  var low = 0, high = 0
  for at, tile in @tiles {
    invariant 0 <= low <= high <= @tiles[..at].sum(each => each.block.cells())

    volume = tile.volume_below(height)
    low += volume.low
    high += volume.high
  }

  Bounds { low, high }
}

pub fn Tile.volume_below(self, height: Int) -> Bounds {
  claim result.low == @least_below(height) and result.high == @most_below(height)
  claim 0 <= result.low and result.high <= @block.cells()

  part = @block.below(height) else return Bounds { low: 0, high: 0 }
  match @cut {
    :inside => Bounds { low: part.cells(), high: part.cells() }
    :outside => Bounds { low: 0, high: 0 }
    :undecided(slab) => volume_in(slab, part)
  }
}

pub fn volume_in(slab: Slab, block: Block) -> Bounds {
  claim never panics
  claim result.low == slab.surely_inside().least_volume(block)
  claim result.high == slab.maybe_inside().most_volume(block)
  claim 0 <= result.low and result.high <= block.cells()

  proof half_space.volume_grows(slab.surely_inside(), block, slab.maybe_inside(), block)
  Bounds {
    low: slab.surely_inside().volume(block, :floor),
    high: slab.maybe_inside().volume(block, :ceiling),
  }
}

pub spec fn Tile.least_below(self, height: Int) -> Int {
  part = @block.below(height) else return 0
  match @cut {
    :inside => part.cells()
    :outside => 0
    :undecided(slab) => slab.surely_inside().least_volume(part)
  }
}

pub spec fn Tile.most_below(self, height: Int) -> Int {
  part = @block.below(height) else return 0
  match @cut {
    :inside => part.cells()
    :outside => 0
    :undecided(slab) => slab.maybe_inside().most_volume(part)
  }
}

pub spec fn least_below(tiles: [Tile], height: Int) -> Int {
  opaque

  tiles.sum(tile => tile.least_below(height))
}

pub spec fn most_below(tiles: [Tile], height: Int) -> Int {
  opaque

  tiles.sum(tile => tile.most_below(height))
}

// If each tile's cut is right, then the true volume below any height is within the sums.
pub proof fn bounds_are_true(tiles: [Tile], figure: Figure, height: Int, low: Int, high: Int) {
  require are_true_of(tiles, figure)

  claim if low <= least_below(tiles, height) { figure.has_at_least(low, height) }
  claim if high >= most_below(tiles, height) { figure.has_at_most(high, height) }

  least_is_touched(tiles, figure, height)
  most_is_enough(tiles, figure, height)
}

// The low sum at one height never passes the high sum at a greater one, even if a cut is wrong.
pub proof fn sums_are_ordered(tiles: [Tile], lower: Int, upper: Int) {
  require lower <= upper

  claim least_below(tiles, lower) <= most_below(tiles, upper)

  prove every tile in tiles { tile.least_below(lower) <= tile.most_below(upper) } by {
    tile_is_ordered(tile, lower, upper)
  }
}
