// Finds the tiles that border a block, without trying them all.

import vectors { Axis }
import ./grid { Block, Microns }
import ./tiling { Tile }

// A tile's block, and its position in the list of tiles.
data Entry { at: Size, block: Block }

// A fork has the entries on either side of a plane.
type Node = few(List<Entry>) | fork(Axis, Microns, Node, Node)

pub type Index { root: Node }

spec fn Node.is_below(self, size: Int) -> Bool {
  match self {
    :few(entries) => every entry in entries { entry.at < size }
    :fork(_, _, first, second) => first.is_below(size) and second.is_below(size)
  }
}

spec fn Node.has(self, entry: Entry) -> Bool {
  match self {
    :few(entries) => entries.has(entry)
    :fork(axis, middle, first, second) => {
      (entry.block.span(axis).high <= middle and first.has(entry))
        or (entry.block.span(axis).low >= middle and second.has(entry))
    }
  }
}

pub spec fn Index.is_of(self, tiles: [Tile]) -> Bool {
  @root.is_below(tiles.size)
    and every at, tile in tiles { @root.has(Entry { at, block: tile.block }) }
}

// It's right for any tiles, and fast for those that were made by halving the grid.
pub fn Index.new(tiles: [Tile], grid: Block) -> Index {
  claim result.is_of(tiles)

  entries = List.filled_by(tiles.size, at => Entry { at, block: tiles[at].block })
  Index { root: arranged(entries, grid) }
}

// This many entries are quicker to try one by one.
const few = 12

fn arranged(take entries: List<Entry>, region: Block) -> Node {
  decreases region.x.length() + region.y.length() + region.z.length()

  claim every entry: Entry { result.has(entry) == (old entries).has(entry) }
  claim every size: Size {
    if every entry in old entries { entry.at < size } { result.is_below(size) }
  }

  if entries.size <= few { return :few(entries) }
  axis = clear_axis(entries, region) else return :few(entries)
  (lower, upper) = region.halves(axis)
  middle = upper.span(axis).low
  above = entries.filter(entry => entry.block.span(axis).low >= middle)
  entries.retain(entry => entry.block.span(axis).low < middle)
  :fork(axis, middle, arranged(entries, lower), arranged(above, upper))
}

// Returns an axis along which the region can be halved without cutting through an entry.
fn clear_axis(entries: [Entry], region: Block) -> Axis? {
  claim if result is some(axis) {
    region.span(axis).length() > 1 and every entry in entries {
      not entry.block.span(axis).crosses(region.span(axis).middle())
    }
  }

  for axis in 0..3 {
    span = region.span(axis)
    if span.length() > 1
        and not entries.any(entry => entry.block.span(axis).crosses(span.middle())) {
      return axis
    }
  }

  none
}

// Returns the positions of the tiles that overlap the block, or share some of a face with it.
pub fn Index.bordering(self, _tiles: [Tile], block: Block) -> List<Size> {
  proved require @is_of(_tiles)

  claim every at in result { at < _tiles.size }
  claim every at, tile in _tiles {
    if block.borders(tile.block) { result.has(at) }
  }

  var found = List<Size>()
  @root.collect(block, edit found)
  found
}

fn Node.collect(self, block: Block, edit found: List<Size>) {
  claim every size: Size {
    if @is_below(size) and (every at in old found { at < size }) {
      every at in found { at < size }
    }
  }

  claim every at in old found { found.has(at) }
  claim every entry: Entry {
    if @has(entry) and block.borders(entry.block) { found.has(entry.at) }
  }

  match self {
    :few(entries) => for entry in entries {
      if block.borders(entry.block) { found.push(entry.at) }
    }
    :fork(axis, middle, first, second) => {
      if block.span(axis).low <= middle { first.collect(block, edit found) }
      if block.span(axis).high >= middle { second.collect(block, edit found) }
    }
  }
}
