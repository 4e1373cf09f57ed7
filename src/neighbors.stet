// Finds the tiles that border each other, without trying every pair.

import vectors { Axis }
import ./grid { Block }
import ./tiling { Tile }

// A run of `size` tiles in the list, which are all within `around`.
type Node { size: Size, around: Block, contents: Contents }
type Contents = few | fork(Node, Node)

// For each tile, the positions of the others that border it.
type Links = List<List<Size>>

pub type Index { root: Node, pub readonly neighbors: Links }

pub spec fn Index.is_of(self, tiles: [Tile]) -> Bool {
  @root.is_of(tiles)
    and @neighbors.size == tiles.size
    and are_in_range(@neighbors)
    and every at, tile in tiles {
      every next, other in tiles {
        if at != next and tile.block.borders(other.block) { is_linked(@neighbors, at, next) }
      }
    }
}

spec fn Node.is_of(self, tiles: [Tile]) -> Bool {
  @size == tiles.size
    and (every tile in tiles { tile.block.is_within(@around) })
    and if @contents is :fork(first, second) {
      first.size <= @size and first.is_of(tiles[..first.size]) and second.is_of(tiles[first.size..])
    }
}

spec fn Node.is_at(self, tiles: [Tile], start: Int) -> Bool {
  0 <= start and start + @size <= tiles.size and @is_of(tiles[start..start + @size])
}

spec fn Node.depth(self) -> Int {
  claim result >= 0

  if @contents is :fork(first, second) { 1 + max(first.depth(), second.depth()) } else { 0 }
}

spec fn are_in_range(links: [List<Size>]) -> Bool {
  every near in links {
    every at in near { at < links.size }
  }
}

spec fn is_linked(links: [List<Size>], at: Int, next: Int) -> Bool {
  0 <= at < links.size and any each in links[at] { each == next }
}

// True if links have only been added.
spec fn extends(links: [List<Size>], earlier: [List<Size>]) -> Bool {
  links.size == earlier.size and are_in_range(links) and every at: Size, next: Size {
    if is_linked(earlier, at, next) { is_linked(links, at, next) }
  }
}

// True if the tiles at two positions are linked both ways, or needn't be.
spec fn accounts_for(links: [List<Size>], tiles: [Tile], a: Int, b: Int) -> Bool {
  if 0 <= a < tiles.size
      and 0 <= b < tiles.size
      and a != b
      and tiles[a].block.borders(tiles[b].block) {
    is_linked(links, a, b) and is_linked(links, b, a)
  }
}

// Puts tiles that are near in space near in the list, which makes all that follows much faster.
// It's right for any tiles, and fast for those that were made by halving the grid.
pub fn Index.new(edit tiles: [Tile], grid: Block) -> Index {
  claim result.is_of(tiles) and is_permutation(tiles, old tiles)

  root = arranged(edit tiles, grid)
  var neighbors = List.filled(tiles.size, List<Size>())
  link_within(tiles, root, 0, edit neighbors)
  Index { root, neighbors }
}

// This many tiles are quicker to try one by one.
const few = 6

fn arranged(edit tiles: [Tile], region: Block) -> Node {
  decreases region.x.length() + region.y.length() + region.z.length()

  claim result.is_of(tiles) and is_permutation(tiles, old tiles)

  if tiles.size <= few { return leaf(tiles, region) }
  axis = clear_axis(tiles, region) else return leaf(tiles, region)
  (lower, upper) = region.halves(axis)
  count = partition(edit tiles, axis, upper.span(axis).low)
  if count == 0 { return arranged(edit tiles, upper) }
  if count == tiles.size { return arranged(edit tiles, lower) }

  first = arranged(edit tiles[..count], lower)
  second = arranged(edit tiles[count..], upper)
  Node {
    size: tiles.size,
    around: first.around.joined(second.around),
    contents: :fork(first, second),
  }
}

fn leaf(tiles: [Tile], region: Block) -> Node {
  claim result.is_of(tiles)

  var around = tiles.first()?.block else region
  for tile in tiles { around = around.joined(tile.block) }

  Node { size: tiles.size, around, contents: :few }
}

// Returns an axis along which the region can be halved without cutting through a tile.
fn clear_axis(tiles: [Tile], region: Block) -> Axis? {
  claim if result is some(axis) { region.span(axis).length() > 1 }

  for axis in 0..3 {
    span = region.span(axis)
    if span.length() > 1 and not tiles.any(tile => tile.block.span(axis).crosses(span.middle())) {
      return axis
    }
  }

  none
}

// Moves the tiles that begin below the plane to the front, and returns how many there are.
fn partition(edit tiles: [Tile], axis: Axis, plane: Int) -> Size {
  claim result <= tiles.size and is_permutation(tiles, old tiles)

  var count = 0
  for at in 0..tiles.size {
    if tiles[at].block.span(axis).low < plane {
      tiles.swap(at, count)
      count += 1
    }
  }

  count
}

// `start` is the position of the node's first tile.
fn link_within(tiles: [Tile], node: Node, start: Size, edit links: Links) {
  proved require node.is_at(tiles, start), links.size == tiles.size, are_in_range(links)
  decreases node.depth()

  claim extends(links, old links)
  claim every a in start..start + node.size {
    every b in start..start + node.size { accounts_for(links, tiles, a, b) }
  }

  match node.contents {
    :few => for at in start..start + node.size { link(tiles, at, start, at, edit links) }
    :fork(first, second) => {
      link_within(tiles, first, start, edit links)
      link_within(tiles, second, start + first.size, edit links)
      link_across(tiles, first, start, second, start + first.size, edit links)
    }
  }
}

// The two nodes take turns to be split.
fn link_across(
  tiles: [Tile],
  one: Node,
  start: Size,
  other: Node,
  other_start: Size,
  edit links: Links,
) {
  spec other_end = other_start + other.size

  proved require one.is_at(tiles, start), other.is_at(tiles, other_start)
  proved require links.size == tiles.size, are_in_range(links)
  decreases (one.depth() + other.depth(), Int(one.contents is :few))

  claim extends(links, old links)
  claim every a in start..start + one.size {
    every b in other_start..other_end { accounts_for(links, tiles, a, b) }
  }

  match (one.contents, other.contents) {
    (:fork(first, second), _) => {
      if first.around.borders(other.around) {
        link_across(tiles, other, other_start, first, start, edit links)
      }

      if second.around.borders(other.around) {
        link_across(tiles, other, other_start, second, start + first.size, edit links)
      }
    }
    (:few, :fork(_, _)) => link_across(tiles, other, other_start, one, start, edit links)
    (:few, :few) => for at in start..start + one.size {
      if tiles[at].block.borders(other.around) {
        link(tiles, at, other_start, other_start + other.size, edit links)
      }
    }
  }
}

// Links a tile with those from `start` up to `end` that border it.
fn link(tiles: [Tile], at: Size, start: Size, end: Size, edit links: Links) {
  proved require at < tiles.size, end <= tiles.size, links.size == tiles.size, are_in_range(links)

  claim extends(links, old links)
  claim every next in start..end { accounts_for(links, tiles, at, next) }

  for next in start..end {
    if tiles[at].block.borders(tiles[next].block) {
      add_link(edit links, at, next)
      add_link(edit links, next, at)
    }
  }
}

fn add_link(edit links: Links, at: Size, next: Size) {
  proved require at < links.size, next < links.size, are_in_range(links)

  claim extends(links, old links) and is_linked(links, at, next)

  links[at].push(next)
}

// Returns the positions of the tiles that overlap the block, or share some of a face with it.
pub fn Index.bordering(self, tiles: [Tile], block: Block) -> List<Size> {
  proved require @is_of(tiles)

  claim every at in result { at < tiles.size }
  claim every at, tile in tiles {
    if block.borders(tile.block) { result.has(at) }
  }

  var found = List<Size>()
  @root.collect(tiles, 0, block, edit found)
  found
}

fn Node.collect(self, tiles: [Tile], start: Size, block: Block, edit found: List<Size>) {
  proved require @is_at(tiles, start), every at in found { at < tiles.size }
  decreases @depth()

  claim every at in found { at < tiles.size }
  claim every at in old found { found.has(at) }
  claim every at in start..start + @size {
    if block.borders(tiles[at].block) { found.has(at) }
  }

  if not block.borders(@around) { return }
  match @contents {
    :few => for at in start..start + @size {
      if block.borders(tiles[at].block) { found.push(at) }
    }
    :fork(first, second) => {
      first.collect(tiles, start, block, edit found)
      second.collect(tiles, start + first.size, block, edit found)
    }
  }
}
