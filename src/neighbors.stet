// Finds the tiles that border each other, without trying every pair.

import vectors { Axis }
import ./grid { Block }
import ./tiling { Tile }

// A tile's block, and its position in the list of tiles.
data Entry { at: Size, block: Block }

// All of a node's entries are within `around`.
type Node { around: Block, contents: Contents }
type Contents = few(List<Entry>) | fork(Node, Node)

// For each tile, the positions of the others that border it.
type Links = List<List<Size>>

pub type Index { root: Node, pub readonly neighbors: Links }

pub spec fn Index.is_of(self, tiles: [Tile]) -> Bool {
  @root.is_sound(tiles.size)
    and (every at, tile in tiles { @root.has(Entry { at, block: tile.block }) })
    and @neighbors.size == tiles.size
    and are_in_range(@neighbors)
    and every at, tile in tiles {
      every next, other in tiles {
        if at != next and tile.block.borders(other.block) { is_linked(@neighbors, at, next) }
      }
    }
}

spec fn Node.has(self, entry: Entry) -> Bool {
  match @contents {
    :few(entries) => entries.has(entry)
    :fork(first, second) => first.has(entry) or second.has(entry)
  }
}

spec fn Node.is_sound(self, size: Int) -> Bool {
  claim every entry: Entry {
    if result and @has(entry) { entry.block.is_within(@around) }
  }

  match @contents {
    :few(entries) => every entry in entries { entry.at < size and entry.block.is_within(@around) }
    :fork(first, second) => {
      first.is_sound(size)
        and second.is_sound(size)
        and first.around.is_within(@around)
        and second.around.is_within(@around)
    }
  }
}

spec fn Node.depth(self) -> Int {
  claim result >= 0

  if @contents is :fork(first, second) { 1 + max(first.depth(), second.depth()) } else { 0 }
}

spec fn are_in_range(links: [List<Size>]) -> Bool {
  every near in links {
    every at in near { at < links.size }
  }
}

spec fn is_linked(links: [List<Size>], at: Int, next: Int) -> Bool {
  0 <= at < links.size and any each in links[at] { each == next }
}

// True if links have only been added.
spec fn extends(links: [List<Size>], earlier: [List<Size>]) -> Bool {
  links.size == earlier.size and are_in_range(links) and every at: Size, next: Size {
    if is_linked(earlier, at, next) { is_linked(links, at, next) }
  }
}

// True if the entries are linked both ways, or needn't be.
spec fn accounts_for(links: [List<Size>], a: Entry, b: Entry) -> Bool {
  if a.at != b.at and a.block.borders(b.block) {
    is_linked(links, a.at, b.at) and is_linked(links, b.at, a.at)
  }
}

// It's right for any tiles, and fast for those that were made by halving the grid.
pub fn Index.new(tiles: [Tile], grid: Block) -> Index {
  claim result.is_of(tiles)

  root = arranged(List.filled_by(tiles.size, at => Entry { at, block: tiles[at].block }), grid)
  var neighbors = List.filled(tiles.size, List<Size>())
  link_within(root, edit neighbors)
  Index { root, neighbors }
}

// This many entries are quicker to try one by one.
const few = 4

fn arranged(take entries: List<Entry>, region: Block) -> Node {
  decreases region.x.length() + region.y.length() + region.z.length()

  claim every entry in old entries { result.has(entry) }
  claim every size: Size {
    if every entry in old entries { entry.at < size } { result.is_sound(size) }
  }

  if entries.size <= few { return leaf(entries, region) }
  axis = clear_axis(entries, region) else return leaf(entries, region)
  (lower, upper) = region.halves(axis)
  middle = upper.span(axis).low
  above = entries.filter(entry => entry.block.span(axis).low >= middle)
  if above.is_empty() { return arranged(entries, lower) }
  if above.size == entries.size { return arranged(entries, upper) }

  below = entries.filter(entry => entry.block.span(axis).low < middle)
  (first, second) = (arranged(below, lower), arranged(above, upper))
  Node { around: first.around.joined(second.around), contents: :fork(first, second) }
}

fn leaf(take entries: List<Entry>, region: Block) -> Node {
  claim result.contents is :few(kept) and kept == old entries
  claim every entry in old entries { entry.block.is_within(result.around) }

  var around = entries.first()?.block else region
  for at, entry in entries {
    invariant every earlier in entries[..at] { earlier.block.is_within(around) }

    around = around.joined(entry.block)
  }

  Node { around, contents: :few(entries) }
}

// Returns an axis along which the region can be halved without cutting through an entry.
fn clear_axis(entries: [Entry], region: Block) -> Axis? {
  claim if result is some(axis) { region.span(axis).length() > 1 }

  for axis in 0..3 {
    span = region.span(axis)
    if span.length() > 1
        and not entries.any(entry => entry.block.span(axis).crosses(span.middle())) {
      return axis
    }
  }

  none
}

fn link_within(node: Node, edit links: Links) {
  proved require node.is_sound(links.size), are_in_range(links)
  decreases node.depth()

  claim extends(links, old links)
  claim every a: Entry, b: Entry {
    if node.has(a) and node.has(b) { accounts_for(links, a, b) }
  }

  match node.contents {
    :few(entries) => for at, entry in entries {
      invariant extends(links, old links)
      invariant every a in entries[..at] {
        every b in entries[..at] { accounts_for(links, a, b) }
      }

      link(entry, entries[..at], edit links)
    }
    :fork(first, second) => {
      link_within(first, edit links)
      link_within(second, edit links)
      link_across(first, second, edit links)
    }
  }
}

// The two nodes take turns to be split.
fn link_across(one: Node, other: Node, edit links: Links) {
  proved require one.is_sound(links.size), other.is_sound(links.size), are_in_range(links)
  decreases (one.depth() + other.depth(), Int(one.contents is :few(_)))

  claim extends(links, old links)
  claim every a: Entry, b: Entry {
    if one.has(a) and other.has(b) { accounts_for(links, a, b) }
  }

  match (one.contents, other.contents) {
    (:fork(first, second), _) => {
      if first.around.borders(other.around) { link_across(other, first, edit links) }
      if second.around.borders(other.around) { link_across(other, second, edit links) }
    }
    (:few(_), :fork(_, _)) => link_across(other, one, edit links)
    (:few(these), :few(those)) => for at, entry in these {
      invariant extends(links, old links)
      invariant every a in these[..at] {
        every b in those { accounts_for(links, a, b) }
      }

      if entry.block.borders(other.around) { link(entry, those, edit links) }
    }
  }
}

fn link(entry: Entry, others: [Entry], edit links: Links) {
  proved require entry.at < links.size, every other in others { other.at < links.size }
  proved require are_in_range(links)

  claim extends(links, old links)
  claim every other in others { accounts_for(links, entry, other) }

  for at, other in others {
    invariant extends(links, old links)
    invariant every earlier in others[..at] { accounts_for(links, entry, earlier) }

    if entry.block.borders(other.block) {
      add_link(edit links, entry.at, other.at)
      add_link(edit links, other.at, entry.at)
    }
  }
}

fn add_link(edit links: Links, at: Size, next: Size) {
  proved require at < links.size, next < links.size, are_in_range(links)

  claim extends(links, old links) and is_linked(links, at, next)

  links[at].push(next)
}

// Returns the positions of the tiles that overlap the block, or share some of a face with it.
pub fn Index.bordering(self, _tiles: [Tile], block: Block) -> List<Size> {
  proved require @is_of(_tiles)

  claim every at in result { at < _tiles.size }
  claim every at, tile in _tiles {
    if block.borders(tile.block) { result.has(at) }
  }

  var found = List<Size>()
  @root.collect(@neighbors.size, block, edit found)
  found
}

fn Node.collect(self, size: Size, block: Block, edit found: List<Size>) {
  proved require @is_sound(size), every at in found { at < size }
  decreases @depth()

  claim every at in found { at < size }
  claim every at in old found { found.has(at) }
  claim every entry: Entry {
    if @has(entry) and block.borders(entry.block) { found.has(entry.at) }
  }

  if not block.borders(@around) { return }
  match @contents {
    :few(entries) => for entry in entries {
      if block.borders(entry.block) { found.push(entry.at) }
    }
    :fork(first, second) => {
      first.collect(size, block, edit found)
      second.collect(size, block, edit found)
    }
  }
}
