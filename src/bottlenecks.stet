// Finds the tiles that keep a large part of the cavity unsettled. A survey wouldn't split them by
// itself, since a sliver that may cross a wall, or a skin that may hide a joint, has little volume.
// This only guides the work, and no bound depends on it.

import ./flood { Reach }
import ./grid { Block, max_microns }
import ./neighbors { Index }
import ./passage
import ./tiling { Tile }

// The way between the joined tiles and the stranded ones is sought from both ends. This says which
// of those has got to a tile.
type Front = joined | stranded | neither

// Returns the blocks that lie between the joined ones and the stranded ones, or none if none is
// stranded. An unsettled tile is stranded if it has over `volume` cells of cavity, or is joined to
// one that has.
pub fn find(tiles: [Tile], index: Index, reach: [Reach], volume: Int) -> Set<Block>? {
  proved require index.is_of(tiles), reach.size == tiles.size

  claim terminates
  claim never panics

  var fronts = reach.map(each => if each is :joined { Front.joined } else { :neither })
  var pending = List<Size>()
  for at, tile in tiles {
    if reach[at] is :unsettled and tile.volume_below(max_microns).low > volume {
      fronts[at] = :stranded
      pending.push(at)
    }
  }

  if pending.is_empty() { return none }
  while pending.pop() is some(at) {
    decreases pending.size + fronts.count(front => front is :neither)

    spec left = pending.size + fronts.count(front => front is :neither)
    for next in index.neighbors[at] {
      invariant pending.size + fronts.count(front => front is :neither) == left

      if fronts[next] is :neither and passage.are_joined(tiles[at], tiles[next]) {
        fronts[next] = :stranded
        pending.push(next)
      }
    }
  }

  ways_between(tiles, index, fronts)
}

// Both fronts spread through the other tiles at the same pace, and their ways are marked if they
// meet.
fn ways_between(tiles: [Tile], index: Index, take fronts: List<Front>) -> Set<Block> {
  proved require index.is_of(tiles), fronts.size == tiles.size

  var pending = Deque<Size>(), came_from = List<Size>.filled_by(tiles.size, at => at)
  for at, front in fronts {
    if front is not :neither { pending.push_back(at) }
  }

  var is_marked = List.filled(tiles.size, false)
  while pending.pop_front() is some(at) {
    invariant every each in pending { each < tiles.size }
    decreases pending.size + fronts.count(front => front is :neither)

    spec left = pending.size + fronts.count(each => each is :neither)
    front = fronts[at]
    for next in index.neighbors[at] {
      invariant pending.size + fronts.count(each => each is :neither) == left

      if fronts[next] == front or not passage.may_be_joined(tiles[at], tiles[next]) { continue }
      if fronts[next] is :neither {
        fronts[next] = front
        came_from[next] = at
        pending.push_back(next)
      } else {
        mark_way(at, came_from, edit is_marked)
        mark_way(next, came_from, edit is_marked)
      }
    }
  }

  var marked = Set<Block>()
  for at, tile in tiles {
    if is_marked[at] { marked.add(tile.block) }
  }

  marked
}

fn mark_way(end: Size, came_from: [Size], edit is_marked: [Bool]) {
  proved require end < came_from.size == is_marked.size,
    every at in came_from { at < came_from.size }

  var at = end
  while not is_marked[at] {
    decreases is_marked.count(each => not each)

    is_marked[at] = true
    at = came_from[at]
  }
}
