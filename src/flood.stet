// Follows the cavity from its openings, tile by tile, to find which tiles are joined to one.

import ./grid { Block }
import ./neighbors { Index }
import ./passage
import ./tiling { Tile }

pub type Reach =
  // None of the tile's cavity is joined to an opening.
  | cut_off
  | unsettled
  // All that's sure to be cavity in it is joined to one.
  | joined

// The tiles of which all that's sure to be cavity really is joined to an opening.
pub spec data Poured { tiles: List<Tile> }

// The flood has yet to spread from the pending tiles.
type Flood {
  reach: List<Reach>,
  pending_joined: List<Size> = [],
  pending_unsettled: List<Size> = [],
}

// Returns each tile's reach. The doors are sure to be open, and the suspects have every opening.
pub fn reach_of(tiles: [Tile], index: Index, doors: [Block], suspects: [Block]) -> List<Reach> {
  var flood = Flood { reach: List.filled(tiles.size, Reach.cut_off) }
  for door in doors {
    flood.spread(tiles, index.bordering(tiles, door), tiling.whole(door), true)
  }

  for suspect in suspects {
    flood.spread(tiles, index.bordering(tiles, suspect), tiling.whole(suspect), false)
  }

  // The joined tiles go first, so that it spreads from each tile only once.
  loop {
    if flood.pending_joined.pop() is some(at) {
      flood.spread(tiles, index.neighbors[at], tiles[at], true)
    } else {
      at = flood.pending_unsettled.pop() else return flood.reach
      if flood.reach[at] is :unsettled {
        flood.spread(tiles, index.neighbors[at], tiles[at], false)
      }
    }
  }
}

fn Flood.spread(edit self, tiles: [Tile], near: [Size], from: Tile, is_joined: Bool) {
  for at in near {
    if is_joined and @reach[at] is not :joined and passage.are_joined(from, tiles[at]) {
      @reach[at] = :joined
      @pending_joined.push(at)
    } else if @reach[at] is :cut_off and passage.may_be_joined(from, tiles[at]) {
      @reach[at] = :unsettled
      @pending_unsettled.push(at)
    }
  }
}
