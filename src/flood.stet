// Follows the cavity from its mouths, tile by tile, to find which tiles are joined to the open air.

import ./grid { Block }
import ./neighbors { Index }
import ./passage
import ./tiling { Tile }

pub type Reach =
  // None of the tile's cavity is joined to the open air, or even to a closed hollow.
  | cut_off
  | unsettled
  // All that's sure to be cavity in it is joined to the open air.
  | joined

// The tiles of which all that's sure to be cavity really is joined to the open air.
pub spec data Poured { tiles: List<Tile> }

// True if it has each of the tiles that's joined to a mouth, or to another that it has.
pub spec fn Poured.is_closed(self, tiles: [Tile], mouths: [Block]) -> Bool {
  (every mouth in mouths { @follows(tiles, tiling.whole(mouth)) }) and every tile in tiles {
    if @tiles.has(tile) { @follows(tiles, tile) }
  }
}

spec fn Poured.follows(self, tiles: [Tile], from: Tile) -> Bool {
  every to in tiles {
    if passage.are_joined(from, to) { @tiles.has(to) }
  }
}

pub spec fn Poured.has_the_joined(self, tiles: [Tile], reach: [Reach]) -> Bool {
  reach.size == tiles.size and every at, tile in tiles {
    if reach[at] is :joined { @tiles.has(tile) }
  }
}

// True if no tile that may be joined to this one is cut off.
pub spec fn has_spread_from(from: Tile, tiles: [Tile], reach: [Reach]) -> Bool {
  reach.size == tiles.size and every at, to in tiles {
    if passage.may_be_joined(from, to) { reach[at] is not :cut_off }
  }
}

// The flood has yet to spread from the pending tiles.
type Flood {
  reach: List<Reach>,
  pending_joined: List<Size> = [],
  pending_unsettled: List<Size> = [],
}

spec fn Flood.fits(self, tiles: [Tile]) -> Bool {
  @reach.size == tiles.size
    and (every at in @pending_joined { at < tiles.size and @reach[at] is :joined })
    and every at in @pending_unsettled { at < tiles.size }
}

spec fn Flood.accounts_for(self, tiles: [Tile], at: Size) -> Bool {
  if at < @reach.size and at < tiles.size {
    match @reach[at] {
      :cut_off => true
      :unsettled => @pending_unsettled.has(at) or has_spread_from(tiles[at], tiles, @reach)
      :joined => @pending_joined.has(at) or has_spread_from(tiles[at], tiles, @reach)
    }
  }
}

// Each tile is pending at most twice.
spec fn Flood.steps_left(self) -> Int {
  @pending_joined.size
    + @pending_unsettled.size
    + @reach.count(each => each is :cut_off)
    + @reach.count(each => each is not :joined)
}

// Returns each tile's reach. The mouths are sure to lead to the open air. The suspects have every
// opening, wherever it leads.
pub fn reach_of(tiles: [Tile], index: Index, mouths: [Block], suspects: [Block]) -> List<Reach> {
  proved require index.is_of(tiles)

  claim result.size == tiles.size

  // It only calls a tile joined if there's a sure way to it from a mouth.
  claim every poured: Poured {
    if poured.is_closed(tiles, mouths) { poured.has_the_joined(tiles, result) }
  }

  // It only calls a tile cut off if there's no possible way to it from a suspect.
  claim every suspect in suspects { has_spread_from(tiling.whole(suspect), tiles, result) }
  claim every at, tile in tiles {
    if result[at] is not :cut_off { has_spread_from(tile, tiles, result) }
  }

  var flood = Flood { reach: List.filled(tiles.size, Reach.cut_off) }
  for mouth in mouths {
    flood.spread(tiles, index.bordering(tiles, mouth), tiling.whole(mouth), true)
  }

  for done, suspect in suspects {
    invariant every each in suspects[..done] {
      has_spread_from(tiling.whole(each), tiles, flood.reach)
    }

    flood.spread(tiles, index.bordering(tiles, suspect), tiling.whole(suspect), false)
  }

  // The joined tiles go first, so that it spreads from each tile only once.
  loop {
    invariant flood.fits(tiles) and every at: Size { flood.accounts_for(tiles, at) }

    // It only spreads as joined from a tile that really is, and so only reaches others that are.
    invariant every poured: Poured {
      if poured.is_closed(tiles, mouths) { poured.has_the_joined(tiles, flood.reach) }
    }

    decreases flood.steps_left()

    if flood.pending_joined.pop() is some(at) {
      flood.spread(tiles, index.neighbors[at], tiles[at], true)
    } else {
      at = flood.pending_unsettled.pop() else return flood.reach
      if flood.reach[at] is :unsettled {
        flood.spread(tiles, index.neighbors[at], tiles[at], false)
      }
    }
  }
}

// True if no tile's reach has gone back, and each that went forward is pending.
spec fn Flood.extends(self, earlier: Flood) -> Bool {
  @reach.size == earlier.reach.size
    and @steps_left() <= earlier.steps_left()
    and (every at in earlier.pending_joined { @pending_joined.has(at) })
    and (every at in earlier.pending_unsettled { @pending_unsettled.has(at) })
    and every at, now in @reach {
      now == earlier.reach[at]
        or (now is :joined and @pending_joined.has(at))
        or (now is :unsettled and earlier.reach[at] is :cut_off and @pending_unsettled.has(at))
    }
}

fn Flood.spread(edit self, tiles: [Tile], near: [Size], from: Tile, is_joined: Bool) {
  proved require @fits(tiles), every at in near { at < tiles.size }

  claim @fits(tiles) and @extends(old self)
  claim every at in near {
    if passage.may_be_joined(from, tiles[at]) { @reach[at] is not :cut_off }
  }

  claim every at, tile in tiles {
    if @reach[at] is :joined and (old @reach)[at] is not :joined {
      is_joined and passage.are_joined(from, tile)
    }
  }

  for at in near {
    if is_joined and @reach[at] is not :joined and passage.are_joined(from, tiles[at]) {
      @reach[at] = :joined
      @pending_joined.push(at)
    } else if @reach[at] is :cut_off and passage.may_be_joined(from, tiles[at]) {
      @reach[at] = :unsettled
      @pending_unsettled.push(at)
    }
  }
}
