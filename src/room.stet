// A bottle's room is the part of its cavity that's joined to the open air. Only that holds perfume.

part proofs/room

import ./air { Air, OpenAir }
import ./bottlenecks
import ./brim
import ./cut { Cut }
import ./doors { Door }
import ./figure { Figure }
import ./flood { Poured, Reach }
import ./grid { Block, Cube, max_microns }
import ./half_space { HalfSpace, Normal, Slope, max_limit, max_slope }
import ./neighbors { Index }
import ./openings { OpeningSearch }
import ./passage
import ./solid { Solid }
import ./survey { Survey }
import ./tiling { Tile, Tiling }

// The room as it really is. `cells` are those that have any of it, in an order in which perfume
// could get to them from the openings.
pub spec data Room { figure: Figure, cells: List<Cube>, poured: Poured, air: OpenAir }

// True if the geometry is right about this room, in each single block and each two neighbors.
pub spec fn Room.is_of(self, whole: Figure, body: Solid, cavity: Solid, grid: Block) -> Bool {
  @is_part_of(whole)
    and @has_only_what_may_be_joined(body, cavity, grid)
    and @has_all_that_is_joined(cavity)
}

pub spec fn Room.is_part_of(self, whole: Figure) -> Bool {
  @figure.is_well_formed()
    and @figure.fineness == whole.fineness
    and (every speck in @figure.filled {
      whole.filled.has(speck) and @cells.has(@figure.cell_of(speck))
    })
    and every speck in @figure.touched { @cells.has(@figure.cell_of(speck)) }
}

// Each cell has an opening, or a passage from an earlier cell, and the geometry never denies it.
spec fn Room.has_only_what_may_be_joined(self, body: Solid, cavity: Solid, grid: Block) -> Bool {
  every at, cell in @cells {
    grid.has(cell)
      and cut.is_never_outside(cell, cavity)
      and ((brim.is_never_sealed(cell, body, cavity) and is_never_parted(cell, cell, cavity))
        or any earlier in 0..at { is_never_parted(@cells[earlier], cell, cavity) })
  }
}

// True if the cells are neighbors, and so are any two blocks that have them, as far as the planes
// of their cuts can tell.
spec fn is_never_parted(cell: Cube, next: Cube, cavity: Solid) -> Bool {
  opaque

  cell.borders(next) and every from: Tile, to: Tile {
    if from.block.has(cell)
        and to.block.has(next)
        and from.block.borders(to.block)
        and (from.cut is :inside or from.cut.is_found(cavity, from.block))
        and to.cut.is_found(cavity, to.block) {
      passage.may_be_joined(from, to)
    }
  }
}

// A tile that the geometry joins to a tile of the room is the room's too.
spec fn Room.has_all_that_is_joined(self, cavity: Solid) -> Bool {
  (every tile in @poured.tiles { tile.cut.is_true_of(@figure, tile.block) })
    and every from: Tile, to: Tile {
      if @poured.tiles.has(from)
          and to.cut.is_found(cavity, to.block)
          and passage.are_joined(from, to) {
        @poured.tiles.has(to)
      }
    }
}

// True if the geometry is right about the open air, and each door whose porch that reaches is a
// mouth. Nothing is supposed of a door to a closed hollow.
pub spec fn Room.is_poured_from_open_doors(
  self,
  body: Solid,
  body_grid: Block,
  cavity: Solid,
) -> Bool {
  opaque

  @air.is_of(body, body_grid) and every door: Door {
    if doors.is_found(door, body, cavity) and @air.reaches(door.porch, body_grid) {
      @is_poured_from(door.block, cavity)
    }
  }
}

// True if each of the blocks really is a mouth, whose cavity is joined to the open air.
pub spec fn Room.has_mouths(self, mouths: [Block], cavity: Solid) -> Bool {
  every mouth in mouths { @is_poured_from(mouth, cavity) }
}

spec fn Room.is_poured_from(self, mouth: Block, cavity: Solid) -> Bool {
  every to: Tile {
    if to.cut.is_found(cavity, to.block) and passage.are_joined(tiling.whole(mouth), to) {
      @poured.tiles.has(to)
    }
  }
}

// `bottlenecks` is none unless some large part of the cavity is unsettled.
pub data Found { tiling: Tiling, bottlenecks: Set<Block>? }

// Turns the cavity's tiles into those of its room. There's known to be no opening below `floor`.
pub fn find(
  cavity: Survey,
  search: OpeningSearch,
  outside: Air,
  known_mouths: [Block],
  floor: Int,
) -> Found {
  proved require identical(cavity.solid, search.cavity), cavity.grid == search.grid
  proved require identical(outside.body, search.body), search.is_sealed_below(floor)

  claim every whole: Figure, room: Room {
    if cut.is_figure_of(whole, search.cavity, search.grid)
        and room.is_of(whole, search.body, search.cavity, search.grid)
        and room.is_poured_from_open_doors(search.body, outside.grid, search.cavity)
        and room.has_mouths(known_mouths, search.cavity) {
      tiling.are_true_of(result.tiling.tiles, room.figure)
    }
  }

  var tiles = cavity.tiles()
  spec unsorted = tiles
  index = Index(edit tiles, search.grid)
  proof order_is_ignored(unsorted, tiles, search.cavity, search.grid)

  (mouths, suspects) = (mouths_among_doors(search, outside) + known_mouths, search.possible(floor))
  reach = flood.reach_of(tiles, index, mouths, suspects)
  narrow = bottlenecks.find(tiles, index, reach, cavity.threshold)

  spec flooded = tiles
  keep_room(edit tiles, reach)
  prove every whole: Figure, room: Room {
    if cut.is_figure_of(whole, search.cavity, search.grid)
        and room.is_of(whole, search.body, search.cavity, search.grid)
        and room.is_poured_from_open_doors(search.body, outside.grid, search.cavity)
        and room.has_mouths(known_mouths, search.cavity) {
      tiling.are_true_of(tiles, room.figure)
    }
  } by {
    room_is_tiled(room, whole, flooded, reach, suspects, search, tiles)
  }

  Found { tiling: Tiling(tiles), bottlenecks: narrow }
}

// Only a door whose porch the open air reaches is a mouth. Pouring through any other would approve
// a closed bottle.
fn mouths_among_doors(search: OpeningSearch, outside: Air) -> List<Block> {
  proved require identical(outside.body, search.body)

  claim every room: Room {
    if room.is_poured_from_open_doors(search.body, outside.grid, search.cavity) {
      room.has_mouths(result, search.cavity)
    }
  }

  search.doors().filter(door => outside.reaches(door.porch)).map(door => door.block)
}

fn keep_room(edit tiles: [Tile], reach: [Reach]) {
  proved require reach.size == tiles.size, tiling.are_apart(tiles)

  claim tiling.are_apart(tiles)
  claim every at, tile in tiles { tile == room_in((old tiles)[at], reach[at]) }

  for at in 0..tiles.size { tiles[at] = room_in(tiles[at], reach[at]) }
}

fn room_in(tile: Tile, reach: Reach) -> Tile {
  match reach {
    :joined => tile
    :unsettled => Tile { ..tile, cut: tile.cut.doubted() }
    :cut_off => Tile { ..tile, cut: :outside }
  }
}
