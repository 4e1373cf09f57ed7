part of room

// True if the flood has gone wherever it may from every opening.
spec fn is_flooded(
  tiles: [Tile],
  reach: [Reach],
  suspects: [Block],
  search: OpeningSearch,
) -> Bool {
  reach.size == tiles.size
    and survey.are_survey_of(tiles, search.cavity, search.grid)
    and (every cell: Cube {
      if search.grid.has(cell) and brim.is_never_sealed(cell, search.body, search.cavity) {
        any suspect in suspects { suspect.has(cell) }
      }
    })
    and (every suspect in suspects { flood.has_spread_from(tiling.whole(suspect), tiles, reach) })
    and every at, tile in tiles {
      if reach[at] is not :cut_off { flood.has_spread_from(tile, tiles, reach) }
    }
}

proof fn step_is_possible(cell: Cube, next: Cube, cavity: Solid, from: Tile, to: Tile) {
  require is_never_parted(cell, next, cavity), from.block.has(cell), to.block.has(next)
  require from.cut is :inside or from.cut.is_found(cavity, from.block)
  require to.cut.is_found(cavity, to.block)

  claim passage.may_be_joined(from, to)
}

// The flood follows the room's cells in their order, so it misses none.
proof fn cell_is_not_cut_off(
  room: Room,
  tiles: [Tile],
  reach: [Reach],
  suspects: [Block],
  search: OpeningSearch,
  step: Int,
  at: Int,
) {
  require is_flooded(tiles, reach, suspects, search)
  require room.has_only_what_may_be_joined(search.body, search.cavity, search.grid)
  require 0 <= step < room.cells.size, 0 <= at < tiles.size, tiles[at].block.has(room.cells[step])
  decreases step

  claim reach[at] is not :cut_off

  (cell, cavity) = (room.cells[step], search.cavity)
  prove every earlier in 0..step {
    if is_never_parted(room.cells[earlier], cell, cavity) { reach[at] is not :cut_off }
  } by {
    if tiles.find_where(tile => tile.block.has(room.cells[earlier])) is some(from) {
      cell_is_not_cut_off(room, tiles, reach, suspects, search, earlier, from)

      // The flood has spread from the earlier cell's tile, and nothing parts it from this one.
      step_is_possible(room.cells[earlier], cell, cavity, tiles[from], tiles[at])
    }
  }

  if brim.is_never_sealed(cell, search.body, cavity) and is_never_parted(cell, cell, cavity) {
    if suspects.find_where(suspect => suspect.has(cell)) is some(from) {
      step_is_possible(cell, cell, cavity, tiling.whole(suspects[from]), tiles[at])
    }
  }
}

proof fn far_planes_miss_the_speck(normal: Normal, figure: Figure, block: Block, speck: Cube) {
  require figure.fineness >= 1, block.has(figure.cell_of(speck))

  claim not HalfSpace { normal, limit: -max_limit }.reaches(speck, figure.fineness)
  claim HalfSpace { normal, limit: max_limit }.covers(speck, figure.fineness)

  most = max_microns * figure.fineness
  prove -most <= speck.x <= most and -most <= speck.y <= most and -most <= speck.z <= most
}

proof fn doubted_is_true(room: Room, whole: Figure, tile: Tile) {
  require room.is_part_of(whole), tile.cut.is_true_of(whole, tile.block)

  claim tile.cut.doubted().is_true_of(room.figure, tile.block)

  (slab, figure) = (tile.cut.doubted().slab(), room.figure)
  prove every speck: Cube {
    if tile.block.has(figure.cell_of(speck)) {
      not slab.surely_inside().reaches(speck, figure.fineness)
    }
  } by {
    far_planes_miss_the_speck(slab.surely_inside().normal, figure, tile.block, speck)
  }

  prove every speck in figure.filled {
    if tile.block.has(figure.cell_of(speck)) { slab.maybe_inside().covers(speck, figure.fineness) }
  } by {
    far_planes_miss_the_speck(slab.maybe_inside().normal, figure, tile.block, speck)
  }
}

proof fn tile_is_true(
  room: Room,
  whole: Figure,
  tiles: [Tile],
  reach: [Reach],
  suspects: [Block],
  search: OpeningSearch,
  at: Int,
) {
  require is_flooded(tiles, reach, suspects, search), room.poured.has_the_joined(tiles, reach)
  require cut.is_figure_of(whole, search.cavity, search.grid), 0 <= at < tiles.size
  require room.is_of(whole, search.body, search.cavity, search.grid)

  claim room_in(tiles[at], reach[at]).cut.is_true_of(room.figure, tiles[at].block)

  match reach[at] {
    :joined => prove room.poured.tiles.has(tiles[at])
    :unsettled => doubted_is_true(room, whole, tiles[at])
    :cut_off => {
      prove every step, cell in room.cells { not tiles[at].block.has(cell) } by {
        if tiles[at].block.has(cell) {
          cell_is_not_cut_off(room, tiles, reach, suspects, search, step, at)
        }
      }
    }
  }
}

proof fn room_is_tiled(
  room: Room,
  whole: Figure,
  tiles: [Tile],
  reach: [Reach],
  suspects: [Block],
  search: OpeningSearch,
  kept: [Tile],
) {
  require is_flooded(tiles, reach, suspects, search), room.poured.has_the_joined(tiles, reach)
  require cut.is_figure_of(whole, search.cavity, search.grid)
  require room.is_of(whole, search.body, search.cavity, search.grid)
  require kept.size == tiles.size, tiling.are_apart(kept)
  require every at, tile in kept { tile == room_in(tiles[at], reach[at]) }

  claim tiling.are_true_of(kept, room.figure)

  prove every at, tile in kept { tile.cut.is_true_of(room.figure, tile.block) } by {
    tile_is_true(room, whole, tiles, reach, suspects, search, at)
  }
}

proof fn order_is_ignored(tiles: [Tile], sorted: [Tile], cavity: Solid, grid: Block) {
  require survey.are_survey_of(tiles, cavity, grid), is_permutation(sorted, tiles)

  claim survey.are_survey_of(sorted, cavity, grid)
}
