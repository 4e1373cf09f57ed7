part of survey

proof fn tiles_are_sound(survey: Survey) {
  spec tiles = survey.blocks.tiles()

  claim tiling.are_apart(tiles)
  claim every tile in tiles { tile.cut.is_found(survey.solid, tile.block) }
  claim every cell: Cube {
    if survey.grid.has(cell) and cut.is_never_outside(cell, survey.solid) {
      any tile in tiles { tile.block.has(cell) }
    }
  } by {
    prove survey.blocks.outside.count(block => block.has(cell)) == 0
  }
}

proof fn counts_are_true(survey: Survey, figure: Figure) {
  spec inside = survey.blocks.inside.sum(block => block.cells())
  spec undecided = survey.blocks.undecided.sum(piece => piece.block.cells())

  claim if cut.is_figure_of(figure, survey.solid, survey.grid) {
    figure.has_at_least(inside, max_microns) and figure.has_at_most(inside + undecided, max_microns)
  }

  if cut.is_figure_of(figure, survey.solid, survey.grid) {
    tiles_are_sound(survey)
    tiles_are_true(survey.blocks.tiles(), survey.solid, survey.grid, figure)
    sums_are_within_counts(survey.blocks)
    tiling.bounds_are_true(survey.blocks.tiles(), figure, max_microns, inside, inside + undecided)
  }
}

proof fn sums_are_within_counts(blocks: Blocks) {
  spec inside = blocks.inside.sum(block => block.cells())
  spec undecided = blocks.undecided.sum(piece => piece.block.cells())

  claim inside <= tiling.least_below(blocks.tiles(), max_microns)
  claim tiling.most_below(blocks.tiles(), max_microns) <= inside + undecided

  prove every piece in blocks.undecided {
    0 <= piece.tile().least_below(max_microns)
      and piece.tile().most_below(max_microns) <= piece.block.cells()
  } by {
    half_space.volume_is_within_block(piece.slab.surely_inside(), piece.block)
    half_space.volume_is_within_block(piece.slab.maybe_inside(), piece.block)
  }
}
