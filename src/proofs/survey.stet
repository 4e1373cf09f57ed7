part of survey

proof fn sums_fit(survey: Survey, height: Int) {
  spec inside = survey.blocks.inside.sum(block => cells_below(block, height))

  claim 0 <= inside
  claim inside + survey.blocks.undecided.sum(piece => piece.block.cells()) <= survey.grid.cells()

  sum_le(survey.blocks.inside, block => cells_below(block, height), block => block.cells())
}

proof fn piece_is_ordered(piece: Piece, lower: Int, upper: Int) {
  require lower <= upper

  claim piece.least_below(lower) <= piece.most_below(upper)

  (inner, outer) = (piece.slab.surely_inside(), piece.slab.maybe_inside())
  if piece.block.below(upper) is some(tall) {
    if piece.block.below(lower) is some(short) {
      half_space.volume_grows(inner, short, outer, tall)
    }
  }
}

// Counts the specks that are in a block and below a height.
spec fn share(specks: [Cube], figure: Figure, block: Block, height: Int) -> Int {
  specks.count(speck => block.has(figure.cell_of(speck)) and figure.cell_of(speck).z < height)
}

// Each speck is in one block, so the blocks' shares add up to the grid's.
proof fn shares_add_up(survey: Survey, specks: [Cube], figure: Figure, height: Int) {
  decreases specks.size

  claim share(specks, figure, survey.grid, height)
    == survey.blocks.inside.sum(block => share(specks, figure, block, height))
      + survey.blocks.outside.sum(block => share(specks, figure, block, height))
      + survey.blocks.undecided.sum(piece => share(specks, figure, piece.block, height))

  if specks.last() is some(last) {
    rest = specks[..specks.size - 1]
    shares_add_up(survey, rest, figure, height)
    one_more_speck(survey.blocks.inside, block => block, specks, figure, height)
    one_more_speck(survey.blocks.outside, block => block, specks, figure, height)
    one_more_speck(survey.blocks.undecided, piece => piece.block, specks, figure, height)
  }
}

proof fn one_more_speck<T: Exact>(
  items: [T],
  block_of: fn(T) -> Block,
  specks: [Cube],
  figure: Figure,
  height: Int,
) {
  require specks.size > 0

  spec cell = figure.cell_of(specks[specks.size - 1])

  claim items.sum(item => share(specks, figure, block_of(item), height))
    == items.sum(item => share(specks[..specks.size - 1], figure, block_of(item), height))
      + if cell.z < height { items.count(item => block_of(item).has(cell)) } else { 0 }

  if items.size > 0 {
    one_more_speck(items[..items.size - 1], block_of, specks, figure, height)
  }
}

proof fn inside_is_right(figure: Figure, block: Block, height: Int) {
  require figure.is_well_formed(), Cut.inside.is_true_of(figure, block)

  spec specks = figure.specks_per_cell() * cells_below(block, height)

  claim share(figure.filled, figure, block, height)
    <= specks
    <= share(figure.touched, figure, block, height)

  if block.below(height) is some(part) { half_space.whole_block(part, figure) }
}

proof fn piece_is_right(figure: Figure, piece: Piece, height: Int) {
  require figure.is_well_formed(), Cut.undecided(piece.slab).is_true_of(figure, piece.block)

  claim figure.specks_per_cell() * piece.least_below(height)
    <= share(figure.touched, figure, piece.block, height)
  claim share(figure.filled, figure, piece.block, height)
    <= figure.specks_per_cell() * piece.most_below(height)

  if piece.block.below(height) is some(part) {
    half_space.rounded_down_is_touched(piece.slab.surely_inside(), part, figure)
    half_space.rounded_up_is_enough(piece.slab.maybe_inside(), part, figure)
  }
}

proof fn scaled_sum_is_less<T: Exact>(items: [T], factor: Int, f: fn(T) -> Int, g: fn(T) -> Int) {
  require every item in items { factor * f(item) <= g(item) }

  claim factor * items.sum(f) <= items.sum(g)
}

proof fn scaled_sum_is_more<T: Exact>(items: [T], factor: Int, f: fn(T) -> Int, g: fn(T) -> Int) {
  require every item in items { g(item) <= factor * f(item) }

  claim items.sum(g) <= factor * items.sum(f)
}

proof fn least_is_touched(survey: Survey, figure: Figure, height: Int) {
  require cut.is_figure_of(figure, survey.solid, survey.grid)

  claim figure.has_at_least(survey.least_below(height), height)

  (blocks, per_cell, specks) = (survey.blocks, figure.specks_per_cell(), figure.touched)
  prove every block in blocks.inside {
    per_cell * cells_below(block, height) <= share(specks, figure, block, height)
  } by {
    inside_is_right(figure, block, height)
  }

  prove every piece in blocks.undecided {
    per_cell * piece.least_below(height) <= share(specks, figure, piece.block, height)
  } by {
    piece_is_right(figure, piece, height)
  }

  scaled_sum_is_less(
    blocks.inside,
    per_cell,
    block => cells_below(block, height),
    block => share(specks, figure, block, height),
  )
  scaled_sum_is_less(
    blocks.undecided,
    per_cell,
    piece => piece.least_below(height),
    piece => share(specks, figure, piece.block, height),
  )
  prove blocks.outside.sum(block => share(specks, figure, block, height)) >= 0
  shares_add_up(survey, specks, figure, height)
}

proof fn most_is_enough(survey: Survey, figure: Figure, height: Int) {
  require cut.is_figure_of(figure, survey.solid, survey.grid)

  claim figure.has_at_most(survey.most_below(height), height)

  (blocks, per_cell, specks) = (survey.blocks, figure.specks_per_cell(), figure.filled)
  prove every block in blocks.inside {
    share(specks, figure, block, height) <= per_cell * cells_below(block, height)
  } by {
    inside_is_right(figure, block, height)
  }

  prove every piece in blocks.undecided {
    share(specks, figure, piece.block, height) <= per_cell * piece.most_below(height)
  } by {
    piece_is_right(figure, piece, height)
  }

  prove every block in blocks.outside { share(specks, figure, block, height) == 0 } by {
    prove Cut.outside.is_true_of(figure, block)
  }

  scaled_sum_is_more(
    blocks.inside,
    per_cell,
    block => cells_below(block, height),
    block => share(specks, figure, block, height),
  )
  scaled_sum_is_more(
    blocks.undecided,
    per_cell,
    piece => piece.most_below(height),
    piece => share(specks, figure, piece.block, height),
  )
  prove blocks.outside.sum(block => share(specks, figure, block, height)) == 0
  shares_add_up(survey, specks, figure, height)
}

proof fn block_is_ordered(block: Block, lower: Int, upper: Int) {
  require lower <= upper

  claim cells_below(block, lower) <= cells_below(block, upper)

  if block.below(lower) is some(short) and block.below(upper) is some(tall) {
    mul_monotonic(short.z.length(), tall.z.length(), block.x.length() * block.y.length())
  }
}

proof fn counts_are_true(survey: Survey, figure: Figure) {
  spec inside = survey.blocks.inside.sum(block => block.cells())
  spec undecided = survey.blocks.undecided.sum(piece => piece.block.cells())

  claim if cut.is_figure_of(figure, survey.solid, survey.grid) {
    figure.has_at_least(inside, max_microns) and figure.has_at_most(inside + undecided, max_microns)
  }

  if cut.is_figure_of(figure, survey.solid, survey.grid) {
    sums_are_within_counts(survey)
    sums_enclose_the_truth(survey, figure, max_microns)
  }
}

proof fn sums_are_within_counts(survey: Survey) {
  spec inside = survey.blocks.inside.sum(block => block.cells())
  spec undecided = survey.blocks.undecided.sum(piece => piece.block.cells())

  claim inside <= survey.least_below(max_microns)
  claim survey.most_below(max_microns) <= inside + undecided

  prove every block in survey.blocks.inside { cells_below(block, max_microns) == block.cells() }
  prove every piece in survey.blocks.undecided {
    0 <= piece.least_below(max_microns) and piece.most_below(max_microns) <= piece.block.cells()
  } by {
    half_space.volume_is_within_block(piece.slab.surely_inside(), piece.block)
    half_space.volume_is_within_block(piece.slab.maybe_inside(), piece.block)
  }
}
