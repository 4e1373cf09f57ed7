part of study

proof fn bounds_are_true(found: Survey, solid: Figure, height: Int, low: Int, high: Int) {
  require cut.is_figure_of(solid, found.solid, found.grid)

  claim if low <= found.least_below(height) { solid.has_at_least(low, height) }
  claim if high >= found.most_below(height) { solid.has_at_most(high, height) }

  survey.sums_enclose_the_truth(found, solid, height)
}

proof fn capacity_is_true(cavity: Survey, truth: Truth, brim: Bounds, capacity: Bounds) {
  spec low = capacity.low * 1_000_000_000
  spec high = capacity.high * 1_000_000_000

  require cut.is_figure_of(truth.cavity, cavity.solid, cavity.grid), truth.has_brim(brim)
  require low <= cavity.least_below(brim.low), high >= cavity.most_below(brim.high)

  claim truth.has_capacity(capacity)

  bounds_are_true(cavity, truth.cavity, brim.low, low, high)
  bounds_are_true(cavity, truth.cavity, brim.high, low, high)
}

proof fn level_is_true(cavity: Survey, truth: Truth, perfume: Int, level: Bounds) {
  spec cells = perfume * 1_000_000_000

  require cut.is_figure_of(truth.cavity, cavity.solid, cavity.grid)

  claim if cavity.most_below(level.low) < cells { truth.falls_short_below(level.low, perfume) }
  claim if cavity.least_below(level.high) >= cells { truth.holds_below(level.high, perfume) }

  bounds_are_true(cavity, truth.cavity, level.low, cells, cells - 1)
}

proof fn true_findings_overlap(
  earlier: Findings,
  later: Findings,
  truth: Truth,
  shape: Shape,
  perfume: Int,
) {
  require truth.is_of(shape), truth.is_sharp(), later.level.is_within(earlier.level)
  require earlier.enclose(truth, shape.cavity_grid.z, perfume),
    later.enclose(truth, shape.cavity_grid.z, perfume)

  claim earlier.overlap(later)
}

proof fn capacity_settles_a_need(truth: Truth, capacity: Bounds, needed: Int) {
  require truth.cavity.fineness >= 1, truth.has_capacity(capacity)

  claim if capacity.low >= needed { truth.holds_below(truth.opening.z, needed) }
  claim if capacity.high < needed { truth.falls_short_below(truth.brim_ceiling, needed) }
}

// Nothing is below the grid, and a perfume that fits is below its top.
pub proof fn level_is_true_if_it_fits(found: Findings, truth: Truth, shape: Shape, perfume: Int) {
  require truth.is_of(shape), found.enclose(truth, shape.cavity_grid.z, perfume), perfume > 0

  claim truth.falls_short_below(found.level.low, perfume)
  claim if found.capacity.low >= perfume { truth.holds_below(found.level.high, perfume) }

  capacity_settles_a_need(truth, found.capacity, perfume)
}
