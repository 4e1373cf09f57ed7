part of study

proof fn bounds_are_true(found: Survey, solid: Figure, height: Int, low: Int, high: Int) {
  require cut.is_figure_of(solid, found.solid, found.grid)

  claim if low <= found.least_below(height) { solid.has_at_least(low, height) }
  claim if high >= found.most_below(height) { solid.has_at_most(high, height) }

  survey.sums_enclose_the_truth(found, solid, height)
  if low <= found.least_below(height) {
    mul_monotonic(low, found.least_below(height), solid.specks_per_cell())
  }

  if high >= found.most_below(height) {
    mul_monotonic(found.most_below(height), high, solid.specks_per_cell())
  }
}

proof fn capacity_is_true(cavity: Survey, truth: Truth, brim: Bounds, capacity: Bounds) {
  spec low = capacity.low * 1_000_000_000
  spec high = capacity.high * 1_000_000_000

  require cut.is_figure_of(truth.cavity, cavity.solid, cavity.grid), truth.has_brim(brim)
  require low <= cavity.least_below(brim.low), high >= cavity.most_below(brim.high)

  claim truth.has_capacity(capacity)

  bounds_are_true(cavity, truth.cavity, brim.low, low, high)
  bounds_are_true(cavity, truth.cavity, brim.high, low, high)
  figure.more_is_below_a_greater_height(truth.cavity, brim.low, truth.opening.z)
  figure.more_is_below_a_greater_height(truth.cavity, truth.brim_ceiling, brim.high)
}

proof fn level_is_true(cavity: Survey, truth: Truth, perfume: Int, level: Bounds) {
  spec cells = perfume * 1_000_000_000

  require cut.is_figure_of(truth.cavity, cavity.solid, cavity.grid)

  claim if cavity.most_below(level.low) < cells { truth.falls_short_below(level.low, perfume) }
  claim if cavity.least_below(level.high) >= cells { truth.holds_below(level.high, perfume) }

  bounds_are_true(cavity, truth.cavity, level.low, cells, cells - 1)
  bounds_are_true(cavity, truth.cavity, level.high, cells, cells - 1)
}

proof fn true_findings_overlap(
  earlier: Findings,
  later: Findings,
  truth: Truth,
  shape: Shape,
  perfume: Int,
) {
  require truth.is_of(shape), truth.is_sharp(), later.level.is_within(earlier.level)
  require earlier.enclose(truth, shape.cavity_grid.z, perfume),
    later.enclose(truth, shape.cavity_grid.z, perfume)

  claim earlier.overlap(later)

  factor_cancels(earlier.capacity.low, later.capacity.high + 1, truth.cavity.specks_per_cell())
  factor_cancels(later.capacity.low, earlier.capacity.high + 1, truth.cavity.specks_per_cell())
  factor_cancels(earlier.glass.low, later.glass.high + 1, truth.glass.specks_per_cell())
  factor_cancels(later.glass.low, earlier.glass.high + 1, truth.glass.specks_per_cell())
}

proof fn factor_cancels(a: Int, b: Int, factor: Int) {
  require factor >= 1

  claim (a < b) == (a * factor < b * factor)
}

pub proof fn capacity_settles_a_need(truth: Truth, capacity: Bounds, needed: Int) {
  require truth.cavity.fineness >= 1, truth.has_capacity(capacity)

  claim if capacity.low >= needed { truth.holds_below(truth.opening.z, needed) }
  claim if capacity.high < needed { truth.falls_short_below(truth.brim_ceiling, needed) }

  factor_cancels(capacity.low, needed, truth.cavity.specks_per_cell())
  factor_cancels(
    needed * 1_000_000_000 - 1,
    capacity.high * 1_000_000_000,
    truth.cavity.specks_per_cell(),
  )
}

// Nothing is below the grid, and a perfume that fits is below its top.
pub proof fn level_is_true_if_it_fits(found: Findings, truth: Truth, shape: Shape, perfume: Int) {
  require truth.is_of(shape), found.enclose(truth, shape.cavity_grid.z, perfume), perfume > 0

  claim truth.falls_short_below(found.level.low, perfume)
  claim if found.capacity.low >= perfume { truth.holds_below(found.level.high, perfume) }

  prove truth.cavity.filled_below(shape.cavity_grid.z.low) == 0

  capacity_settles_a_need(truth, found.capacity, perfume)
  figure.more_is_below_a_greater_height(truth.cavity, truth.opening.z, shape.cavity_grid.z.high)
}
