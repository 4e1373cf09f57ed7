part of findings

pub proof fn true_findings_overlap(
  earlier: Findings,
  later: Findings,
  truth: Truth,
  shape: Shape,
  perfume: Int,
) {
  require truth.is_of(shape), truth.is_sharp(), later.level.is_within(earlier.level)
  require earlier.enclose(truth, shape.cavity_grid.z, perfume),
    later.enclose(truth, shape.cavity_grid.z, perfume)

  claim earlier.overlap(later)
}

// Nothing is below the grid, and a perfume that fits is below its top.
pub proof fn level_is_true_if_it_fits(found: Findings, truth: Truth, shape: Shape, perfume: Int) {
  require truth.is_of(shape), found.enclose(truth, shape.cavity_grid.z, perfume), perfume > 0

  claim truth.falls_short_below(found.level.low, perfume)
  claim if found.capacity.low >= perfume { truth.holds_below(found.level.high, perfume) }

  capacity_settles_a_need(truth, found.capacity, perfume)
}

pub proof fn wider_findings_hold(close: Findings, wider: Findings, truth: Truth, perfume: Int) {
  require close.hold_for(truth, perfume), close.is_within(wider)

  claim wider.hold_for(truth, perfume)
}
