part of study

proof fn capacity_is_true(tiled: Tiling, truth: Truth, top: Bounds, capacity: Bounds) {
  spec low = capacity.low * 1_000_000_000
  spec high = capacity.high * 1_000_000_000

  require tiling.are_true_of(tiled.tiles, truth.room.figure)
  require top.low <= truth.top_floor(), truth.top_ceiling() <= top.high
  require low <= tiling.least_below(tiled.tiles, top.low),
    high >= tiling.most_below(tiled.tiles, top.high)

  claim truth.has_capacity(capacity)

  tiling.bounds_are_true(tiled.tiles, truth.room.figure, top.low, low, high)
  tiling.bounds_are_true(tiled.tiles, truth.room.figure, top.high, low, high)
}

proof fn level_is_true(tiled: Tiling, truth: Truth, perfume: Int, level: Bounds) {
  spec cells = perfume * 1_000_000_000

  require tiling.are_true_of(tiled.tiles, truth.room.figure)

  claim if tiling.most_below(tiled.tiles, level.low) < cells {
    truth.falls_short_below(level.low, perfume)
  }

  claim if tiling.least_below(tiled.tiles, level.high) >= cells {
    truth.holds_below(level.high, perfume)
  }

  tiling.bounds_are_true(tiled.tiles, truth.room.figure, level.low, cells, cells - 1)
}

proof fn true_findings_overlap(
  earlier: Findings,
  later: Findings,
  truth: Truth,
  shape: Shape,
  perfume: Int,
) {
  require truth.is_of(shape), truth.is_sharp(), later.level.is_within(earlier.level)
  require earlier.enclose(truth, shape.cavity_grid.z, perfume),
    later.enclose(truth, shape.cavity_grid.z, perfume)

  claim earlier.overlap(later)
}

pub proof fn capacity_is_below_each_top(truth: Truth, capacity: Bounds) {
  require truth.has_capacity(capacity)

  claim truth.holds_below(truth.opening.z, capacity.low)
  claim if truth.fill_limit is some(limit) { truth.holds_below(limit.low, capacity.low) }
}

proof fn capacity_settles_a_need(truth: Truth, capacity: Bounds, needed: Int) {
  require truth.room.figure.fineness >= 1, truth.has_capacity(capacity)

  claim if capacity.low >= needed { truth.holds_below(truth.top_floor(), needed) }
  claim if capacity.high < needed { truth.falls_short_below(truth.top_ceiling(), needed) }
}

// Nothing is below the grid, and a perfume that fits is below its top.
pub proof fn level_is_true_if_it_fits(found: Findings, truth: Truth, shape: Shape, perfume: Int) {
  require truth.is_of(shape), found.enclose(truth, shape.cavity_grid.z, perfume), perfume > 0

  claim truth.falls_short_below(found.level.low, perfume)
  claim if found.capacity.low >= perfume { truth.holds_below(found.level.high, perfume) }

  capacity_settles_a_need(truth, found.capacity, perfume)
}

pub proof fn no_room_holds_nothing(truth: Truth, shape: Shape, capacity: Bounds) {
  require truth.is_of(shape), truth.has_capacity(capacity)

  claim truth.room.cells.size > 0 or capacity.low <= 0

  if truth.room.cells.size == 0 { prove truth.room.figure.touched.size == 0 }
}

pub proof fn wider_findings_hold(close: Findings, wider: Findings, truth: Truth, perfume: Int) {
  require close.hold_for(truth, perfume), close.is_within(wider)

  claim wider.hold_for(truth, perfume)
}

pub proof fn no_room_has_no_volume(truth: Truth, shape: Shape) {
  require truth.is_of(shape), truth.room.cells.size == 0

  claim truth.room.figure.touched.size == 0 and truth.room.figure.filled.size == 0
}
