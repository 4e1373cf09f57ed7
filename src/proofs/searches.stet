part of searches

proof fn capacity_is_true(tiled: Tiling, truth: Truth, top: Bounds, capacity: Bounds) {
  spec low = capacity.low * 1_000_000_000
  spec high = capacity.high * 1_000_000_000

  require tiling.are_true_of(tiled.tiles, truth.room.figure)
  require top.low <= truth.top_floor(), truth.top_ceiling() <= top.high
  require low <= tiling.least_below(tiled.tiles, top.low),
    high >= tiling.most_below(tiled.tiles, top.high)

  claim truth.has_capacity(capacity)

  tiling.bounds_are_true(tiled.tiles, truth.room.figure, top.low, low, high)
  tiling.bounds_are_true(tiled.tiles, truth.room.figure, top.high, low, high)
}

proof fn level_is_true(tiled: Tiling, truth: Truth, perfume: Int, level: Bounds) {
  spec cells = perfume * 1_000_000_000

  require tiling.are_true_of(tiled.tiles, truth.room.figure)

  claim if tiling.most_below(tiled.tiles, level.low) < cells {
    truth.falls_short_below(level.low, perfume)
  }

  claim if tiling.least_below(tiled.tiles, level.high) >= cells {
    truth.holds_below(level.high, perfume)
  }

  tiling.bounds_are_true(tiled.tiles, truth.room.figure, level.low, cells, cells - 1)
}
