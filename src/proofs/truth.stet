part of truth

pub proof fn capacity_is_below_each_top(truth: Truth, capacity: Bounds) {
  require truth.has_capacity(capacity)

  claim truth.holds_below(truth.opening.z, capacity.low)
  claim if truth.fill_limit is some(limit) { truth.holds_below(limit.low, capacity.low) }
}

pub proof fn capacity_settles_a_need(truth: Truth, capacity: Bounds, needed: Int) {
  require truth.room.figure.fineness >= 1, truth.has_capacity(capacity)

  claim if capacity.low >= needed { truth.holds_below(truth.top_floor(), needed) }
  claim if capacity.high < needed { truth.falls_short_below(truth.top_ceiling(), needed) }
}

pub proof fn no_room_holds_nothing(truth: Truth, shape: Shape, capacity: Bounds) {
  require truth.is_of(shape), truth.has_capacity(capacity)

  claim truth.room.cells.size > 0 or capacity.low <= 0

  if truth.room.cells.size == 0 { prove truth.room.figure.touched.size == 0 }
}

pub proof fn no_room_has_no_volume(truth: Truth, shape: Shape) {
  require truth.is_of(shape), truth.room.cells.size == 0

  claim truth.room.figure.touched.size == 0 and truth.room.figure.filled.size == 0
}
