test "an interval's own ends are reached exactly" {
  wall = Interval { low: 2.8, high: 3.2 }
  expect wall.at(0.0) == 2.8 and wall.at(1.0) == 3.2
}

test "a single value is never rounded to another" {
  value = each(0.1, 5.0001, 5e-324, F64.max_value())
  expect only(value).at(F64(each(0..=8)) / 8.0) == value
}

test "the widest interval has a middle and a radius" {
  widest = Interval { low: -F64.max_value(), high: F64.max_value() }
  expect widest.halves().0.high == 0.0 and widest.radius() == F64.max_value()
}
