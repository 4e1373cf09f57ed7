import vectors { vec3 }

type Tenths = Int where -10 <= it <= 10

// A quantity, and where in its slack its true value lies. Sevenths make every operation round.
data Sample { center: i16, slope: [i8; 3], slack: u8, error: Tenths }

fn Sample.bounds(self) -> Linear {
  slope = vec3(F64(@slope[0]), F64(@slope[1]), F64(@slope[2])) / 7.0
  sloping(F64(@center) / 7.0, slope).with_excess(F64(@slack) / 7.0, constant(0.0))
}

fn Sample.value_at(self, at: Triple) -> F64 {
  rise = F64(@slope[0]) * at.x + F64(@slope[1]) * at.y + F64(@slope[2]) * at.z
  (F64(@center) + rise + F64(@slack) * F64(@error + 10) / 20.0) / 7.0
}

fn Linear.encloses(self, value: F64, at: Triple) -> Bool {
  (value - @center - @slope.dot(at)).abs() <= @slack and @low() <= value <= @high()
}

test "each operation encloses its true result" (first: Sample, second: Sample, place: [Tenths; 3]) {
  at = vec3(F64(place[0]), F64(place[1]), F64(place[2])) / 10.0
  (a, b) = (first.bounds(), second.bounds())
  (x, y) = (first.value_at(at), second.value_at(at))
  expect a.negated().encloses(-x, at)
  expect a.plus(y).encloses(x + y, at)
  expect a.times(y).encloses(x * y, at)
  expect a.minus(b).encloses(x - y, at)
  expect mix(a, 0.6, b, -0.8).encloses(0.6 * x - 0.8 * y, at)
  expect a.abs().encloses(x.abs(), at)
  expect larger(a, b).encloses(max(x, y), at)
  expect length(a, b).encloses(x.hypot(y), at)
  expect past_corner(a, b).encloses(if x > 0.0 and y > 0.0 { x.hypot(y) } else { max(x, y) }, at)
}

test "an amount that rounding loses stays within the bounds" {
  rest = constant(1e17).plus(1.0).plus(-1e17)
  expect rest.center == 0.0 and rest.high() >= 1.0
}

fn slack_of_radius(half_side: F64) -> F64 {
  length(sloping(30.0, vec3(half_side, 0.0, 0.0)), sloping(40.0, vec3(0.0, half_side, 0.0))).slack
}

test "halving a block quarters the slack of a curve" {
  expect slack_of_radius(0.5) <= slack_of_radius(1.0) / 4.0
}
