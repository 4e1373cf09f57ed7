type Eighths = Int where 0 <= it <= 8

// A range, and a value within it. Sevenths make every operation round.
data Sample { low: i8, length: u8, place: Eighths }

fn Sample.range(self) -> Interval {
  Interval { low: F64(@low) / 7.0, high: (F64(@low) + F64(@length)) / 7.0 }
}

fn Sample.value(self) -> F64 { @range().at(F64(@place) / 8.0) }

fn Amount.encloses(self, value: F64, samples: [Sample]) -> Bool {
  offset = @terms.sum(term => term.weight * (F64(samples[term.cause].place) / 4.0 - 1.0))
  @values.has(value) and (value - @center - offset).abs() <= @slack
}

test "each operation encloses what doubles give" (samples: [Sample; 2]) {
  (a, b) = (of_dimension(0, samples[0].range()), of_dimension(1, samples[1].range()))
  (x, y) = (samples[0].value(), samples[1].value())
  expect a.plus(b).encloses(x + y, samples)
  expect a.minus(b).half().encloses((x - y) / 2.0, samples)
  expect larger(a, b).encloses(max(x, y), samples)
  expect a.times(b).encloses(x * y, samples)
  expect b.times(a).minus(b).times(a.times(a)).encloses((y * x - y) * (x * x), samples)

  divisor = b.times(b).plus(a)
  expect a.over(divisor).is_finite() == not divisor.values.has(0.0)
  if a.over(divisor).is_finite() { expect a.over(divisor).encloses(x / (y * y + x), samples) }

  (cosine, sine) = a.times(b).cosine_and_sine()
  expect cosine.encloses((x * y).to_radians().cos(), samples)
  expect sine.encloses((x * y).to_radians().sin(), samples)
}

test "a dimension that's added and taken away leaves only rounding" {
  base = of_dimension(0, Interval { low: 1.0, high: 12.0 })
  expect fixed(70.0).minus(base).plus(base).values.radius() < 1e-11
}

test "the square of a range that starts at zero isn't negative" {
  t = of_dimension(0, Interval { low: 0.0, high: 2.0 })
  expect t.times(t).values.low == 0.0
}
