import ./compiler

fn sliders(formulas: Str = "") -> Numbers {
  compiler.compile("""
    body = sphere(diameter: 9) cavity = body
    dimension wall = 3 from 1 to 5
    dimension épaule = 8 from -4 to 14
    dimension base = 6 from 1 to 12
    {formulas}
    """).numbers
}

fn range(name: Str, low: F64, high: F64) -> Range { Range { name, low, high } }

test "each dimension has its range, its setting or its initial value" {
  settings = [Setting { name: "base", value: 7.0 }]
  expect sliders().intervals(settings, [range("e\u{301}paule", -4.0, 14.0)])
    == [interval.only(3.0), Interval { low: -4.0, high: 14.0 }, interval.only(7.0)]
}

fn complaint(settings: [Setting], ranges: [Range]) -> Text {
  _ = sliders().intervals(settings, ranges) catch found {
    expect found.kind == :bad_setting
    return found.message
  }

  "accepted"
}

test "a bad range is refused, with its dimension's name" {
  expect complaint([], [range("wall", 3.2, 2.8)]) == "`wall` is from 3.2 to 2.8, which is reversed"
  expect complaint([], [range("wall", 0.5, 3.0)])
    == "`wall` is from 0.5 to 3, but must be from 1 to 5"
  expect complaint([], [range("largeur", 1.0, 2.0)]) == "there's no dimension named `largeur`"

  end = each(F64.nan(), F64.infinity(), -F64.infinity(), 5.01)
  expect complaint([], [range("wall", 3.0, end)]).starts_with("`wall`")
  expect complaint([], [range("wall", end, 3.0)]).starts_with("`wall`")
}

test "a dimension has at most one setting or range" {
  wall = range("wall", 2.0, 3.0)
  expect complaint([], [wall, wall]) == "`wall` is set twice"
  expect complaint([Setting { name: "wall", value: 2.5 }], [wall]) == "`wall` is set twice"
}

fn last_bounds(formulas: Str, ranges: [Range]) -> Interval {
  numbers = sliders(formulas)
  (numbers.evaluate_over(numbers.intervals([], ranges)).last() else panic("it has some")).values
}

test "each formula's bounds have its value at any setting within the ranges" (places: [u8; 2]) {
  numbers = sliders(
    "a = wall * épaule b = a / (base - wall) - a * a + 0.1 * 3 fill_limit = b / wall - b + a"
  )
  ranges = numbers.intervals([], [range("wall", 2.9, 3.3), range("épaule", -0.3, 0.4)])
  values = numbers.evaluate([
    Setting { name: "wall", value: ranges[0].at(F64(places[0]) / 255.0) },
    Setting { name: "épaule", value: ranges[1].at(F64(places[1]) / 255.0) },
  ])

  for slot, bounds in numbers.evaluate_over(ranges) { expect bounds.values.has(values[slot]) }
}

test "a formula that no range reaches has just the value that doubles give" {
  expect last_bounds("fill_limit = base * 0.1 / 7", [range("wall", 2.0, 3.0)])
    == interval.only(F64(6.0) * 0.1 / 7.0)
}

test "a named product cancels" {
  ranges = [range("wall", 2.0, 3.0), range("base", 2.0, 3.0)]
  expect last_bounds("a = wall * base fill_limit = 70 - a + a", ranges).radius() < 1e-11
}

test "a divisor that may be zero is in doubt, and its dimension is blamed" {
  ranges = [range("wall", 1.0, 5.0), range("épaule", -0.1, 0.2)]
  expect last_bounds("fill_limit = wall / épaule", ranges) fails Doubt { dimension: some(1) }
}
