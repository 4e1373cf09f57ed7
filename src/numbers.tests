import ./compiler

fn sliders(formulas: Str = "") -> Numbers {
  compiler.compile("""
    body = sphere(diameter: 9) cavity = body
    dimension wall = 3 from 1 to 5
    dimension épaule = 8 from -4 to 14
    dimension base = 6 from 1 to 12
    {formulas}
    """).numbers
}

fn range(name: Str, low: F64, high: F64) -> Range { Range { name, low, high } }

test "each dimension has its range, its setting or its initial value" {
  settings = [Setting { name: "base", value: 7.0 }]
  expect sliders().intervals(settings, [range("e\u{301}paule", -4.0, 14.0)])
    == [interval.only(3.0), Interval { low: -4.0, high: 14.0 }, interval.only(7.0)]
}

fn complaint(settings: [Setting], ranges: [Range]) -> Text {
  _ = sliders().intervals(settings, ranges) catch found {
    expect found.kind == :bad_setting
    return found.message
  }

  "accepted"
}

test "a bad range is refused, with its dimension's name" {
  expect complaint([], [range("wall", 3.2, 2.8)]) == "`wall` is from 3.2 to 2.8, which is reversed"
  expect complaint([], [range("wall", 0.5, 3.0)])
    == "`wall` is from 0.5 to 3, but must be from 1 to 5"
  expect complaint([], [range("largeur", 1.0, 2.0)]) == "there's no dimension named `largeur`"

  end = each(F64.nan(), F64.infinity(), -F64.infinity(), 5.01)
  expect complaint([], [range("wall", 3.0, end)]).starts_with("`wall`")
  expect complaint([], [range("wall", end, 3.0)]).starts_with("`wall`")
}

test "a dimension has at most one setting or range" {
  wall = range("wall", 2.0, 3.0)
  expect complaint([], [wall, wall]) == "`wall` is set twice"
  expect complaint([Setting { name: "wall", value: 2.5 }], [wall]) == "`wall` is set twice"
}
