import ./numbers { Setting }

fn value_of(formula: Str, settings: [Setting] = []) -> F64? {
  compile("dimension wall = 3 from -1 to 5\nanswer = {formula}").evaluate(settings).last()
}

fn complaint(source: Str) -> Text {
  _ = compile(source).evaluate([]) catch found { return "{found}" }
  "accepted"
}

test "arithmetic has its usual precedence" {
  expect value_of("1 + 2 * wall") == 7.0
  expect value_of("(1 + 2) * -wall") == -9.0
  expect value_of("10 - 4 - wall") == 3.0
  expect value_of("12 / 2 / wall") == 2.0
}

test "a dimension can be set to anything in its range" {
  value = each(-1.0, 0.25, 5.0)
  expect value_of("wall * 2", [Setting { name: "wall", value }]) == value * 2.0
}

test "a bad setting is refused" {
  good = Setting { name: "wall", value: 2.0 }
  value = each(-1.01, 5.01, F64.nan(), F64.infinity())
  expect value_of("1", [Setting { ..good, value }]) fails Problem { kind: :bad_setting, .. }
  expect value_of("1", [Setting { ..good, name: "answer" }]) fails Problem {
    kind: :bad_setting,
    ..,
  }

  expect value_of("1", [good, good]) fails Problem { kind: :bad_setting, .. }
}

test "a mistake in a number says where it is" {
  expect complaint("a = 1\nb = a + c") == "line 2, column 9: `c` isn't defined above"
  expect complaint("a = a") == "line 1, column 5: `a` isn't defined above"
  expect complaint("a = 1\na = 2") == "line 2, column 1: `a` is already defined"
  expect complaint("a = 1,5") == "line 1, column 6: expected a name"
  expect complaint("a = (1") == "line 1, column 7: expected `)`"
  expect complaint("é = 1 / (2 - 2)") == "line 1, column 7: this divides by zero"
  expect complaint("dimension a = 1") == "line 1, column 16: expected `from`"
  expect complaint("dimension a = 1 from 2 to 3")
    == "line 1, column 11: `a` starts outside its range"
}

test "endless nesting is refused" {
  expect complaint("a = " + each("(", "-").repeat(10_000)).ends_with("nested more than 100 deep")
}
