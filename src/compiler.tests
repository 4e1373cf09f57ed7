import random
import vectors { vec3 }
import ./numbers { Setting }
import ./samples { ball }
import ./solid { Solid }

const any_bottle = "body = sphere(diameter: 9) cavity = body"

fn value_of(formula: Str, settings: [Setting] = []) -> F64? {
  source = "{any_bottle}\ndimension wall = 3 from -1 to 5\nanswer = {formula}\nspare = sphere(diameter: answer)"
  compile(source).numbers.evaluate(settings).last()
}

fn complaint(source: Str) -> Text {
  _ = compile(source).shape([]) catch found { return "{found}" }
  "accepted"
}

test "arithmetic has its usual precedence" {
  expect value_of("1 + 2 * wall") == 7.0
  expect value_of("(1 + 2) * -wall") == -9.0
  expect value_of("10 - 4 - wall") == 3.0
  expect value_of("12 / 2 / wall") == 2.0
}

test "a dimension can be set to anything in its range" {
  value = each(-1.0, 0.25, 5.0)
  expect value_of("wall * 2", [Setting { name: "wall", value }]) == value * 2.0
}

test "a bad setting is refused" {
  good = Setting { name: "wall", value: 2.0 }
  value = each(-1.01, 5.01, F64.nan(), F64.infinity())
  expect value_of("1", [Setting { ..good, value }]) fails Problem { kind: :bad_setting, .. }
  expect value_of("1", [Setting { ..good, name: "answer" }]) fails Problem {
    kind: :bad_setting,
    ..,
  }

  expect value_of("1", [good, good]) fails Problem { kind: :bad_setting, .. }
}

test "a mistake in a number says where it is" {
  expect complaint("a = 1\nb = a + c") == "line 2, column 9: `c` isn't defined above"
  expect complaint("a = a") == "line 1, column 5: `a` isn't defined above"
  expect complaint("a = 1\na = 2") == "line 2, column 1: `a` is already defined"
  expect complaint("a = 1,5") == "line 1, column 6: expected a name"
  expect complaint("a = (1") == "line 1, column 7: expected `)`"
  expect complaint("é = 1 / (2 - 2) fill_limit = é {any_bottle}")
    == "line 1, column 7: this divides by zero"
  expect complaint("dimension a = 1") == "line 1, column 16: expected `from`"
  expect complaint("dimension a = 1 from 2 to 3")
    == "line 1, column 11: `a` starts outside its range"
}

// Some of these are also the words for a form or a label, which aren't uses of them.
const names: List<Text> = ["a", "é", "fill_limit", "Fill_limit", "sphere", "diameter", "z"]

test "the first number that no later line uses is a mistake, and nothing else is" (seed: u32) {
  var rng = random.new(seed), unnamed = copy names
  rng.shuffle(edit unnamed)

  var source: Text = any_bottle
  var defined = List<Text>()
  var used = Set<Text>()
  var complaints = List<(Text, Text)>()
  for at, name in unnamed[..rng.below(names.size + 1)] {
    terms = defined.filter(_ => rng.below(3) == 0)
    (formula, indent) = (if terms.is_empty() { "1" } else { terms.join(" * ") }, rng.below(3))
    source.add("\n" + " ".repeat(indent))
    match rng.below(4) {
      0 => {
        source.add("dimension {name} = 1 from 0 to 2 # {formula}")
        defined.push(name)
      }
      1 => {
        source.add("spare{at} = sphere(diameter: 1).move(z: {formula})")
        used.extend(terms)
      }
      else => {
        source.add("{name} = {formula}")
        used.extend(terms)
        defined.push(name)
        complaints.push((name, "line {at + 2}, column {indent + 1}: `{name}` is never used"))
      }
    }
  }

  first = complaints.first_where(((name, _)) => name != "fill_limit" and not used.has(name))
  expect complaint(source) == (first?.1 else "accepted")
}

test "any other mistake in the text is reported before a number that's never used" {
  (rest, message) = each(
    ("", "there's no solid named `body`"),
    ("body = sphere(diameter: 1) cavity = 2", "there's no solid named `cavity`"),
    ("{any_bottle}\nb = c", "line 3, column 5: `c` isn't defined above"),
  )

  expect complaint("a = 1\n{rest}") == message
}

test "endless nesting is refused" {
  expect complaint("a = " + each("(", "-").repeat(10_000)).ends_with("nested more than 100 deep")
}

const three_balls = "a = sphere(diameter: 2) b = sphere(diameter: 4) cavity = sphere(diameter: 6,)"

fn body_of(formula: Str) -> Solid { compile("{three_balls} body = {formula}").shape([]).body }
fn body_complaint(formula: Str) -> Text { complaint("{three_balls} body =\n{formula}") }

test "solids combine from the left, after motions and intersections" {
  (a, b, c) = (ball(1.0), ball(2.0), ball(3.0))
  expect body_of("a - b + cavity") == :combined(:union, :combined(:difference, a, b), c)
  expect body_of("a - b & cavity") == :combined(:difference, a, :combined(:intersection, b, c))
  expect body_of("a + b.move(z: 1 + 2, x: -1)")
    == :combined(:union, a, :placed(b, :move(vec3(-1.0, 0.0, 3.0))))
}

test "a mistake in a solid says where it is" {
  (formula, column, message) = each(
    ("a * b", 3, "`*` is only for numbers"),
    ("1 & 2", 3, "`&` is only for solids"),
    ("a + 1", 3, "`+` can't mix a number and a solid"),
    ("cube(side: 1)", 1, "expected one of: sphere, box, cylinder, cone, torus"),
    ("a.spin(z: 1)", 3, "expected one of: move, stretch, turn"),
    ("(1).move(z: 1)", 5, "`move` is only for solids"),
    ("a.move(z: 1,5)", 13, "expected one of: x, y, z"),
    ("a.move(z: 1 x: 2)", 13, "expected `,` or `)`"),
    ("a.move(z: 1, z: 2)", 14, "`z` is given twice"),
    ("a.move(z: b)", 8, "`z` must be a number"),
    ("cylinder(diameter: 3)", 1, "`height` is missing"),
    ("sphere(diameter: 2 - 3)", 8, "`diameter` is -1, but must be from 0.001 to 1000000"),
  )

  expect body_complaint(formula) == "line 2, column {column}: {message}"
}

test "a size may work out to either end of its range, and no further" (a: u8, b: u8) {
  (form, limit, beyond) = each(
    ("sphere(diameter: ?)", "0.001", "-"),
    ("box(width: 3, depth: 4, height: 5, rounding: ?)", "0", "-"),
    ("cylinder(diameter: 3, height: 5, rounding: ?)", "1.5", "+"),
    ("cone(bottom: 3, top: ?, height: 5)", "0", "-"),
    ("torus(diameter: 3, thickness: ?)", "3", "+"),
    ("a.stretch(x: ?)", "0.000001", "-"),
    ("a.turn(x: ?)", "1000000", "+"),
  )

  size = "{limit} + {a} / 10 + {b} / 10 - {Int(a) + b} / 10"
  expect body_complaint(form.replace("?", size)) == "accepted"
  expect body_complaint(form.replace("?", "{size} {beyond} 0.000000002")).contains("but must be")
}

test "a bottle needs a body and a cavity that can be measured" {
  expect complaint("") == "there's no solid named `body`"
  expect complaint("body = sphere(diameter: 1) cavity = 2") == "there's no solid named `cavity`"
  expect body_complaint("a & a.move(x: 5)") == "`body` is empty"
  expect body_complaint("a.move(z: 999)") == "`body` must stay within 1000 mm of the origin"
  expect body_complaint("a" + ".stretch(x: 0.001)".repeat(200))
    == "`body` is stretched too far to be measured"
}

test "a solid that would exhaust the memory or the stack is refused" {
  doublings = List.filled_by(60, n => "s{n + 1} = s{n} + s{n}").join("\n")
  expect complaint("s0 = sphere(diameter: 1)\n{doublings}").ends_with("more than 10000 parts")
  expect body_complaint("a" + " + a".repeat(249)) == "accepted"
  expect body_complaint("a" + " + a".repeat(250)).contains("chains more than 250 solids")
}

test "nested stretches may multiply to a trillion, and no more" {
  there_and_back = "a.stretch(x: 1000000).stretch(x: 0.000002)"
  expect body_complaint("{there_and_back}.stretch(y: 1.9)") == "accepted"
  expect body_complaint("{there_and_back}.stretch(y: 2.1)")
    == "`body` is stretched too far to be measured"
}
