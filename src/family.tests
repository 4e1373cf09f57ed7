import random
import vectors { vec3 }
import ./compiler
import ./drawn { any_formula, any_range, any_solid, sliders }
import ./joints
import ./numbers { Setting }
import ./points { any_triple, has }

fn expect_fields_to_hold(edit rng: random.Rng, all: Solid, one: Solid) {
  for _ in 0..30 {
    middle = any_triple(edit rng, -10.0, 15.0)
    half = any_triple(edit rng, -4.0, 3.0).map(power => power.exp2())
    field = joints.field(all, Extent { low: middle - half, high: middle + half }.region())
    for _ in 0..10 {
      at = any_triple(edit rng, -2.0, 2.0).map(share => share.clamp(-1.0, 1.0))
      estimate = field.center + field.slope.dot(at)
      expect if has(one, middle + half * at) {
        estimate <= field.slack
      } else {
        estimate >= -field.slack
      }
    }
  }
}

test "each bottle of a family is sound, and agrees with the family's grids and fields" (seed: u32) {
  var rng = random.new(seed)
  (body, cavity) = (any_solid(edit rng, rng.below(4)), any_solid(edit rng, rng.below(4)))
  source = compiler.compile("{sliders} body = {body} cavity = {cavity}")
  ranges = [any_range(edit rng), any_range(edit rng)]
  Family { shape: all, lowest_top, .. } = Family.of(source, ranges) catch _ { return }

  for _ in 0..6 {
    one = source.shape([
      Setting { name: "s", value: ranges[0].at(F64(rng.below(4)) / 3.0) },
      Setting { name: "t", value: ranges[1].at(F64(rng.below(4)) / 3.0) },
    ])

    expect all.body_grid.joined(one.body_grid) == all.body_grid
    expect all.cavity_grid.joined(one.cavity_grid) == all.cavity_grid
    expect lowest_top <= one.cavity_grid.z.high
    expect_fields_to_hold(edit rng, all.body, one.body)
    expect_fields_to_hold(edit rng, all.cavity, one.cavity)
  }
}

// Its foot and its top are flat for at least 10 mm around the z axis.
fn any_flat_part(edit rng: random.Rng, height: Str) -> Text {
  (width, rounding) = (any_formula(edit rng, 40.0, 4.0), ["0", "2", "2 + t"][rng.below(3)])
  match rng.below(4) {
    0 => "box(width: {width}, depth: 30, height: {height}, rounding: {rounding})"
    1 => "cylinder(diameter: {width}, height: {height}, rounding: {rounding})"
    2 => "cone(bottom: {width}, top: 30, height: {height})"
    else => "cylinder(diameter: 1, height: 1).stretch(x: {width}, y: 30, z: {height})"
  }
}

test "a face that two parts share is seen through wherever it moves, and a gap isn't" (seed: u32) {
  var rng = random.new(seed)
  (a, b) = (any_flat_part(edit rng, "tall"), any_flat_part(edit rng, "short"))
  gap = ["0", "0", "0", "0.000001", "0.000001 * (1 + t)", "s - t"][rng.below(6)]

  // The first part ends at z = 0, where the second is cut from it or joined to it.
  (first, sign, second) = [
    (a, "-", "{b}.move(z: {gap})"),
    ("{a}.move(z: -tall)", "-", "{b}.move(x: s, z: -short - ({gap}))"),
    ("{a}.move(z: -tall)", "+", "{b}.move(z: {gap})"),
    (a, "+", "{b}.turn(x: 180).move(z: -({gap}))"),
  ][rng.below(4)]

  lifted = if rng.below(2) == 0 {
    "({first} {sign} {second}).move(z: lift)"
  } else {
    "({first}.move(z: lift).move(z: 7) {sign} {second}.move(z: lift + 7)).move(z: -7)"
  }

  placed = ["move(x: t)", "turn(z: 9 * t)", "turn(x: 33, y: 7)", "stretch(x: 1 + t / 9, z: 1.5)"]
  source = compiler.compile("""
    {sliders}
    tall = {any_formula(edit rng, 30.0, 3.0)}
    short = {any_formula(edit rng, 20.0, 3.0)}
    lift = {any_formula(edit rng, 0.0, 1.0)}
    body = {lifted}.{placed[rng.below(4)]}
    cavity = body
    """)

  body = Family.of(source, List.filled(2, Interval { low: -1.0, high: 1.0 })).shape.body
  around = Extent { low: vec3(-2.0, -2.0, -2.0), high: vec3(2.0, 2.0, 2.0) }.region()
  field = joints.field(body, around)
  expect (field.low() > 0.0, field.high() < 0.0)
    == (gap == "0" and sign == "-", gap == "0" and sign == "+")
}

test "each bottle's own fill limit is within its family's" (seed: u32) {
  var rng = random.new(seed)
  limit = "{any_formula(edit rng, 50.0, 30.0)} - ({any_formula(edit rng, 20.0, 30.0)})"
  source =
    compiler.compile("{sliders} body = sphere(diameter: 9) cavity = body fill_limit = {limit}")
  ranges = [any_range(edit rng), any_range(edit rng)]
  all = Family.of(source, ranges).shape.fill_limit else panic("it has a limit")
  for at in 0..25 {
    one = source.shape([
      Setting { name: "s", value: ranges[0].at(F64(at % 5) / 4.0) },
      Setting { name: "t", value: ranges[1].at(F64(at / 5) / 4.0) },
    ])

    expect one.fill_limit?.widened(all) == all
  }
}

fn family_of(body: Str, low: F64) -> Family {
  source = compiler.compile("{sliders} ball = sphere(diameter: 9) cavity = ball body = {body}")
  Family.of(source, [Interval { low: -1.0, high: 1.0 }, Interval { low, high: 1.0 }])
}

test "a family is only made once each kind of mistake is ruled out" {
  body = each(
    "sphere(diameter: t * t)",
    "ball - sphere(diameter: t)",
    "ball unused = sphere(diameter: 1 / t)",
    "ball & ball.move(x: 9 - 5 * t)",
    "ball.move(x: 1000 - 10 * t)",
    "ball - ball.stretch(x: 1000000).stretch(x: 500000).stretch(x: 2 - t)",
  )

  expect family_of(body, -0.1) fails Doubt { .. }
  expect family_of(body, 0.5) succeeds
}

test "a solid that isn't used doesn't have its sizes checked" {
  expect family_of("ball unused = sphere(diameter: t)", -1.0) succeeds
}

test "the main dimension is the one that moves a surface furthest" {
  expect family_of("ball.move(x: s).stretch(y: 1.5 + t / 2)", -1.0).main_dimension == 1
  expect family_of("ball.move(x: s).stretch(x: 9) + ball.move(x: 5 * t)", -1.0).main_dimension == 0
  expect family_of("ball", -1.0).main_dimension is none
}

test "a fill limit only chooses the main dimension if it isn't linear" {
  expect family_of("ball.move(x: s) fill_limit = 9 * t", -1.0).main_dimension == 0
  expect family_of("ball.move(x: s) fill_limit = 9 * t * t", -1.0).main_dimension == 1
}

test "a turn about several axes takes them in order" {
  grid = family_of("ball.move(z: 20).turn(x: 90 + t, z: 90)", 0.5).shape.body_grid
  expect grid.x.low > 19_000
}

test "one study bounds all the cups of a family closely" {
  source = compiler.compile("""
    {sliders}
    body = cylinder(diameter: 40, height: 70 + s)
    cavity = cylinder(diameter: 34, height: 90).move(z: 6 + t)
    """)

  all = Family.of(source, List.filled(2, Interval { low: -1.0, high: 1.0 })).shape
  Findings { capacity, brim, .. } = Study.after(all, 50_000, 16).findings

  // They hold from 56,291.06 to 59,922.74 microliters.
  expect 56_000 < capacity.low <= 56_291 and 59_923 <= capacity.high < 60_200
  expect 68_995 < brim.low <= 69_000 and 71_000 <= brim.high < 71_005
}

test "only a whole part that always rises above the body has mouths" {
  (cavity, count) = each(
    ("bore", 3),
    ("bore + bore.move(x: 12, z: -1.5)", 3),
    ("bore.move(z: t)", 0),
    ("bore.turn(x: 30 + t)", 0),
    ("bore - plug", 0),
    ("bore & plug", 0),
    ("torus(diameter: 9, thickness: 9).move(z: 70 + s)", 0),
  )

  source = compiler.compile("""
    {sliders}
    plug = cylinder(diameter: 20, height: 1).move(z: 60)
    bore = cylinder(diameter: 8, height: 41).move(z: 30 + 5 * s)
    body = plug + cylinder(diameter: 40, height: 70 + 5 * s)
    cavity = {cavity}
    """)

  ranges = List.filled(2, Interval { low: -1.0, high: 1.0 })
  expect Family.of(source, ranges).shape.family?.mouths.size == count
}
