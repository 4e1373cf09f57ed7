// Descriptions at the ends of what's allowed, where the floating-point geometry is most strained.

import random
import ../bottle { Contents, Design }
import ../src/numbers { Range }

fn one_of(edit rng: random.Rng, choices: [Str]) -> Text { choices[rng.below(choices.size)] }

fn any_size(edit rng: random.Rng) -> Text {
  one_of(edit rng, ["0.001", "0.00100005", "0.002", "1", "1.0000001", "10", "999", "1000000"])
}

fn any_factor(edit rng: random.Rng) -> Text {
  one_of(edit rng, ["0.000001", "0.001", "1", "1", "3", "1000", "1000000"])
}

fn any_amount(edit rng: random.Rng) -> Text {
  one_of(edit rng, ["0", "0", "0.00000004", "-0.0000002", "0.001", "-0.5", "90", "-1000000"])
}

fn any_solid(edit rng: random.Rng, depth: Int) -> Text {
  (a, b, c) = (any_size(edit rng), any_size(edit rng), any_size(edit rng))
  if depth == 0 {
    return match rng.below(6) {
      0 => "sphere(diameter: {a})"
      1 => "box(width: {a}, depth: {b}, height: {c})"
      2 => "cylinder(diameter: {a}, height: {b}, rounding: 0.0005)"
      3 => "cone(bottom: {a}, top: 0, height: {b})"
      4 => "cone(bottom: 0, top: 0, height: {a})"
      else => "torus(diameter: {a}, thickness: {one_of(edit rng, [a, "0.001"])})"
    }
  }

  inner = any_solid(edit rng, depth - 1)
  sign = one_of(edit rng, ["+", "-", "&"])
  match rng.below(5) {
    0 => "{inner}.move(x: {any_amount(edit rng)}, z: {any_amount(edit rng)})"
    1 => "{inner}.stretch(y: {any_factor(edit rng)}, z: {any_factor(edit rng)})"
    2 => "{inner}.turn(x: {any_amount(edit rng)}, y: {any_amount(edit rng)})"
    3 => "({inner} {sign} {inner}.move(z: {any_amount(edit rng)}))"
    else => "({inner} {sign} {any_solid(edit rng, depth - 1)})"
  }
}

fn any_description(edit rng: random.Rng) -> Text {
  side = one_of(edit rng, ["0.004", "10", "1990"])
  """
    world = box(width: {side}, depth: {side}, height: {side}).move(z: -{side} / 2)
    shared = {any_solid(edit rng, rng.below(4))}
    body = (shared {one_of(edit rng, ["+", "-"])} {any_solid(edit rng, rng.below(4))}) & world
    cavity = (shared {one_of(edit rng, ["+", "-", "&"])} {any_solid(edit rng, rng.below(3))}) & world
    """
}

fn expect_no_stop(seed: u32) {
  var rng = random.new(seed)
  design = Design.compile(any_description(edit rng))
  report = design.measure([], Contents { perfume_ul: 1, air_ul: 0 }, 1024) catch problem {
    expect problem.kind == :bad_shape
    return
  }

  expect 0 <= report.capacity_ul.low and 0 <= report.glass_ul.low
}

test "an extreme bottle is measured or refused, and never stops the call" (seed: u32) {
  expect_no_stop(seed)
}

test "an extreme range is measured or refused, and never stops the call" (seed: u32) {
  var rng = random.new(seed)
  var text = any_description(edit rng)
  for label in ["diameter", "height", "top", "x", "y", "z"] {
    text = text.replace("{label}: ", "{label}: {one_of(edit rng, ["", "", "t * ", "t - 1 + "])}")
  }

  design = Design.compile("dimension t = 1 from 0 to 1000000\n{text}")
  (low, high) =
    [(1.0, 1.0 + 1e-15), (1.0, 1.0000001), (1.0, 1.3), (0.5, 1.0), (0.0, 1e6)][rng.below(5)]
  contents = Contents { perfume_ul: 1, air_ul: 0 }
  report = design.measure_ranges(
    [],
    [Range { name: "t", low, high }],
    contents,
    4096,
  ) catch problem {
    expect problem.kind == :bad_shape
    return
  }

  expect 0 <= report.capacity_ul.low and 0 <= report.glass_ul.low
}

test "an extreme fill limit is measured or refused, and never stops the call" (seed: u32) {
  var rng = random.new(seed)
  terms = ["t", "t", "-t", "huge", "tiny", "0", "0.001", "1000"]
  var limit = "t"
  for _ in 0..rng.below(5) {
    limit = "({limit} {one_of(edit rng, ["+", "-", "*", "/"])} {one_of(edit rng, terms)})"
  }

  design = Design.compile("""
    dimension t = 1 from -1000000 to 1000000
    huge = 1{"0".repeat(307)}
    tiny = 1 / huge / 1000000
    spare = sphere(diameter: tiny)
    body = box(width: 20, depth: 20, height: 10)
    cavity = box(width: 10, depth: 10, height: 10).move(z: 0.5)
    fill_limit = {limit}
    """)

  (low, high) =
    [(1.0, 1.0), (1.0, 1.0 + 1e-15), (0.0, 1e-300), (0.5, 9.0), (-1e6, 1e6)][rng.below(5)]
  ranges = [Range { name: "t", low, high }]
  contents = Contents { perfume_ul: 1, air_ul: 0 }
  report = design.measure_ranges([], ranges, contents, 4096) catch problem {
    expect problem.kind == :bad_shape
    return
  }

  expect 0 <= report.capacity_ul.low <= 950
}
