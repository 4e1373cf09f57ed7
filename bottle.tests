import math { pi }
import random
import ./src/true_values { has }
import ./tests/helpers { fifty_ml, flacon, measure_one }

fn set(name: Str, value: F64) -> Setting { Setting { name, value } }

test "a design lists its dimensions" {
  design = Design.compile(flacon)
  expect design.dimensions().size == 6
  expect design.dimensions()[0] == Dimension { name: "width", initial: 56.0, min: 30.0, max: 80.0 }
}

test "the verdict follows the dimensions and the budget" {
  expect measure_one(flacon, budget: 16_384).verdict == :large_enough
  expect measure_one(flacon, budget: 1).verdict == :undecided
  narrow = measure_one(flacon, budget: 4096, settings: [set("width", 40.0)])
  expect narrow.verdict == :too_small and narrow.fill_height_um is none
}

test "a budget is rounded down to a power of two" {
  report = measure_one(flacon, budget: 32_767)
  expect report == measure_one(flacon, budget: 16_384) and report.verdict == :large_enough
  expect report.capacity_ul == Bounds { low: 55_160, high: 56_007 }
}

test "the flacon's capacity is bounded to 30 microliters at a budget of 262,144" {
  capacity = measure_one(flacon, budget: 262_144).capacity_ul
  expect capacity.high - capacity.low <= 30
}

test "a dimple that breaks through the base leaves no capacity" {
  leaking = measure_one(flacon, budget: 4096, settings: [set("base", 2.0)])
  expect leaking.verdict == :too_small and has(leaking.brim_um, 2000.0)
  expect leaking.capacity_ul.low == 0 and leaking.capacity_ul.high < 10
}

test "an oval bottle whose base is slid down to nothing is too small" {
  design = Design.compile("""
    dimension base = 5 from 0 to 10
    body = cylinder(diameter: 40, height: 70).stretch(x: 1.5)
    cavity = cylinder(diameter: 34, height: 80).move(z: base)
    """)

  expect design.measure([set("base", 0.0)], fifty_ml, 16_384).verdict == :too_small
}

const tank = """
  body = box(width: 60, depth: 50, height: 30)
  cavity = box(width: 50, depth: 40, height: 25).move(z: 5)
  """

test "the air space has to fit too" {
  (air_ul, expected) = each(
    (9990, Verdict.large_enough),
    (10_000, :undecided),
    (10_010, :too_small),
    (Int.max_value(), Verdict.too_small),
  )
  measured = Design.compile(tank).measure([], Contents { perfume_ul: 40_000, air_ul }, 131_072)
  expect measured.verdict == expected
  expect measured.fill_height_um is some(height) and has(height, 25_000.0)
}

test "a bottle that holds exactly what's needed is undecided" {
  report = measure_one(tank, 47_000, budget: each(1024, 4096, 16_384, 65_536, 262_144))
  expect report.verdict == :undecided and has(report.capacity_ul, 50_000.0)
}

test "a line after a comment counts, even if a carriage return alone ends the comment" {
  halved = tank + "  # Half is solid.\r  - box(width: 25, depth: 40, height: 30).move(x: 12.5)"
  contents = Contents { perfume_ul: 40_000, air_ul: 0 }
  expect Design.compile(halved).measure([], contents, 4096).verdict == :too_small
}

test "a slider can take a rounding all the way down to nothing" {
  design = Design.compile("""
    dimension wall = 2 from 1 to 2.1
    body = box(width: 60, depth: 50, height: 30, rounding: 2.4)
    cavity = box(width: 50, depth: 44, height: 30, rounding: 2.4 - wall - 0.3).move(z: 5)
    """)

  expect design.measure([set("wall", 2.1)], fifty_ml, 16_384).verdict == :large_enough
}

test "a bad request is refused" {
  (perfume_ul, air_ul, budget) = each((0, 0, 1), (1, -1, 1), (1, 0, 0), (1, 0, max_budget + 1))
  expect Design.compile(tank).measure([], Contents { perfume_ul, air_ul }, budget) fails Problem {
    kind: :bad_request,
    ..,
  }
}

test "a twisted bottle, whose every layer is the last one turned, is measured" {
  var text = "layer0 = box(width: 44, depth: 44, height: 2.5)", body = "layer0"
  for at in 1..30 {
    text.add("\nlayer{at} = layer{at - 1}.turn(z: 12).move(z: 2.5)")
    body.add(" + layer{at}")
  }

  text.add("\nbody = {body}\ncavity = cylinder(diameter: 34, height: 80).move(z: 5)")
  measured = Design.compile(text).measure([], fifty_ml, 4096)
  expect has(measured.capacity_ul, pi * 17.0 * 17.0 * 70.0)
  expect has(measured.glass_ul, 44.0 * 44.0 * 75.0 - pi * 17.0 * 17.0 * 70.0)
}

test "solids that are stacked on flat faces are sealed, in whichever order they're joined" {
  design = Design.compile("""
    lower = cylinder(diameter: 40, height: 30)
    upper = cylinder(diameter: 40, height: 40).move(z: 30)
    neck = cylinder(diameter: 15, height: 60).move(z: 20)
    body = {each("lower + upper + neck", "lower + neck + upper")}
    cavity = cylinder(diameter: 34, height: 70).move(z: 6)
    """)

  expect design.measure([], fifty_ml, 16_384).verdict == :large_enough
}

// Its solids are stacked exactly, and all of its measures have formulas.
const carafe = """
  dimension radius = 20 from 5 to 50
  dimension tall = 40 from 5 to 50
  dimension wall = 2 from 0.5 to 5
  body = cylinder(diameter: 2 * (radius + wall), height: wall + tall)
    + cone(bottom: 2 * (radius + wall), top: radius + 2 * wall, height: 12).move(z: wall + tall)
  cavity = (cylinder(diameter: 2 * radius, height: tall)
    + cone(bottom: 2 * radius, top: radius, height: 12).move(z: tall)).move(z: wall)
  """

fn frustum(bottom: F64, top: F64) -> F64 { 4.0 * pi * (bottom * bottom + bottom * top + top * top) }

// Returns true if there was a fill height to check. The perfume is a `share` of the capacity.
fn check_carafe(sizes: [u8; 3], share: F64, budget: Int) -> Bool {
  (radius, tall, wall) =
    (5.0 + F64(sizes[0]) / 7.0, 5.0 + F64(sizes[1]) / 7.0, 0.5 + F64(sizes[2]) / 70.0)
  (area, outer) = (pi * radius * radius, radius + wall)
  capacity = area * tall + frustum(radius, radius / 2.0)
  body = pi * outer * outer * (wall + tall) + frustum(outer, radius / 2.0 + wall)
  perfume = (capacity * share).floor() + 1.0

  contents = Contents { perfume_ul: perfume.to_int() else panic("it's finite"), air_ul: 0 }
  settings = [set("radius", radius), set("tall", tall), set("wall", wall)]
  measured = Design.compile(carafe).measure(settings, contents, budget)
  expect has(measured.capacity_ul, capacity) and has(measured.glass_ul, body - capacity)
  expect has(measured.brim_um, (wall + tall + 12.0) * 1000.0)

  // The shoulder is the lower half of a cone 24 mm tall.
  in_shoulder = perfume - area * tall
  depth = if in_shoulder <= 0.0 {
    perfume / area
  } else {
    tall + 24.0 * (1.0 - (1.0 - in_shoulder / (8.0 * area)).cbrt())
  }

  height = measured.fill_height_um else return false
  expect has(height, (wall + depth) * 1000.0)
  true
}

test "a carafe's true measures are within the bounds" (sizes: [u8; 3], share: u8, work: u16) {
  set_time_limit(120s)
  _ = check_carafe(sizes, F64(share) / 220.0, 1 + work % 3000)

  // Those budgets seldom give a fill height, so every run goes on to one, for a perfume that fits.
  expect [4096, 16_384, 262_144].any(budget => check_carafe(sizes, F64(share) / 270.0, budget))
}

// With so few sizes, faces often coincide, touch or cancel, which is where bounds are hardest.
fn any_solid(edit rng: random.Rng, depth: Int) -> Text {
  (a, b, c) = (rng.below(3) * 5, rng.below(3) * 5, rng.below(3) * 5)
  if depth == 0 {
    return match rng.below(5) {
      0 => "sphere(diameter: {a + 10})"
      1 => "box(width: {a + 10}, depth: 10, height: {b + 10}, rounding: {c % 10})"
      2 => "cylinder(diameter: {a + 10}, height: {b + 10}, rounding: {c % 10})"
      3 => "cone(bottom: {2 * a}, top: {2 * b}, height: {c + 5})"
      else => "torus(diameter: {a + 15}, thickness: {b + 5})"
    }
  }

  inner = any_solid(edit rng, depth - 1)
  match rng.below(7) {
    0 => "{inner}.move(x: {a % 10}, z: {b})"
    1 => "{inner}.stretch(x: {a + 5} / 10, z: {b + 5} / 10)"
    2 => "{inner}.turn(x: {a * 18}, z: {b * 9})"
    3 => "({inner} & {any_solid(edit rng, depth - 1)})"
    4 => "({inner} - {any_solid(edit rng, depth - 1)})"
    else => "({inner} + {any_solid(edit rng, depth - 1)})"
  }
}

fn meet(a: Bounds, b: Bounds) -> Bool { a.low <= b.high and b.low <= a.high }

// Returns true if both grids gave a fill height to compare.
fn compare_grids(body: Str, cavity: Str, budget: Int) -> Bool {
  design = Design.compile("""
    dimension angle = 0 from 0 to 90
    body = ({body}).turn(z: angle)
    cavity = ({cavity}).turn(z: angle)
    """)

  contents = Contents { perfume_ul: 20, air_ul: 0 }
  first = design.measure([], contents, budget)
  second = design.measure([set("angle", 31.0)], contents, budget / 2)
  expect meet(first.capacity_ul, second.capacity_ul) and meet(first.glass_ul, second.glass_ul)
  expect meet(first.brim_um, second.brim_um)

  (some(a), some(b)) = (first.fill_height_um, second.fill_height_um) else return false
  expect meet(a, b)
  true
}

test "an odd bottle's bounds agree with those of the same bottle on another grid" (seed: u32) {
  set_time_limit(120s)
  var rng = random.new(seed)
  body = "{any_solid(edit rng, 3)} + box(width: 20, depth: 20, height: 10).move(z: -10)"
  cavity = "{any_solid(edit rng, 2)} + sphere(diameter: 5)"
  _ = compare_grids(body, cavity, 2048)

  // Most of those leak or have no mouth. Set in a block and bored, each one has a fill height.
  sound = "{body} + box(width: 90, depth: 90, height: 45).move(z: -40)"
  bored = "{cavity} + cylinder(diameter: 4, height: 90)"
  expect [2048, 8192, 32_768, 262_144].any(budget => compare_grids(sound, bored, budget))
}
