// Bottles whose dimensions range. The true values come from school geometry, and are in microliters
// and microns. A verdict that's reached at these budgets stands at any larger one.

import math { pi }
import ../bottle { RangeReport }
import ../src/bounds { Bounds }
import ../src/numbers { Setting }
import ../src/problem { Problem }
import ../src/true_values { spans, spans_closely }
import ./helpers { flacon, measure_one, measure_ranges, named }

const cup = """
  dimension bore = 34 from 30 to 38
  dimension base = 6 from 1 to 12
  dimension height = 70 from 60 to 80
  body = cylinder(diameter: 40, height: height)
  cavity = cylinder(diameter: bore, height: 90).move(z: base)
  """

test "a cup with close tolerances is large enough" {
  report = measure_ranges(cup, [("bore", 33.8, 34.2), ("base", 5.0, 7.0), ("height", 69.5, 70.5)])
  expect report.verdict == :large_enough and report.small_bottle.is_empty()
  expect spans_closely(report.capacity_ul, 56_079.39, 60_170.47)
  expect spans(report.glass_ul, 28_084.44, 31_616.25) and spans(report.brim_um, 69_500.0, 70_500.0)
  expect spans(report.fill_height_um, 59_428.69, 62_724.57)
}

test "a cup with loose tolerances is too small, though the one in the middle isn't" {
  report = measure_ranges(cup, [("bore", 33.0, 35.0), ("base", 5.0, 9.0), ("height", 69.0, 71.0)])
  expect report.verdict == :too_small and spans(report.capacity_ul, 51_317.92, 63_499.44)

  (radius, depth) = (named(report, "bore") / 2.0, named(report, "height") - named(report, "base"))
  expect pi * radius * radius * depth < 53_000.0
}

fn molded_flacon(more: [(Str, F64, F64)], budget: Int) -> RangeReport {
  var ends = copy more
  ends += [("width", 55.5, 56.5), ("depth", 31.5, 32.5), ("base", 7.0, 9.0), ("wall", 2.8, 3.2)]
  measure_ranges(flacon, ends, budget)
}

test "the flacon is too small within its tolerances" {
  report = molded_flacon([], 65_536)
  expect report.verdict == :too_small and spans(report.capacity_ul, 51_673.0, 60_244.0)
}

test "a taller flacon is large enough within its tolerances" {
  set_time_limit(120s)
  report = molded_flacon([("height", 56.0, 56.0)], 524_288)
  expect report.verdict == :large_enough and spans_closely(report.capacity_ul, 56_523.0, 65_628.0)
}

test "a flacon is approved though its mouth moves by more than its bore sticks out" {
  set_time_limit(120s)
  report = molded_flacon([("height", 55.0, 57.0), ("shoulder", 7.5, 8.5)], 524_288)
  expect report.verdict == :large_enough and spans(report.brim_um, 74_500.0, 77_500.0)
}

test "a budget under 256 only says that each bottle is within a meter of the origin" {
  report = measure_ranges(flacon, [("wall", 2.8, 3.2)], 255)
  expect report.verdict == :undecided and report.fill_height_um is none
  expect report.capacity_ul == Bounds { low: 0, high: 8_000_000_000 }
  expect report.glass_ul == report.capacity_ul
  expect report.brim_um == Bounds { low: -1_000_000, high: 1_000_000 }
}

test "a range of a single value is measured as that value is" {
  (wall, budget) = (each(3.0, 5.0), each(1, 16_384))
  report = measure_ranges(flacon, [("wall", wall, wall)], budget)
  one = measure_one(flacon, budget: budget, settings: [Setting { name: "wall", value: wall }])
  expect (report.verdict, report.capacity_ul, report.glass_ul)
    == (one.verdict, one.capacity_ul, one.glass_ul)
  expect (report.brim_um, report.fill_height_um) == (one.brim_um, one.fill_height_um)
}

test "a bottle that's too small is named by all of its dimensions" {
  report = measure_ranges(flacon, [("wall", 5.0, 5.0)], 16_384)
  expect report.small_bottle.map(setting => "{setting.name}={setting.value}").join(" ")
    == "width=56 depth=32 height=52 shoulder=8 base=8 wall=5"
}

test "a bad range or request is refused" {
  range =
    each(("wall", 3.2, 2.8), ("wall", 0.5, 3.0), ("largeur", 1.0, 2.0), ("wall", 3.0, F64.nan()))
  expect measure_ranges(flacon, [range]) fails Problem { kind: :bad_setting, .. }
  expect measure_ranges(
    flacon,
    [("wall", 2.8, 3.2)],
    each(0, bottle.max_budget + 1),
  ) fails Problem { kind: :bad_request, .. }
}

const dimpled = """
  dimension shift = 12 from -20 to 20
  dimension rise = 5.5 from 4 to 6
  dimple = sphere(diameter: 10).move(x: shift, z: rise - 10)
  body = cylinder(diameter: 60, height: 75) - dimple
  cavity = sphere(diameter: 50).move(z: 5) + cylinder(diameter: 10, height: 40).move(z: 45)
  """

test "a dimple that stays clear of the cavity is safe all the way" {
  report = measure_ranges(dimpled, [("shift", 10.0, 20.0)])
  expect report.verdict == :large_enough and spans(report.capacity_ul, 67_040.41, 67_040.41)
}

test "a dimple that's safe at both ends pierces the base on the way" {
  report = measure_ranges(dimpled, [("shift", -8.0, 20.0)])
  expect report.verdict == :too_small and named(report, "shift").abs() < 5.46
  for shift in [-8.0, 6.0, 20.0] {
    expect measure_ranges(dimpled, [("shift", shift, shift)], 16_384).verdict == :large_enough
  }
}

test "a dimple that only just pierces the base is never approved" {
  ends = [("shift", -8.0, 20.0), ("rise", 5.0001, 5.0001)]
  report = measure_ranges(dimpled, ends, each(1, 4096, 262_144))
  expect report.verdict is :undecided or named(report, "shift").abs() < 0.078
  expect report.capacity_ul.low == 0 and report.fill_height_um is none
}

const vial = """
  dimension gap = 1 from -1 to 2
  body = cylinder(diameter: 44, height: 75)
  chamber = cylinder(diameter: 36, height: 55).move(z: 5)
  cavity = chamber + cylinder(diameter: 10, height: 30).move(z: 60 + gap)
  """

test "a neck that always overlaps its chamber is joined to it" {
  report = measure_ranges(vial, [("gap", -1.0, -0.2)])
  expect report.verdict == :large_enough and spans(report.capacity_ul, 57_161.28, 57_161.28)
}

test "a range that seals the chamber off is too small" {
  report = measure_ranges(vial, [("gap", -1.0, 0.5)], 262_144)
  expect report.verdict == :too_small and named(report, "gap") > 0.0
  expect spans(report.capacity_ul, 1138.83, 57_161.28)
}

test "a range that only just seals the chamber off is never approved" {
  report = measure_ranges(vial, [("gap", -1.0, 0.001)], each(1, 4096, 262_144))
  expect report.verdict != :large_enough and spans(report.capacity_ul, 1178.02, 57_161.28)
}

const beaded = """
  dimension t = 1 from -2 to 2
  body = cylinder(diameter: 40, height: 70)
  cavity = cylinder(diameter: 34, height: 90).move(z: 6) + sphere(diameter: t * t).move(z: 30)
  """

test "a range in which every size is sound is approved" {
  (size, low) = each(("t * t", 1.0), ("t * t + 0.0011", -1.0))
  report = measure_ranges(beaded.replace("t * t", size), [("t", low, 2.0)], 131_072)
  expect report.verdict == :large_enough and spans(report.capacity_ul, 58_106.90, 58_106.90)
}

test "a bottle that's only too small in the middle of a range is found" {
  waisted = beaded.replace("diameter: 34", "diameter: 32.3 + 9 * (t - 1.3) * (t - 1.3)")
  report = measure_ranges(waisted, [("t", 1.0, 2.0)], 524_288)
  expect report.verdict == :too_small and (named(report, "t") - 1.3).abs() < 0.139
}

test "a range in which a size falls to zero is refused, with a value that does it" {
  expect measure_ranges(beaded, [("t", -1.0, 2.0)], each(1, 1024)).verdict == :undecided
  _ = measure_ranges(beaded, [("t", -1.0, 2.0)]) catch mistake {
    value = mistake.message.cut_text(", with t=").1?.to_float()
    expect mistake.kind == :bad_shape and value is some(t) and t.abs() < 0.032
    return
  }

  panic("it wasn't refused")
}

test "a range that divides by zero at a single value is never approved" {
  report = measure_ranges(beaded + "\nunused = sphere(diameter: 1 / (t - 1.3))", [("t", 1.0, 2.0)])
  expect report.verdict == :undecided
}

test "parts may meet on a face that no range moves" {
  cavity = each(
    "cylinder(diameter: bore, height: 70 - base).move(z: base)",
    "cylinder(diameter: 1, height: 1).stretch(x: bore, y: bore, z: 70 - base).move(z: base)",
    "cylinder(diameter: bore, height: 70 - base, rounding: 1).turn(x: 180).move(z: 70)",
  )

  stacked = """
    dimension bore = 34 from 30 to 38
    dimension base = 6 from 1 to 12
    body = cylinder(diameter: 40, height: 30) + cylinder(diameter: bore + 8, height: 40).move(z: 30)
    cavity = {cavity}
    """

  report = measure_ranges(stacked, [("bore", 33.8, 34.2), ("base", 5.0, 7.0)])
  expect report.verdict == :large_enough and spans(report.brim_um, 70_000.0, 70_000.0)
}

test "a range may take a size to its limit" {
  rounding = each("t - 1", "(t - 1) * (t - 1)")
  rounded = beaded.replace("height: 90", "height: 90, rounding: {rounding}")
  expect measure_ranges(rounded, [("t", 1.0, 2.0)]).verdict == :large_enough
}
