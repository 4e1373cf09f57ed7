// Bottles that have a fill limit. The true values are in microliters and microns.

import math { pi }
import ../bottle { Design, Report, Verdict }
import ../src/bounds { Bounds }
import ../src/numbers { Setting }
import ../src/true_values { has, spans, spans_closely }
import ./helpers { flacon, measure_closely, measure_one, measure_ranges, named }

const open_jar = """
  dimension height = 70 from 60 to 80
  dimension plug = 4 from 1 to 75
  body = cylinder(diameter: 40, height: height)
  cavity = cylinder(diameter: 34, height: 90).move(z: 6)
  """

fn limited(description: Str, limit: Str) -> Text { "{description}\nfill_limit = {limit}" }

const jar = limited(open_jar, "height - plug")

fn plugged(depth: F64) -> Report {
  measure_closely(jar, [Setting { name: "plug", value: depth }])
}

test "the room that a stopper takes isn't capacity" {
  (report, open) = (measure_closely(jar), measure_closely(open_jar))
  expect report.verdict == :large_enough and has(report.capacity_ul, 54_475.22)
  expect has(report.glass_ul, 29_857.70) and has(report.brim_um, 70_000.0)
  expect has(report.fill_height_um, 61_070.91)
  expect has(open.capacity_ul, 58_106.90)
  expect report == Report { ..open, capacity_ul: report.capacity_ul }
}

test "a deeper stopper takes the air space, and then the perfume's" {
  (deep, deeper) = (plugged(8.0), plugged(10.0))
  expect deep.verdict == :too_small and has(deep.capacity_ul, 50_843.54)
  expect has(deep.fill_height_um, 61_070.91)
  expect deeper.verdict == :too_small and has(deeper.capacity_ul, 49_027.69)
  expect deeper.fill_height_um is none
}

test "a limit at or below the floor leaves no capacity" {
  report = plugged(each(64.0, 66.0, 75.0))
  expect report.verdict == :too_small and report.fill_height_um is none
  expect report.capacity_ul.low == 0 and report.capacity_ul.high <= 1
  expect has(report.glass_ul, 29_857.70) and has(report.brim_um, 70_000.0)
}

test "the flacon's limit may be in its neck or its shoulder" {
  (limit, verdict, capacity) =
    each(("neck_top - 10", Verdict.large_enough, 55_348), ("50", :too_small, 51_929))
  report = measure_closely(limited(flacon, limit))
  expect report.verdict == verdict and has(report.brim_um, 72_000.0)
  expect report.capacity_ul.overlaps(Bounds { low: capacity - 2, high: capacity + 2 })
}

test "a limit above the brim changes nothing, however high it is" {
  expect measure_closely(limited(open_jar, each("71", "1" + "0".repeat(308))))
    == measure_closely(open_jar)
}

test "a jar and its limit may be below z = 0" {
  report = measure_closely("""
    body = cylinder(diameter: 40, height: 70).move(z: -100)
    cavity = cylinder(diameter: 34, height: 90).move(z: -94)
    fill_limit = -34
    """)

  expect report.verdict == :large_enough and has(report.capacity_ul, 54_475.22)
  expect has(report.brim_um, -30_000.0) and has(report.fill_height_um, -38_929.09)
}

test "the capacity ends at a pinhole or at the limit, whichever is lower" {
  pierced = """
    pin = cylinder(diameter: 1, height: 30).turn(y: 90).move(z: 50.5)
    body = cylinder(diameter: 40, height: 70) - pin
    cavity = cylinder(diameter: 34, height: 90).move(z: 6)
    """

  (limit, capacity) = each(("66", 39_948.49), ("40", 30_869.29))
  report = measure_one(limited(pierced, limit))
  expect report.verdict == :too_small
  expect has(report.capacity_ul, capacity) and has(report.brim_um, 50_000.0)
}

test "the limit may be a dimension" {
  sliding = open_jar + "\ndimension fill_limit = 66 from -5000 to 5000"
  expect has(measure_closely(sliding).capacity_ul, 54_475.22)

  report = measure_ranges(sliding, [("fill_limit", -5000.0, 5000.0)])
  expect report.verdict == :too_small and spans(report.capacity_ul, 0.0, 58_106.90)
}

test "jars with short stoppers are large enough" {
  set_time_limit(120s)
  report = measure_ranges(jar, [("height", 69.5, 70.5), ("plug", 2.0, 4.0)], 1_048_576)
  expect report.verdict == :large_enough and spans_closely(report.capacity_ul, 54_021.26, 56_745.02)
  expect spans(report.brim_um, 69_500.0, 70_500.0) and has(report.fill_height_um, 61_070.91)
}

test "a range of stoppers names one that's too deep" {
  set_time_limit(120s)
  report = measure_ranges(jar, [("plug", 2.0, 8.0)], 1_048_576)
  expect report.verdict == :too_small and spans_closely(report.capacity_ul, 50_843.54, 56_291.06)
  expect named(report, "plug") > 5.62 and has(report.fill_height_um, 61_070.91)
}

test "a limit that's lowest in the middle of a range is decided there" {
  (lowest, verdict) = each((65, Verdict.large_enough), (64, :too_small))
  dipping = limited(open_jar, "{lowest} + 9 * (plug - 2.3) * (plug - 2.3)")
  report = measure_ranges(dipping, [("plug", 1.0, 4.0)], 524_288)
  expect report.verdict == verdict
  expect spans(report.capacity_ul, pi * 17.0 * 17.0 * F64(lowest - 6), 58_106.90)
}

test "each bottle has its own limit, and not the lowest within the ranges" {
  rising = limited(open_jar.replace("z: 6", "z: plug"), "plug + 60")
  report = measure_ranges(rising, [("plug", 2.0, 8.0)], 524_288)
  expect report.verdict == :large_enough and has(report.capacity_ul, 54_475.22)
  expect spans(report.fill_height_um, 57_070.91, 63_070.91)
}

test "a solid named fill_limit is a mistake" {
  _ = Design.compile(limited(open_jar, "sphere(diameter: 5)")) catch mistake {
    expect mistake.kind == :bad_description
    expect "{mistake}" == "line 5, column 1: `fill_limit` must be a number"
    return
  }

  panic("it compiled")
}

test "a misspelled limit is a mistake" {
  name = each("fill_limt", "Fill_limit")
  _ = Design.compile("{open_jar}\n{name} = height - plug") catch mistake {
    expect mistake.kind == :bad_description
    expect "{mistake}" == "line 5, column 1: `{name}` is never used"
    return
  }

  panic("it compiled")
}

test "a dimension or a solid may be left unused" {
  report = measure_closely(open_jar + "\nsize = 5\nspare = sphere(diameter: size)")
  expect report.verdict == :large_enough and has(report.capacity_ul, 58_106.90)
}
