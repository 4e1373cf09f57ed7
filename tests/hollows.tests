// Bottles with hollows that are cut from the body, which may or may not lead to the open air. The
// true values come from school geometry, and are in microliters and microns.

import ../bottle
import ../src/bounds { Bounds }
import ../src/numbers { Setting }
import ../src/true_values { has, spans }
import ./helpers { measure_one, measure_ranges }

// The cavity is closed, and a bubble from 68 to 74 mm dips into its top.
fn bubbled(top: F64, cuts: Str = "") -> Text {
  """
    dimension top = {top} from 70 to 90
    bubble = sphere(diameter: 6).move(z: 68)
    body = cylinder(diameter: 44, height: top) - bubble {cuts}
    cavity = cylinder(diameter: 38, height: 65).move(z: 5)
    """
}

test "a closed bubble in the body isn't a mouth" {
  set_time_limit(120s)
  report = measure_one(bubbled(90.0), budget: each(16_384, 262_144, 1_048_576))
  expect report.capacity_ul.low == 0 and report.fill_height_um is none
  expect has(report.glass_ul, 63_046.53)
}

test "a range that closes a bubble over is never approved" {
  set_time_limit(120s)
  report = measure_ranges(bubbled(90.0), [("top", 72.0, 76.0)], 1_048_576)
  expect report.capacity_ul.low == 0 and report.fill_height_um is none
}

test "a bubble is a mouth if it breaks the surface, or has a vent" {
  vent = "- cylinder(diameter: 4, height: 30).move(z: 72)"
  report = measure_one(each(bubbled(72.0), bubbled(90.0, vent)))
  expect report.verdict == :large_enough
  expect has(report.capacity_ul, 71_449.24) and has(report.brim_um, 68_000.0)
}

test "a bubble that touches nothing does no harm" {
  report = measure_one("""
    body = cylinder(diameter: 44, height: 70) - sphere(diameter: 6).move(z: 2)
    cavity = cylinder(diameter: 38, height: 90).move(z: 10)
    """)

  expect report.verdict == :large_enough
  expect has(report.capacity_ul, 68_046.90) and has(report.glass_ul, 38_277.16)
}

test "a vent may be narrow, and may bend" {
  vent = each(
    "- cylinder(diameter: 0.1, height: 30).turn(y: 40, z: 30).move(z: 72)",
    "- torus(diameter: 40, thickness: 1).turn(x: 90).move(z: 92)",
  )

  report = measure_one(bubbled(90.0, vent))
  expect report.verdict == :large_enough and has(report.capacity_ul, 71_449.24)
}

test "a hollow that parts of the body enclose between them isn't a mouth" {
  (lid, verdict) = each((80.0, bottle.Verdict.undecided), (80.5, :large_enough))
  report = measure_one("""
    cup = cylinder(diameter: 44, height: 80) - cylinder(diameter: 20, height: 20).move(z: 68)
    body = cup + cylinder(diameter: 44, height: 5).move(z: {lid})
    cavity = cylinder(diameter: 38, height: 65).move(z: 5)
    """)

  expect report.verdict == verdict and (report.capacity_ul.low == 0) == (lid == 80.0)
}

test "a closed hollow is no way into a chamber, even from a well that's open" {
  report = measure_one("""
    body = box(width: 90, depth: 50, height: 60) - box(width: 30, depth: 4, height: 4).move(z: 45)
    well = box(width: 10, depth: 10, height: 70).move(x: -18, z: 5)
    cavity = well + box(width: 40, depth: 40, height: 45).move(x: 22, z: 5)
    """)

  expect 3990 < report.capacity_ul.low <= 4000 and has(report.brim_um, 45_000.0)
}

test "a closed bubble ends an open bottle's capacity, unless it's added to the cavity" {
  (body, cavity, brim) =
    each(("drum - bubble", "bore", 40_000.0), ("drum", "bore + bubble", 70_000.0))
  report = measure_one("""
    drum = cylinder(diameter: 60, height: 70)
    bubble = sphere(diameter: 6).move(x: 19, z: 40)
    bore = cylinder(diameter: 42, height: 90).move(z: 1)
    body = {body}
    cavity = {cavity}
    """)

  expect report.verdict == :large_enough and has(report.brim_um, brim)
}

test "ranges in which a bubble is always open are approved" {
  set_time_limit(120s)
  vent = "- cylinder(diameter: 4, height: 30).move(z: 72)"
  (cuts, low, high) = each(("", 71.0, 73.0), (vent, 72.0, 90.0))
  expect measure_ranges(bubbled(90.0, cuts), [("top", low, high)], 262_144).verdict == :large_enough
}

const recessed = """
  dimension sink = 8 from 1 to 12
  body = cylinder(diameter: 44, height: 80) - cylinder(diameter: 12, height: 20).move(z: 80 - sink)
  cavity = cylinder(diameter: 38, height: 55).move(z: 5) + cylinder(diameter: 8, height: 16).move(z: 59)
  """

test "a mouth may be sunk in a recess" {
  report = measure_one(recessed)
  expect report.verdict == :large_enough and has(report.capacity_ul, 62_979.51)
  expect has(report.brim_um, 72_000.0) and has(report.glass_ul, 57_758.18)
}

test "a recess that stops short of the bore leaves no mouth" {
  report = measure_one(recessed, settings: [Setting { name: "sink", value: 4.0 }])
  expect report.verdict == :too_small and report.fill_height_um is none
  expect report.capacity_ul == Bounds { low: 0, high: 0 }
}

test "ranges in which a recess always reaches the bore are approved" {
  set_time_limit(120s)
  report = measure_ranges(recessed, [("sink", 6.0, 10.0)], 1_048_576)
  expect report.verdict == :large_enough and spans(report.capacity_ul, 62_878.98, 63_080.04)
  expect spans(report.brim_um, 70_000.0, 74_000.0)
}
