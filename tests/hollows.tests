// Bottles with hollows that are cut from the body, which may or may not lead to the open air. The
// true values come from school geometry, and are in microliters and microns.

import ../bottle { Design, Report }
import ../src/bounds { Bounds }
import ./tolerances { fifty_ml, measured, spans }

fn one(description: Str, budget: Int = 262_144) -> Report {
  Design.compile(description).measure([], fifty_ml, budget)
}

fn has(bounds: Bounds?, value: F64) -> Bool { spans(bounds, value, value) }

// The cavity is closed, and a bubble from 68 to 74 mm dips into its top.
fn bubbled(top: F64, cuts: Str = "") -> Text {
  """
    dimension top = {top} from 70 to 90
    bubble = sphere(diameter: 6).move(z: 68)
    body = cylinder(diameter: 44, height: top) - bubble {cuts}
    cavity = cylinder(diameter: 38, height: 65).move(z: 5)
    """
}

test "a closed bubble in the body isn't a mouth" {
  set_time_limit(120s)
  report = one(bubbled(90.0), each(16_384, 262_144, 1_048_576))
  expect report.capacity_ul.low == 0 and report.fill_height_um is none
  expect has(report.glass_ul, 63_046.53)
}

test "a range that closes a bubble over is never approved" {
  set_time_limit(120s)
  report = measured(bubbled(90.0), [("top", 72.0, 76.0)], 1_048_576)
  expect report.capacity_ul.low == 0 and report.fill_height_um is none
}

test "a bubble is a mouth if it breaks the surface, or has a vent" {
  vent = "- cylinder(diameter: 4, height: 30).move(z: 72)"
  report = one(each(bubbled(72.0), bubbled(90.0, vent)))
  expect report.verdict == :large_enough
  expect has(report.capacity_ul, 71_449.24) and has(report.brim_um, 68_000.0)
}

test "a bubble that touches nothing does no harm" {
  report = one("""
    body = cylinder(diameter: 44, height: 70) - sphere(diameter: 6).move(z: 2)
    cavity = cylinder(diameter: 38, height: 90).move(z: 10)
    """)

  expect report.verdict == :large_enough
  expect has(report.capacity_ul, 68_046.90) and has(report.glass_ul, 38_277.16)
}
