// Ranges that move a face which two parts share. The true values come from school geometry, and are
// in microliters and microns. A verdict that's reached at these budgets stands at any larger one.

import ../src/true_values { spans }
import ./helpers { measure_ranges }

const punted = """
  dimension base = 5 from 3 to 10
  punt = cone(bottom: 20, top: 0, height: 12)
  body = cylinder(diameter: 44, height: 70) - punt
  cavity = (cylinder(diameter: 38, height: 80) - punt).move(z: base)
  """

test "a jar with a punt is approved though its base ranges" {
  (low, high, least, most) =
    each((4.9, 5.1, 72_347.42, 72_574.25), (4.0, 8.0, 69_058.49, 73_594.95))
  report = measure_ranges(punted, [("base", low, high)], 131_072)
  expect report.verdict == :large_enough and spans(report.capacity_ul, least, most)
  expect spans(report.brim_um, 70_000.0, 70_000.0)
}

test "so it is if its floor is rounded, or is moved apart from its punt" {
  jar = each(
    punted.replace("height: 80", "height: 80, rounding: 3"),
    punted.replace("80) - punt).move(z: base)", "80).move(z: base) - punt.move(z: base))"),
  )

  expect measure_ranges(jar, [("base", 4.0, 8.0)]).verdict == :large_enough
}

// Any cavity under the upper punt runs out through the lower one.
test "a punt that may stand above the cavity's floor is never approved" {
  above = "dimension rise = 5 from 3 to 10\n" + punted
  foot = each("rise", "base + 0.000001", "base + (base - 5) / 1000")
  jar = above.replace("80) - punt).move(z: base)", "80).move(z: base) - punt.move(z: {foot}))")
  report = measure_ranges(jar, [("base", 4.9, 5.1), ("rise", 4.9, 5.1)])
  expect report.capacity_ul.low == 0 and report.brim_um.low <= 5100
}

test "parts of the body may be stacked on a top that ranges, or cut flush with it" {
  (part, brim) = each(
    ("+ cylinder(diameter: 15, height: 10).move(z: height)", 79_000.0),
    ("- cylinder(diameter: 20, height: 5).move(z: height - 5)", 64_000.0),
  )

  jar = """
    dimension height = 70 from 60 to 80
    body = cylinder(diameter: 44, height: height) {part}
    chamber = cylinder(diameter: 38, height: 52).move(z: 5)
    cavity = chamber + cylinder(diameter: 8, height: {brim / 1000.0 - 47.0}).move(z: 50)
    """

  report = measure_ranges(jar, [("height", 69.0, 71.0)])
  expect report.verdict == :large_enough and spans(report.brim_um, brim, brim + 2000.0)
}
