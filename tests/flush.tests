// Ranges that move a face which two parts share. The true values come from school geometry, and are
// in microliters and microns. A verdict that's reached at these budgets stands at any larger one.

import ./tolerances { measured, spans }

const punted = """
  dimension base = 5 from 3 to 10
  punt = cone(bottom: 20, top: 0, height: 12)
  body = cylinder(diameter: 44, height: 70) - punt
  cavity = (cylinder(diameter: 38, height: 80) - punt).move(z: base)
  """

test "a jar with a punt is approved though its base ranges" {
  (low, high, least, most) =
    each((4.9, 5.1, 72_347.42, 72_574.25), (4.0, 8.0, 69_058.49, 73_594.95))
  report = measured(punted, [("base", low, high)], 131_072)
  expect report.verdict == :large_enough and spans(report.capacity_ul, least, most)
  expect spans(report.brim_um, 70_000.0, 70_000.0)
}
