// Ranges that only have bottles which are too small near one combination of their ends. A verdict
// that's reached at these budgets stands at any larger one.

import ../src/true_values { spans }
import ./helpers { measure_ranges, named }

const drum = "body = cylinder(diameter: 40, height: 70)"

test "a limit that only falls below the mouth where two ranges add up is found" {
  set_time_limit(120s)
  jar = """
    dimension stem = 15 from 5 to 30
    dimension screwed = 8 from 0 to 15
    {drum}
    cavity = cylinder(diameter: 34, height: 65).move(z: 6)
    fill_limit = 95 - stem - screwed
    """

  report = measure_ranges(jar, [("stem", 10.0, 22.0), ("screwed", 0.0, 10.0)], 262_144)
  expect report.verdict == :too_small and spans(report.capacity_ul, 51_751.46, 58_106.90)
  expect named(report, "stem") + named(report, "screwed") > 30.62
}

test "a limit that only falls where three ranges are all high is found" {
  set_time_limit(120s)
  jar = """
    dimension plug = 0 from 0 to 3
    dimension sink = 0 from 0 to 3
    dimension swell = 0 from 0 to 1
    {drum}
    cavity = cylinder(diameter: 34, height: 90).move(z: 6)
    fill_limit = 70 - swell * (plug + sink)
    """

  report =
    measure_ranges(jar, [("plug", 0.0, 3.0), ("sink", 0.0, 3.0), ("swell", 0.0, 1.0)], 1_048_576)
  expect report.verdict == :too_small
  expect named(report, "swell") * (named(report, "plug") + named(report, "sink")) > 5.62
}

test "a cavity that only leaks where it's off center both ways is found" {
  set_time_limit(120s)
  jar = """
    dimension x = 0 from -1 to 3
    dimension y = 0 from -1 to 3
    {drum}
    cavity = cylinder(diameter: 34, height: 90).move(x: x, y: y, z: 6)
    """

  report = measure_ranges(jar, [("x", -1.0, 2.2), ("y", -1.0, 2.2)], 1_048_576)
  expect report.verdict == :too_small and named(report, "x").hypot(named(report, "y")) >= 3.0
}
