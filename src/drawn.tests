// Descriptions whose sizes and motions depend on two dimensions, and ranges for those.

import random
import ./interval { Interval }

// Returns a formula that's within `swing` of `middle`, since `s` and `t` are from -1 to 1.
pub fn any_formula(edit rng: random.Rng, middle: F64, swing: F64) -> Text {
  causes = ["0.3", "0.3", "s", "t", "-s", "s * t", "t * t", "s / (2 + t)"]
  "{middle} + {swing * rng.float()} * {causes[rng.below(causes.size)]}"
}

pub fn any_solid(edit rng: random.Rng, depth: Int) -> Text {
  if depth == 0 {
    [a, b, c] = List.filled_by(3, _ => any_formula(edit rng, 14.0, 15.0)) else panic("it has three")
    small = if rng.below(2) == 0 { "0" } else { any_formula(edit rng, 2.0, 2.2) }
    return match rng.below(5) {
      0 => "sphere(diameter: {a})"
      1 => "box(width: {a}, depth: {b}, height: {c}, rounding: {small})"
      2 => "cylinder(diameter: {a}, height: {b}, rounding: {small})"
      3 => "cone(bottom: {a}, top: {b}, height: {c})"
      else => "torus(diameter: {a}, thickness: 3 + {small})"
    }
  }

  inner = any_solid(edit rng, depth - 1)
  if rng.below(2) == 0 {
    return "({inner} {["+", "-", "&"][rng.below(3)]} {any_solid(edit rng, depth - 1)})"
  }

  (motion, middle, swing) =
    [("move", 0.0, 15.0), ("stretch", 1.0, 1.1), ("turn", 0.0, 180.0)][rng.below(3)]
  by = ["x", "y", "z"]
    .filter(_ => rng.below(3) > 0)
    .map(axis => "{axis}: {any_formula(edit rng, middle, swing)}")
  "{inner}.{motion}({by.join(", ")})"
}

pub const sliders = "dimension s = 0 from -1 to 1 dimension t = 0 from -1 to 1"

pub fn any_range(edit rng: random.Rng) -> Interval {
  (middle, radius) = (2.0 * rng.float() - 1.0, rng.float().powi(3))
  Interval { low: max(middle - radius, -1.0), high: min(middle + radius, 1.0) }
}
