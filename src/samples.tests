// Simple solids to build a test's bottle from. Sizes are in millimeters.

import vectors { vec3 }
import ./primitive { Cylinder, Sphere }
import ./solid { Solid }

// An upright cylinder, whose axis is at `x`.
pub fn drum(radius: F64, bottom: F64, top: F64, x: F64 = 0.0) -> Solid {
  cylinder = Cylinder { radius, height: top - bottom, rounding: 0.0 }
  :placed(:primitive(:cylinder(cylinder)), :move(vec3(x, 0.0, bottom)))
}

// It stands on z = 0, as a description's sphere does.
pub fn ball(radius: F64) -> Solid { :primitive(:sphere(Sphere { radius })) }

pub fn centered_ball(radius: F64) -> Solid { :placed(ball(radius), :move(vec3(0.0, 0.0, -radius))) }
