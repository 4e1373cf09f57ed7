// A plain model of which points a solid has, with no distances or bounds, and solids to try it on.

import random
import vectors { Axis, vec3 }
import ./amount { Amount, fixed }
import ./frame { Step, Vector }
import ./linear { Triple }
import ./primitive { Cone, Cuboid, Cylinder, Primitive, Sphere, Torus }
import ./region { Placement, Turn }
import ./solid { Combination, Solid }

pub fn has(solid: Solid, p: Triple) -> Bool {
  match solid {
    :primitive(primitive) => primitive_has(primitive, p)
    :enveloped(_) => panic("the model is of one solid")
    :placed(inner, :move(offset)) => has(inner, p - offset)
    :placed(inner, :stretch(factor)) => has(inner, p / factor)
    :placed(inner, :turn(Turn { axis, cosine, sine })) => {
      k = vec3(F64(Int(axis == 0)), F64(Int(axis == 1)), F64(Int(axis == 2)))
      has(inner, p * cosine - k.cross(p) * sine + k * (k.dot(p) * (1.0 - cosine)))
    }
    :combined(:union, a, b) => has(a, p) or has(b, p)
    :combined(:difference, a, b) => has(a, p) and not has(b, p)
    :combined(:intersection, a, b) => has(a, p) and has(b, p)
  }
}

// A rounded solid has the points that are near a smaller solid.
fn primitive_has(primitive: Primitive, p: Triple) -> Bool {
  r = p.x.hypot(p.y)
  match primitive {
    :sphere(Sphere { radius }) => r.hypot(p.z - radius) <= radius
    :box(Cuboid { size, rounding }) => {
      (q, inset) = (p + vec3(size.x, size.y, 0.0) / 2.0, vec3(rounding, rounding, rounding))
      (q - q.max(inset).min(size - inset)).length() <= rounding
    }
    :cylinder(Cylinder { radius, height, rounding }) => {
      (r - min(r, radius - rounding)).hypot(p.z - p.z.clamp(rounding, height - rounding))
        <= rounding
    }
    :cone(Cone { bottom_radius, top_radius, height }) => {
      0.0 <= p.z <= height and r <= bottom_radius + (top_radius - bottom_radius) * p.z / height
    }
    :torus(Torus { ring_radius, tube_radius }) =>
      (r - ring_radius).hypot(p.z - tube_radius) <= tube_radius
  }
}

pub fn any_triple(edit rng: random.Rng, low: F64, high: F64) -> Triple {
  vec3(rng.float(), rng.float(), rng.float()).map(share => low + share * (high - low))
}

fn any_primitive(edit rng: random.Rng) -> Primitive {
  size = any_triple(edit rng, 4.0, 20.0)
  rounding = F64(rng.below(3))
  match rng.below(5) {
    0 => :sphere(Sphere { radius: size.x })
    1 => :box(Cuboid { size, rounding })
    2 => :cylinder(Cylinder { radius: size.x, height: size.z, rounding })
    3 => :cone(Cone { bottom_radius: size.x, top_radius: rounding * size.y, height: size.z })
    else => :torus(Torus { ring_radius: size.x, tube_radius: size.y / 5.0 })
  }
}

pub fn any_solid(edit rng: random.Rng, depth: Int) -> Solid {
  if depth == 0 { return :primitive(any_primitive(edit rng)) }
  inner = any_solid(edit rng, depth - 1)
  match rng.below(6) {
    0 => :placed(inner, :move(any_triple(edit rng, -9.0, 9.0)))
    1 => :placed(inner, :stretch(any_triple(edit rng, 0.3, 2.0)))
    2 => :placed(inner, :turn(Turn(rng.below(3), rng.float() * 1000.0 - 500.0)))
    else => :combined(Combination.all[rng.below(3)], inner, any_solid(edit rng, depth - 1))
  }
}

// Returns a step whose arguments all follow one dimension, and its placement at one value of that.
pub fn any_step(edit rng: random.Rng, t: Amount, value: F64) -> (Step, Placement) {
  by = any_triple(edit rng, 0.5, 2.0)
  axis: Axis = rng.below(3)
  match rng.below(3) {
    0 => (:move(Vector.of(by).times(t)), :move(by * value))
    1 => (:stretch(Vector.of(by).times(t)), :stretch(by * value))
    else => (:turn(axis, t.times(fixed(by.x * 90.0))), :turn(Turn(axis, value * by.x * 90.0)))
  }
}
