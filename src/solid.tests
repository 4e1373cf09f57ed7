import random
import vectors { Axis, vec3 }
import ./linear { Triple }
import ./primitive { Cone, Cuboid, Cylinder, Sphere, Torus }
import ./region { Turn }

// A plain model of which points a solid has, with no distances or bounds.
fn has(solid: Solid, p: Triple) -> Bool {
  match solid {
    :primitive(primitive) => primitive_has(primitive, p)
    :placed(inner, :move(offset)) => has(inner, p - offset)
    :placed(inner, :stretch(factor)) => has(inner, p / factor)
    :placed(inner, :turn(Turn { axis, cosine, sine })) => {
      k = vec3(F64(Int(axis == 0)), F64(Int(axis == 1)), F64(Int(axis == 2)))
      has(inner, p * cosine - k.cross(p) * sine + k * (k.dot(p) * (1.0 - cosine)))
    }
    :combined(:union, a, b) => has(a, p) or has(b, p)
    :combined(:difference, a, b) => has(a, p) and not has(b, p)
    :combined(:intersection, a, b) => has(a, p) and has(b, p)
  }
}

// A rounded solid has the points that are near a smaller solid.
fn primitive_has(primitive: Primitive, p: Triple) -> Bool {
  r = p.x.hypot(p.y)
  match primitive {
    :sphere(Sphere { radius }) => r.hypot(p.z - radius) <= radius
    :box(Cuboid { size, rounding }) => {
      (q, inset) = (p + vec3(size.x, size.y, 0.0) / 2.0, vec3(rounding, rounding, rounding))
      (q - q.max(inset).min(size - inset)).length() <= rounding
    }
    :cylinder(Cylinder { radius, height, rounding }) => {
      (r - min(r, radius - rounding)).hypot(p.z - p.z.clamp(rounding, height - rounding))
        <= rounding
    }
    :cone(Cone { bottom_radius, top_radius, height }) => {
      0.0 <= p.z <= height and r <= bottom_radius + (top_radius - bottom_radius) * p.z / height
    }
    :torus(Torus { ring_radius, tube_radius }) =>
      (r - ring_radius).hypot(p.z - tube_radius) <= tube_radius
  }
}

fn any_triple(edit rng: random.Rng, low: F64, high: F64) -> Triple {
  vec3(rng.float(), rng.float(), rng.float()).map(share => low + share * (high - low))
}

fn any_primitive(edit rng: random.Rng) -> Primitive {
  size = any_triple(edit rng, 4.0, 20.0)
  rounding = F64(rng.below(3))
  match rng.below(5) {
    0 => :sphere(Sphere { radius: size.x })
    1 => :box(Cuboid { size, rounding })
    2 => :cylinder(Cylinder { radius: size.x, height: size.z, rounding })
    3 => :cone(Cone { bottom_radius: size.x, top_radius: rounding * size.y, height: size.z })
    else => :torus(Torus { ring_radius: size.x, tube_radius: size.y / 5.0 })
  }
}

fn any_solid(edit rng: random.Rng, depth: Int) -> Solid {
  if depth == 0 { return :primitive(any_primitive(edit rng)) }
  inner = any_solid(edit rng, depth - 1)
  match rng.below(6) {
    0 => :placed(inner, :move(any_triple(edit rng, -9.0, 9.0)))
    1 => :placed(inner, :stretch(any_triple(edit rng, 0.3, 2.0)))
    2 => :placed(inner, :turn(Turn(rng.below(3), rng.float() * 1000.0 - 500.0)))
    else => :combined(Combination.all[rng.below(3)], inner, any_solid(edit rng, depth - 1))
  }
}

test "a field's bounds and an extent agree with the model at every point" (seed: u32) {
  var rng = random.new(seed)
  depth = rng.below(5)
  solid = any_solid(edit rng, depth)
  extent = solid.extent()
  for _ in 0..40 {
    middle = any_triple(edit rng, -15.0, 20.0)
    half = any_triple(edit rng, -4.0, 4.0).map(power => power.exp2())
    field = solid.field(Extent { low: middle - half, high: middle + half }.region())
    for _ in 0..20 {
      // Bounds are tightest at faces and corners, so many of the points are there.
      at = any_triple(edit rng, -2.0, 2.0).map(t => t.clamp(-1.0, 1.0))
      (point, estimate) = (middle + half * at, field.center + field.slope.dot(at))
      if has(solid, point) {
        expect estimate - field.slack <= 0.0
        expect extent is some(around) and point.max(around.low).min(around.high) == point
      } else {
        expect estimate + field.slack >= 0.0
      }
    }
  }
}

fn slab(bottom: F64, height: F64) -> Solid {
  flat = Solid.primitive(:box(Cuboid { size: vec3(20.0, 20.0, height), rounding: 0.0 }))
  :placed(flat, :move(vec3(0.0, 0.0, bottom)))
}

const joint = Extent { low: vec3(-1.0, -1.0, 9.5), high: vec3(1.0, 1.0, 11.0) }.region()

test "stacked solids have no crack between them, but a gap of a nanometer is one" {
  expect Solid.combined(:union, slab(0.1, 10.2), slab(10.3, 9.0)).field(joint).high() < 0.0
  expect Solid.combined(:union, slab(0.1, 10.2), slab(10.300001, 9.0)).field(joint).high() > 0.0
}

test "a cut that ends flush with a face leaves no film, but a film of a nanometer stays" {
  expect Solid.combined(:difference, slab(0.0, 10.3), slab(0.1, 10.2)).field(joint).low() > 0.0
  expect Solid.combined(:difference, slab(0.0, 10.300001), slab(0.1, 10.2)).field(joint).low() < 0.0
}

test "a crack or a film that's stretched to 20 microns isn't ignored" {
  thickened = Placement.stretch(vec3(1.0, 1.0, 1000.0))
  cracked = Solid.combined(:union, slab(0.0, 0.01), slab(0.01000002, 0.01))
  expect Solid.placed(cracked, thickened).field(joint).high() > 0.0
  filmed = Solid.combined(:difference, slab(0.0, 0.01000002), slab(0.0, 0.01))
  expect Solid.placed(filmed, thickened).field(joint).low() < 0.0
}

test "stacked solids that are then stretched still have no crack" {
  stacked = Solid.combined(:union, slab(0.001, 0.102), slab(0.103, 0.09))
  expect Solid.placed(stacked, :stretch(vec3(1.0, 1.0, 100.0))).field(joint).high() < 0.0
}
