import random
import vectors { vec3 }
import ./linear { Triple }
import ./points { any_solid, any_triple, has }
import ./primitive { Cuboid, Cylinder }
import ./region { Turn }

test "a field's bounds and an extent agree with the model at every point" (seed: u32) {
  var rng = random.new(seed)
  depth = rng.below(5)
  solid = any_solid(edit rng, depth)
  extent = solid.extent()
  for _ in 0..40 {
    middle = any_triple(edit rng, -15.0, 20.0)
    half = any_triple(edit rng, -4.0, 4.0).map(power => power.exp2())
    field = solid.field(Extent { low: middle - half, high: middle + half }.region())
    for _ in 0..20 {
      // Bounds are tightest at faces and corners, so many of the points are there.
      at = any_triple(edit rng, -2.0, 2.0).map(t => t.clamp(-1.0, 1.0))
      (point, estimate) = (middle + half * at, field.center + field.slope.dot(at))
      if has(solid, point) {
        expect estimate - field.slack <= 0.0
        expect extent is some(around) and point.max(around.low).min(around.high) == point
      } else {
        expect estimate + field.slack >= 0.0
      }
    }
  }
}

fn farthest(extent: Extent) -> Triple { extent.high.max(-extent.low) }

test "however often copies of a solid are turned, their extent stays as near the origin" (
  seed: u32,
) {
  var rng = random.new(seed)
  var copies = any_solid(edit rng, rng.below(3))
  radius = farthest(copies.extent() else return).length()
  (first, how) = (copies, each(Combination.union, :difference))
  for _ in 0..rng.below(30) {
    copies = :placed(copies, :turn(Turn(rng.below(3), rng.float() * 360.0)))
    if rng.below(2) == 0 { copies = :combined(how, copies, first) }
  }

  reach = farthest(copies.extent() else panic("it has a copy"))
  expect max(reach.x, max(reach.y, reach.z)) <= radius + 1e-6
}

fn slab(bottom: F64, height: F64) -> Solid {
  flat = Solid.primitive(:box(Cuboid { size: vec3(20.0, 20.0, height), rounding: 0.0 }))
  :placed(flat, :move(vec3(0.0, 0.0, bottom)))
}

const joint = Extent { low: vec3(-1.0, -1.0, 9.5), high: vec3(1.0, 1.0, 11.0) }.region()

test "stacked solids have no crack between them, but a gap of a nanometer is one" {
  expect Solid.combined(:union, slab(0.1, 10.2), slab(10.3, 9.0)).field(joint).high() < 0.0
  expect Solid.combined(:union, slab(0.1, 10.2), slab(10.300001, 9.0)).field(joint).high() > 0.0
}

test "a cut that ends flush with a face leaves no film, but a film of a nanometer stays" {
  expect Solid.combined(:difference, slab(0.0, 10.3), slab(0.1, 10.2)).field(joint).low() > 0.0
  expect Solid.combined(:difference, slab(0.0, 10.300001), slab(0.1, 10.2)).field(joint).low() < 0.0
}

test "a crack that's just over a tenth of a nanometer is one" {
  expect Solid.combined(:union, slab(0.1, 10.2), slab(10.30000011, 9.0)).field(joint).high() > 0.0
}

test "a crack or a film that's stretched to 20 microns isn't ignored" {
  thickened = Placement.stretch(vec3(1.0, 1.0, 1000.0))
  cracked = Solid.combined(:union, slab(0.0, 0.01), slab(0.01000002, 0.01))
  expect Solid.placed(cracked, thickened).field(joint).high() > 0.0
  filmed = Solid.combined(:difference, slab(0.0, 0.01000002), slab(0.0, 0.01))
  expect Solid.placed(filmed, thickened).field(joint).low() < 0.0
}

test "stacked solids that are then stretched still have no crack" {
  stacked = Solid.combined(:union, slab(0.001, 0.102), slab(0.103, 0.09))
  expect Solid.placed(stacked, :stretch(vec3(1.0, 1.0, 100.0))).field(joint).high() < 0.0
}

test "a joint is seen from both sides, even if the region ends within its film" {
  stacked = Solid.combined(:union, slab(0.0, 9.99999997), slab(10.00000003, 9.0))
  (bottom, top) = each((9.0, 10.0), (10.0, 11.0))
  side = Extent { low: vec3(-1.0, -1.0, bottom), high: vec3(1.0, 1.0, top) }
  expect stacked.field(side.region()).high() < 0.0
}

test "a joint is seen when two solids end on it, and one of them is stretched" {
  stretched = Solid.placed(slab(0.0, 10.3), :stretch(vec3(7.0, 1.0, 1.0)))
  both = Solid.combined(:union, slab(0.1, 10.2), stretched)
  expect Solid.combined(:union, both, slab(10.3, 9.0)).field(joint).high() < 0.0
  expect Solid.combined(:union, both, slab(10.3000002, 9.0)).field(joint).high() > 0.0
}

test "solids that only touch along a line have no joint, even in a single cell" {
  radius = each(18.0, 500.0)
  drum = Solid.primitive(:cylinder(Cylinder { radius, height: 9.0, rounding: 0.0 }))
  pair = Solid.combined(:union, drum, :placed(drum, :move(vec3(2.0 * radius, 0.0, 0.0))))
  cell = Extent { low: vec3(radius - 5e-4, -5e-4, 1.0), high: vec3(radius + 5e-4, 5e-4, 1.001) }
  field = pair.field(cell.region())
  expect field.low() < 0.0 < field.high()
}
