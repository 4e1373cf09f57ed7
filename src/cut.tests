import random
import ./points { any_solid, any_triple, has }

fn in_mm(block: Block, at: Triple) -> Triple {
  (middle_of(block) + half_of(block) * at) / microns_per_mm
}

fn is_under(side: HalfSpace, mm: Triple) -> Bool {
  Normal { x, y, z } = side.normal
  vec3(F64(x), F64(y), F64(z)).dot(mm * microns_per_mm) <= F64(side.limit)
}

fn expect_agreement(solid: Solid, found: Cut, point: Triple) {
  match found {
    :inside => { expect has(solid, point) }
    :outside => { expect not has(solid, point) }
    :undecided(slab) => if has(solid, point) {
      expect is_under(slab.maybe_inside(), point)
    } else {
      expect not is_under(slab.surely_inside(), point)
    }
  }
}

// The proofs of the bounds take this for granted.
test "a block's cut agrees with the model, down to single cells on the surface" (seed: u32) {
  var rng = random.new(seed)
  solid = any_solid(edit rng, rng.below(4))
  var block = grid_around(solid.extent() else return) else panic("it's small")
  while block.cells() > 1 {
    cuts = [
      Cut.of(solid.field(region_of(block)), block),
      Cut.of(field_with_faces(solid, block), block),
    ]

    // The walk halves the way from a point inside to one outside, and so closes in on the surface.
    var inner: Triple? = none, outer: Triple? = none
    for step in 0..20 {
      point = if step >= 8 and inner is some(a) and outer is some(b) {
        (a + b) / 2.0
      } else {
        in_mm(block, any_triple(edit rng, -1.5, 1.5).map(t => t.clamp(-0.9999, 0.9999)))
      }

      for found in cuts { expect_agreement(solid, found, point) }
      if has(solid, point) { inner = point } else { outer = point }
    }

    (first, second) = block.halves(block.longest_axis())
    (one, other) = if rng.below(2) == 0 { (first, second) } else { (second, first) }
    block = if Cut.of(solid.field(region_of(one)), one) is :undecided(_) { one } else { other }
  }
}

test "a slab's planes are rounded away from the surface" {
  side = Span { low: 0, high: 2 }

  // The surface is x + y + z = 2.5, and each slope is scaled to 262,143.
  found = Cut.of(linear.sloping(0.5, vec3(1.0, 1.0, 1.0)), Block { x: side, y: side, z: side })
  expect found is :undecided(slab) and (slab.inner_limit, slab.outer_limit) == (655_357, 655_358)
}

test "a height is rounded outward to the nearest microns, within a meter" {
  (mm, low, high) = each(
    (66.0, 66_000, 66_000),
    (0.0, 0, 0),
    (1.0005, 1000, 1001),
    (1e-300, 0, 1),
    (1000.5, max_microns, max_microns + 1),
    (F64.max_value(), max_microns, max_microns + 1),
    // As doubles, these are a hair over and a hair under what's written.
    (6.2, 6200, 6201),
    (6.1, 6099, 6100),
  )

  expect microns_around(mm) == Bounds { low, high }
  expect microns_around(-mm) == Bounds { low: -high, high: -low }
}
