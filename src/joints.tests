import random
import vectors { vec3 }
import ./linear { Triple }
import ./points { has }
import ./primitive { Cone, Cuboid, Cylinder }
import ./region { Extent, Turn }
import ./solid { Combination }

fn brick(low: Triple, high: Triple) -> Solid {
  middle = (low + high) / 2.0
  box = Solid.primitive(:box(Cuboid { size: high - low, rounding: 0.0 }))
  :placed(box, :move(vec3(middle.x, middle.y, low.z)))
}

const around_origin = Extent { low: vec3(-1.0, -1.5, -1.0), high: vec3(2.0, 1.0, 1.0) }.region()

// Two bricks side by side, with a gap between them, under a third.
fn tee(gap: F64, top: Solid = brick(vec3(-9.0, -9.0, 0.0), vec3(9.0, 9.0, 9.0))) -> Solid {
  left = brick(vec3(-9.0, -9.0, -9.0), vec3(0.0, 9.0, 0.0))
  right = brick(vec3(gap, -9.0, -9.0), vec3(9.0, 9.0, 0.0))
  :combined(:union, :combined(:union, left, top), right)
}

test "three solids that meet along an edge have no crack" {
  top = each(
    Solid.primitive(:cylinder(Cylinder { radius: 9.0, height: 9.0, rounding: 0.0 })),
    :primitive(:cone(Cone { bottom_radius: 9.0, top_radius: 5.0, height: 9.0 })),
    :primitive(:box(Cuboid { size: vec3(18.0, 18.0, 9.0), rounding: 2.0 })),
  )

  expect field(tee(0.0, top), around_origin).high() < 0.0
}

test "a crack that's just over a tenth of a nanometer is one, even if a stretch made it so" {
  by = each(1.0, 1000.0)
  expect field(:placed(tee(1.1e-7 / by), :stretch(vec3(by, 1.0, 1.0))), around_origin).high() > 0.0
}

test "rounded edges that meet leave a channel" {
  size = vec3(18.0, 18.0, 9.0)
  (sharp, round) = each(
    (
      Solid.primitive(:box(Cuboid { size, rounding: 0.0 })),
      Solid.primitive(:box(Cuboid { size, rounding: 0.1 })),
    ),
    (
      :primitive(:cylinder(Cylinder { radius: 9.0, height: 9.0, rounding: 0.0 })),
      :primitive(:cylinder(Cylinder { radius: 9.0, height: 9.0, rounding: 0.1 })),
    ),
  )

  edge = Extent { low: vec3(8.9, -1e-4, -0.1), high: vec3(9.1, 1e-4, 0.1) }.region()
  expect field(:combined(:difference, sharp, round), edge).low() < 0.0
}

// Each brick has faces that pass through the origin, or a nanometer to one side of it.
fn any_bricks(edit rng: random.Rng, depth: Int) -> Solid {
  if depth > 0 {
    (a, b) = (any_bricks(edit rng, depth - 1), any_bricks(edit rng, rng.below(depth)))
    return :combined(Combination.all[max(0, rng.below(5) - 2)], a, b)
  }

  var low = [-9.0; 3], high = [9.0; 3]
  for axis in 0..3 {
    face = [0.0, 0.0, 0.0, 1e-6, -1e-6][rng.below(5)]
    match rng.below(4) {
      0 => low[axis] = face
      1 => high[axis] = face
      else => {}
    }
  }

  brick(vec3(low[0], low[1], low[2]), vec3(high[0], high[1], high[2]))
}

test "no crack or film of a nanometer is taken for a joint" (seed: u32) {
  var rng = random.new(seed)
  places = [-0.5, -5e-7, 5e-7, 0.5]
  for _ in 0..20 {
    bricks = any_bricks(edit rng, 4)
    found = field(:placed(bricks, :turn(Turn(rng.below(3), rng.float() * 90.0))), around_origin)
    for at in 0..64 {
      is_inside = has(bricks, vec3(places[at % 4], places[at / 4 % 4], places[at / 16]))
      expect if is_inside { found.low() < 0.0 } else { found.high() > 0.0 }
    }
  }
}
