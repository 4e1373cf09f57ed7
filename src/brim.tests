import random
import vectors { vec3 }
import ./linear { Triple }
import ./points { any_solid, any_triple, has }
import ./primitive { Sphere }
import ./region { Placement, Turn }
import ./samples { drum }
import ./solid { Combination }

// Expects the true height to be within the bounds all the way, and returns the last bounds' width.
fn final_doubt(body: Solid, cavity: Solid, mm: F64) -> Int {
  extent = cavity.extent() else panic("the cavity isn't empty")
  var search = BrimSearch(body, cavity, cut.grid_around(extent) else panic("the cavity is small"))
  for round in 0..=15 {
    search.refine(1 << round)
    expect F64(search.height().low) <= mm * 1000.0 <= F64(search.height().high)
  }

  search.height().high - search.height().low
}

test "the brim of a cup is its top, even if its wall is thin" {
  inner_radius = each(15.0, 19.8)
  expect final_doubt(drum(20.0, 0.0, 50.0), drum(inner_radius, 5.0, each(50.0, 60.0)), 50.0) <= 2
}

test "the joint between stacked solids doesn't leak" {
  body = Solid.combined(:union, drum(20.0, 0.0, 20.1), drum(18.0, 20.1, 50.0))
  expect final_doubt(body, drum(15.0, 5.0, 60.0), 50.0) <= 2
}

test "a cavity that reaches the base leaks there" {
  bottom = each(0.0, -1.0)
  expect final_doubt(drum(20.0, 0.0, 50.0), drum(15.0, bottom, 60.0), bottom) <= 2
}

test "a block on an open base or mouth is seen to be open, however each solid is stretched" (
  tenths: [u8; 4],
) {
  by = [0, 1, 2, 3].map(at => F64(1 + Int(tenths[at])) / 10.0)
  (bottom, top, brim) = each((0.0, 60.0, 0), (5.0, 50.0, 50_000))
  body = Solid.placed(drum(20.0 / by[0], 0.0, 50.0 / by[1]), :stretch(vec3(by[0], by[0], by[1])))
  cavity = Solid.placed(
    drum(15.0 / by[2], bottom / by[3], top / by[3]),
    :stretch(vec3(by[2], by[2], by[3])),
  )

  side = Span { low: -5, high: 5 }
  block = Block { x: side, y: side, z: Span { low: brim - 3, high: brim + 7 } }
  expect look_at(body, cavity, block)?.certain is some(height) and brim <= height <= brim + 1
}

test "a wall of no thickness is never taken to be sealed" {
  _ = final_doubt(drum(20.0, 0.0, 50.0), drum(20.0, 5.0, 60.0), 5.0)
}

test "a base thinner than an atom leaks, and one of a nanometer doesn't, however it's stretched" {
  (base, brim) = each((2e-8, 0.0), (1e-6, 50.0))
  by = each(1.0, 1000.0, 0.001)
  stretch = Placement.stretch(vec3(by, by, by))
  (body, cavity) = (drum(20.0 / by, 0.0, 50.0 / by), drum(15.0 / by, base / by, 60.0 / by))
  _ = final_doubt(:placed(body, stretch), :placed(cavity, stretch), brim)
}

// The proof that no leak is missed takes this for granted.
test "no block that touches an opening is called sealed" {
  (body, cavity) = (drum(20.0, 0.0, 50.0), drum(15.0, 0.0, 60.0))
  side = Span { low: 0, high: each(1, 1000, 20_000) }
  z = each(side, Span { low: -side.high, high: 0 }, Span { low: -1, high: side.high })
  expect look_at(body, cavity, Block { x: side, y: side, z }) is some(seen) and seen.lowest <= 0
}

test "a pinhole is found" {
  pin = Solid.placed(
    :placed(drum(0.01, 0.0, 30.0), :turn(Turn(1, 90.0))),
    :move(vec3(0.0, 0.0, 17.0)),
  )
  cavity = Solid.combined(:union, drum(15.0, 5.0, 60.0), pin)
  expect final_doubt(drum(20.0, 0.0, 50.0), cavity, 16.99) <= 20
}

test "a ball that bulges through the wall leaks where they meet" {
  ball = Solid.placed(:primitive(:sphere(Sphere { radius: 25.0 })), :move(vec3(0.0, 0.0, 5.0)))
  expect final_doubt(drum(20.0, 0.0, 50.0), ball, 15.0) <= 200
}

test "a tilted cup spills over the low side of its mouth" {
  tilt = Turn(0, 30.0)
  (body, cavity) = (drum(20.0, 0.0, 50.0), drum(15.0, 5.0, 60.0))
  expect final_doubt(
    :placed(body, :turn(tilt)),
    :placed(cavity, :turn(tilt)),
    50.0 * tilt.cosine - 7.5,
  ) <= 5
}

test "a mouth is found even if it lies just where the grid is split" {
  expect final_doubt(drum(20.0, 0.0, 50.0), drum(15.0, 5.0, 65.0), 50.0) <= 2
}

// Walks down through the points that are in the cavity and not in the body, if it finds any.
fn low_spill(body: Solid, cavity: Solid, edit rng: random.Rng) -> Triple? {
  extent = try cavity.extent()
  var lowest: Triple? = none
  for step in 0..1000 {
    point = if step >= 300 and lowest is some(best) {
      best + any_triple(edit rng, -1.0, 1.0) * (F64(500 - step) / 50.0).exp2()
    } else {
      extent.low + (extent.high - extent.low) * any_triple(edit rng, 0.0, 1.0)
    }

    is_lower = point.z < (lowest?.z else F64.infinity())
    if is_lower and has(cavity, point) and not has(body, point) { lowest = point }
  }

  lowest
}

test "no point that spills is below the brim, whatever the solids" (seed: u32) {
  var rng = random.new(seed)
  cavity = any_solid(edit rng, rng.below(3))

  // The cavity stands in a block of glass that has some other solid joined to it or cut from it.
  block = drum(100.0, -100.0, 5.0 + 10.0 * rng.float())
  how = if rng.below(2) == 0 { Combination.union } else { :difference }
  body = Solid.combined(how, block, any_solid(edit rng, rng.below(3)))
  spill = low_spill(body, cavity, edit rng) else return

  around = cut.grid_around(cavity.extent() else panic("it has a point")) else panic("it's small")
  var search = BrimSearch(body, cavity, around)
  search.refine(3000)
  expect F64(search.height().low) <= spill.z * 1000.0
}
