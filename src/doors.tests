import random
import ./points { any_solid, any_triple, has }
import ./samples { centered_ball, drum }
import ./solid { Combination }

// It's off the axis, so that a ball's surface slopes within it.
fn column(bottom: grid.Microns, top: grid.Microns) -> Block {
  side = Span { low: 100, high: 900 }
  Block { x: side, y: side, z: Span { low: bottom, high: top } }
}

fn is_door(body: Solid, cavity: Solid, block: Block) -> Bool {
  look_at(body, cavity, block) is not none
}

test "a block that ends just at a flat mouth has its porch beyond that" {
  door = look_at(drum(20.0, 0.0, 50.0), drum(15.0, 5.0, 50.0), column(49_000, 50_000))
  expect door is some(found) and found.porch.z.low > 50_000
}

test "a block at a flat mouth is a door, unless there's a lid of a nanometer" {
  (top, is_open) = each((60.0, true), (50.0, true), (49.999999, false))
  block = column(49_000, each(50_000, 50_500))
  expect is_door(drum(20.0, 0.0, 50.0), drum(15.0, 5.0, top), block) == is_open
}

test "a block that has a mouth and a sealed room isn't a door" {
  cavity = Solid.combined(:union, drum(15.0, 5.0, 49.5), drum(15.0, 49.6, 60.0))
  block = column(49_000, 51_000)
  expect not is_door(drum(20.0, 0.0, 50.0), cavity, block)
  expect probe(drum(20.0, 0.0, 50.0), cavity, block) is none
}

test "a probe finds a mouth that's flush with a curved body, unless there's a lid of a nanometer" {
  (radius, microns) = each((3.0, 3000), (30.0, 30_000))
  (lid, is_open) = each((0.0, true), (1e-6, false))
  cavity = Solid.combined(:intersection, drum(2.0, -40.0, 40.0), centered_ball(radius - lid))
  block = each(column(microns - 700, microns + 300), column(-microns - 300, -microns + 700))
  expect not is_door(centered_ball(radius), cavity, block)
  expect (probe(centered_ball(radius), cavity, block) is not none) == is_open
}

test "a probe's porch is well clear of a curved mouth, but never beyond a film of glass" {
  cavity = Solid.combined(:intersection, drum(2.0, -40.0, 40.0), centered_ball(30.0))
  block = column(29_300, 30_300)
  expect probe(centered_ball(30.0), cavity, block) is some(far) and far.porch.z.low > 31_000

  gap = each(0.1, 0.5, 5.0)
  roofed = Solid.combined(:union, centered_ball(30.0), drum(9.0, 30.0 + gap, 30.000001 + gap))
  expect probe(roofed, cavity, column(29_300, 30_050)) is some(near)
    and F64(near.porch.z.high) <= (30.0 + gap) * 1000.0
}

// True unless the straight way from a point in the cavity ends at glass.
fn meets_no_glass(body: Solid, cavity: Solid, from: Triple, to: Triple) -> Bool {
  for step in 0..=200 {
    point = from.mix(to, F64(step) / 200.0)

    // A point that's just on a flush mouth may be rounded into the body, and out of the cavity.
    if not has(body, point + (to - from).normalize_or_zero() * 1e-9) { return true }
    if not has(cavity, point) { return false }
  }

  false
}

// Both ends are in microns.
fn is_free_of_glass(body: Solid, cavity: Solid, from: Triple, to: Triple) -> Bool {
  List
    .filled_by(200, step => from.mix(to, (F64(step) + 0.37) / 200.0) / 1000.0)
    .all(point => has(cavity, point) or not has(body, point))
}

fn any_point(block: Block, edit rng: random.Rng) -> Triple {
  (cut.middle_of(block) + cut.half_of(block) * any_triple(edit rng, -1.0, 1.0)) / 1000.0
}

// The proofs of the capacity take this for granted.
test "the model can always get from a door to the outside" (seed: u32) {
  var rng = random.new(seed)
  body = any_solid(edit rng, rng.below(3))
  cavity = Solid.combined(Combination.all[rng.below(3)], any_solid(edit rng, rng.below(3)), body)
  var block = cut.grid_around(cavity.extent() else return) else panic("it's small")
  while block.cells() > 1 {
    if look_at(body, cavity, block) is some(Door { porch, .. }) {
      expect is_free_of_glass(body, cavity, cut.middle_of(block), cut.middle_of(porch))
      (from, to) = (any_point(block, edit rng), any_point(block, edit rng))
      if has(cavity, from) and not has(body, to) { expect meets_no_glass(body, cavity, from, to) }
    }

    if probe(body, cavity, block) is some(Door { block: cell, porch }) {
      expect not has(body, any_point(porch, edit rng))
      expect is_free_of_glass(body, cavity, cut.middle_of(cell), cut.middle_of(porch))

      // The line is as long as the block, and the probe looks a little beyond its end.
      (from, reach) = (cut.middle_of(cell) / 1000.0, (cut.half_of(block) + 0.5) / 500.0)
      steps = [vec3(reach.x, 0.0, 0.0), vec3(0.0, reach.y, 0.0), vec3(0.0, 0.0, reach.z)]
      expect has(cavity, any_point(cell, edit rng))
      expect (steps + steps.map(step => -step)).any(
        step => meets_no_glass(body, cavity, from, from + step)
      )
    }

    (first, second) = block.halves(block.longest_axis())
    (one, other) = if rng.below(2) == 0 { (first, second) } else { (second, first) }
    field = cavity.field(cut.region_of(one))
    block = if field.low() < 0.0 < field.high() { one } else { other }
  }
}
