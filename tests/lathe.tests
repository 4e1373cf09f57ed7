// Round bottles, stacked from cones, whose walls may thin out to nothing or be pierced. Where each
// leaks and what it holds come from school geometry, with none of the library's.

import math { pi }
import random
import ../bottle { Contents, Design, Report }

// The radii of the cavity and the body at one height. They change evenly from ring to ring.
data Ring { z: F64, inner: F64, outer: F64 }

// A bottle has a base below its first ring, and is open at its last.
fn any_rings(edit rng: random.Rng) -> List<Ring> {
  var rings = List<Ring>(), z = 3.0
  for at in 0..2 + rng.below(3) {
    inner = 2.0 + F64(rng.below(160)) / 8.0
    wall = match if at == 0 { 9 } else { rng.below(6) } {
      0 => F64(rng.below(3)) / -2.0
      1 => any_size(edit rng)
      else => 2.0
    }

    rings.push(Ring { z, inner, outer: inner + wall })
    z += 4.0 + F64(rng.below(100)) / 7.0
  }

  rings
}

// From 2 mm down to 2 microns.
fn any_size(edit rng: random.Rng) -> F64 { 2.0 / F64(1 << rng.below(11)) }

fn stack(rings: [Ring], radius: fn(Ring) -> F64) -> Text {
  var cones = List<Text>()
  for at in 1..rings.size {
    (a, b) = (rings[at - 1], rings[at])
    sizes = "bottom: {2.0 * radius(a)}, top: {2.0 * radius(b)}, height: {b.z - a.z}"
    cones.push("cone({sizes}).move(z: {a.z})")
  }

  cones.join(" + ")
}

// Returns the height at which the wall ends.
fn top_of_wall(rings: [Ring]) -> F64 {
  for at in 1..rings.size {
    (a, b) = (rings[at - 1], rings[at])
    (lower, upper) = (a.outer - a.inner, b.outer - b.inner)
    if upper <= 0.0 { return a.z + (b.z - a.z) * lower / (lower - upper) }
  }

  rings[rings.size - 1].z
}

// Returns the cavity's volume below a height, in microliters.
fn volume_below(rings: [Ring], height: F64) -> F64 {
  var volume = 0.0
  for at in 1..rings.size {
    (a, b) = (rings[at - 1], rings[at])
    depth = (height - a.z).clamp(0.0, b.z - a.z)
    top = a.inner + (b.inner - a.inner) * depth / (b.z - a.z)
    volume += pi * depth * (a.inner * a.inner + a.inner * top + top * top) / 3.0
  }

  volume
}

// Returns a level hole or slit that starts on the axis, and whose lowest point is at `floor`.
fn any_hole(edit rng: random.Rng, floor: F64) -> Text {
  size = any_size(edit rng)
  hole = if rng.below(2) == 0 {
    "cylinder(diameter: {size}, height: 30).turn(y: 90).move(z: {floor + size / 2.0})"
  } else {
    "box(width: 30, depth: {size}, height: {any_size(edit rng)}).move(x: 15, z: {floor})"
  }

  "{hole}.turn(z: {rng.below(24) * 15})"
}

// Expects a drawn bottle's true measures to be within the bounds. It's asked to hold a share of
// what it truly does.
fn checked_report(seed: u32, share: F64, budget: Int) -> Report {
  var rng = random.new(seed)
  rings = any_rings(edit rng)
  var body = "cylinder(diameter: 50, height: 3) + {stack(rings, ring => ring.outer)}"
  var cavity = stack(rings, ring => ring.inner), brim = top_of_wall(rings)
  if rng.below(2) == 0 {
    brim = 3.0 + (brim - 3.0) * (0.1 + 0.8 * rng.float())
    body.add(" - {any_hole(edit rng, brim)}")
  }

  (widened, raised) = (F64(2 + rng.below(4)) / 4.0, F64(rng.below(60) - 40))
  placed = "stretch(x: {widened}).turn(z: {rng.below(90)}).move(x: {rng.below(9)}, z: {raised})"
  design = Design.compile("body = ({body}).{placed}\ncavity = ({cavity}).{placed}")

  capacity = widened * volume_below(rings, brim)
  perfume_ul = (capacity * share).ceil().to_int() else panic("it's finite")
  report = design.measure([], Contents { perfume_ul, air_ul: 0 }, budget)

  // The tolerance is for this model's own rounding.
  microns = (brim + raised) * 1000.0
  expect F64(report.brim_um.low) - 1e-6 <= microns <= F64(report.brim_um.high) + 1e-6
  expect F64(report.capacity_ul.low) <= capacity <= F64(report.capacity_ul.high)
  if report.fill_height_um is some(height) {
    expect widened * volume_below(rings, F64(height.low) / 1000.0 - raised) < F64(perfume_ul)
    expect widened * volume_below(rings, F64(height.high) / 1000.0 - raised) >= F64(perfume_ul)
  }

  report
}

test "a round bottle is never promised more than it holds below its leak" (seed: u32, work: u8) {
  expect checked_report(seed, 1.001, 16_384 >> (work % 8)).verdict != :large_enough
}

// Bounds that said nothing would pass the test above. A very thin wall takes more work than this.
test "most round bottles are approved for half of what they hold" {
  approved =
    List.filled_by(20, seed => checked_report(u32(seed), 0.5, 16_384).verdict is :large_enough)
  expect approved.count(is_approved => is_approved) > 10
}
