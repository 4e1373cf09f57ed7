// Bottles with room that perfume can't be poured into, or only just can. The true values come from
// school geometry, and are in microliters and microns.

import math { pi }
import random
import ../bottle
import ../src/bounds { Bounds }
import ../src/true_values { has }
import ./helpers { measure_one }

fn vial(gap: F64, cavity: Str = "chamber + bore") -> Text {
  """
    dimension gap = {gap} from -1 to 2
    body = cylinder(diameter: 44, height: 75)
    chamber = cylinder(diameter: 36, height: 55).move(z: 5)
    bore = cylinder(diameter: 10, height: 30).move(z: 60 + gap)
    cavity = {cavity}
    """
}

test "a chamber that's cut off from the neck doesn't count" {
  report = measure_one(vial(1.0), 50_000)
  expect report.verdict == :too_small and report.fill_height_um is none
  expect has(report.capacity_ul, 1099.56)
  expect has(report.brim_um, 75_000.0) and has(report.glass_ul, 56_957.07)
}

test "a chamber that's cut off from the neck doesn't lower the fill line" {
  report = measure_one(vial(1.0), 500, 100)
  expect report.verdict == :large_enough and has(report.fill_height_um, 67_366.20)
}

test "a neck that meets or overlaps the chamber is joined to it" {
  report = measure_one(vial(each(0.0, -1.0)), 50_000)
  expect report.verdict == :large_enough
  expect has(report.capacity_ul, 57_161.28) and has(report.fill_height_um, 54_121.90)
}

test "a film of a micron under the neck is never poured through" {
  report = measure_one(vial(0.001), 50_000, budget: each(1, 64, 4096, 262_144))
  expect report.verdict != :large_enough and has(report.capacity_ul, 1178.02)
}

test "a stray piece of cavity lowers the brim, and the chamber still counts below it" {
  stray = "chamber + bore + box(width: 2, depth: 2, height: 2).move(x: 40, z: 20)"
  (perfume_ul, verdict) = each((50_000, bottle.Verdict.too_small), (10_000, :large_enough))
  report = measure_one(vial(-1.0, stray), perfume_ul)
  expect report.verdict == verdict
  expect has(report.brim_um, 20_000.0) and has(report.capacity_ul, 15_268.14)
}

test "a bottle with no mouth holds nothing" {
  report = measure_one(vial(1.0, "chamber"), 50_000)
  expect report.verdict == :too_small and report.fill_height_um is none
  expect report.capacity_ul == Bounds { low: 0, high: 0 }
}

const bubble = """
  body = cylinder(diameter: 44, height: 90)
  cavity = sphere(diameter: 30).move(z: 4) + cylinder(diameter: 36, height: 60).move(z: 45)
  """

test "a bubble in the base is neither capacity nor glass, and its cells are the cavity's" {
  report = measure_one(bubble, 50_000)
  expect report.verdict == :too_small
  expect has(report.capacity_ul, 45_804.42) and has(report.glass_ul, 76_906.19)
  expect report.cavity_cells.inside + report.cavity_cells.undecided >= 75_209 * 1_000_000_000
}

test "a bubble in the base doesn't lower the fill line" {
  report = measure_one(bubble, 30_000)
  expect report.verdict == :large_enough and has(report.fill_height_um, 74_473.14)
}

fn block_with(cavity: Str) -> Text {
  """
    body = box(width: 60, depth: 60, height: 50)
    well = box(width: 20, depth: 20, height: 60).move(z: 5)
    room = box(width: 20, depth: 20, height: 40).move(z: 5)
    cavity = {cavity}
    """
}

test "two chambers that each have a mouth both count" {
  report = measure_one(block_with("well.move(x: -14) + well.move(x: 14)"), 30_000)
  expect report.verdict == :large_enough
  expect has(report.capacity_ul, 36_000.0) and has(report.fill_height_um, 42_500.0)
}

test "a sealed room beside a well doesn't count" {
  report = measure_one(block_with("well.move(x: -14) + room.move(x: 14)"), 30_000)
  expect report.verdict == :too_small and has(report.capacity_ul, 18_000.0)
}

test "a room counts if a channel leads to it" {
  channel = "box(width: 10, depth: 2, height: 2).move(z: 43)"
  report = measure_one(block_with("well.move(x: -14) + room.move(x: 14) + {channel}"), 30_000)
  expect report.verdict == :large_enough
  expect has(report.capacity_ul, 34_032.0) and has(report.fill_height_um, 42_500.0)
}

test "a room that only touches a well along an edge is never poured into" {
  description = block_with("well.move(x: -10, y: -10) + room.move(x: 10, y: 10)")
  report = measure_one(description, 30_000, budget: each(1, 64, 4096, 262_144))
  expect report.verdict != :large_enough and has(report.capacity_ul, 18_000.0)
}

// In each of these, the doubt that holds up the chamber has next to no volume.
test "a small budget is enough for a joint on a block's face, and for a wall between boxes" {
  stacked = vial(0.0, "chamber + cylinder(diameter: 10, height: 55).move(z: 60)")
  expect measure_one(stacked, 50_000, budget: 16_384).verdict == :large_enough
  walled = block_with("well.move(x: -14) + room.move(x: 14)")
  expect measure_one(walled, 30_000, budget: 16_384).verdict == :too_small
}

test "a neck of a twentieth of a millimeter is never taken for a wall, and is found in the end" {
  narrow = vial(0.0, "chamber + cylinder(diameter: 0.05, height: 30).move(x: 3, z: 59)")
  expect measure_one(narrow, 50_000, budget: 4096).verdict == :undecided
  expect measure_one(narrow, 50_000).verdict == :large_enough
}

test "a film of a tenth of a millimeter is found" {
  expect measure_one(vial(0.1), 50_000).verdict == :too_small
}

test "a film under a tenth of a nanometer doesn't exist, even on a block's face" {
  stacked = vial(0.0, "chamber + cylinder(diameter: 10, height: 55).move(z: 60.00000009)")
  report = measure_one(stacked, 50_000, budget: 32_768)
  expect report.verdict == :large_enough and has(report.capacity_ul, 57_161.28)
}

test "a room that only touches a well along a line or at a point is never poured into" {
  room = each("cylinder(diameter: 28, height: 40)", "sphere(diameter: 28)")
  well = "cylinder(diameter: 28, height: 60).move(x: -14, z: 5)"
  report = measure_one(block_with("{well} + {room}.move(x: 14, z: 5)"), 30_000)
  expect report.verdict != :large_enough and has(report.capacity_ul, pi * 14.0 * 14.0 * 45.0)
}

// The left half of this body is only 30 mm tall, so that's the brim of a well there.
fn stepped(cavity: Str) -> Text {
  notch = "box(width: 60, depth: 70, height: 50).move(x: -30, z: 30)"
  block_with("well.move(x: -14) + {cavity}").replace("height: 50)\n", "height: 50) - {notch}\n")
}

test "a room that rises above the brim only counts if it has a mouth or a passage" {
  // This bends up over the brim from the top of the room, and comes down again to the well.
  siphon = "box(width: 8, depth: 2, height: 2).move(x: 5, z: 46)"
    + " + box(width: 1, depth: 2, height: 28).move(x: 1.5, z: 20)"
    + " + box(width: 2, depth: 2, height: 4).move(x: 8, z: 44)"
    + " + box(width: 7, depth: 2, height: 2).move(x: -1.5, z: 20)"
  (cavity, capacity) = each(
    ("room.move(x: 14)", 10_000.0),
    ("well.move(x: 14)", 20_000.0),
    ("room.move(x: 14) + {siphon}", 20_040.0),
  )

  report = measure_one(stepped(cavity), 15_000, 0, 65_536)
  expect has(report.brim_um, 30_000.0) and has(report.capacity_ul, capacity)
  expect report.verdict == if capacity > 15_000.0 { :large_enough } else { :too_small }
}

test "a mouth that's flush with a curved body is an opening" {
  flask = """
    body = sphere(diameter: 60)
    cavity = (sphere(diameter: 50).move(z: 5) + cylinder(diameter: 8, height: 50).move(z: 40)) & body
    """

  expect measure_one(flask, 60_000, budget: 16_384).verdict == :large_enough
}

test "a cutter that's wider than the side that it cuts needs only a small budget" {
  jar = """
    body = cylinder(diameter: 40, height: 70)
    cavity = cylinder(diameter: 34, height: 90) - cylinder(diameter: 35, height: 6)
    """

  report = measure_one(jar, budget: 16_384)
  expect report.verdict == :large_enough and has(report.capacity_ul, 58_106.90)
}

test "a ball counts just if it overlaps the well, however the bottle is turned" (seed: u32) {
  var rng = random.new(seed)
  (radius, gap) = (3.0 + F64(rng.below(8)), F64(rng.below(3) - 1) / F64(1 << rng.below(12)))
  widened = F64(2 + rng.below(4)) / 4.0
  placed = "stretch(y: {widened}).turn(z: {rng.below(24) * 15})"
  description = """
    well = box(width: 10, depth: 30, height: 60).move(x: -5, z: 5)
    ball = sphere(diameter: {2.0 * radius}).move(x: {radius + gap}, z: 10)
    body = box(width: 60, depth: 60, height: 50).{placed}
    cavity = (well + ball).{placed}
    """

  // The well cuts a cap from a ball that overlaps it.
  cap = pi * gap * gap * (radius + gap / 3.0)
  ball = if gap < 0.0 { 4.0 * pi * radius * radius * radius / 3.0 - cap } else { 0.0 }
  report = measure_one(description, 1, 0, 16_384 >> rng.below(4))
  expect has(report.capacity_ul, (13_500.0 + ball) * widened)
}
