// Bottles made of boxes whose corners are on a lattice. Listing their cubes gives each measure
// exactly, with none of the library's geometry. Faces coincide everywhere, as do the grid's splits.

import random
import ../bottle { Contents, Design, RangeReport, Report }
import ../src/bounds { Bounds }
import ../src/numbers { Range }

// A cube of the lattice, by its lowest corner.
type Cube = [Int; 3]

// A solid, both as a description and as its cubes.
data Model { text: Text, cubes: Set<Cube> }

// The description's `pitch` is the side of a cube.
fn box_between(low: Cube, high: Cube, is_stretched: Bool = false) -> Model {
  var cubes = Set<Cube>()
  for x in low[0]..high[0] {
    for y in low[1]..high[1] {
      for z in low[2]..high[2] { cubes.add([x, y, z]) }
    }
  }

  sides = [0, 1, 2].map(axis => high[axis] - low[axis])
  form = if is_stretched {
    "box(width: pitch, depth: pitch, height: pitch)"
      + ".stretch(x: {sides[0]}, y: {sides[1]}, z: {sides[2]})"
  } else {
    "box(width: {sides[0]} * pitch, depth: {sides[1]} * pitch, height: {sides[2]} * pitch)"
  }

  middle = "x: {low[0] + high[0]} * pitch / 2, y: {low[1] + high[1]} * pitch / 2"
  Model { text: "{form}.move({middle}, z: {low[2]} * pitch)", cubes }
}

fn Model.plus(self, other: Model) -> Model {
  Model { text: "({@text} + {other.text})", cubes: @cubes.union(other.cubes) }
}

fn Model.minus(self, other: Model) -> Model {
  Model { text: "({@text} - {other.text})", cubes: @cubes.difference(other.cubes) }
}

fn Model.overlap(self, other: Model) -> Model {
  Model { text: "({@text} & {other.text})", cubes: @cubes.intersection(other.cubes) }
}

fn Model.on_its_side(self) -> Model {
  cubes = Set.of(@cubes.keys().map(cube => [cube[0], -1 - cube[2], cube[1]]))
  Model { text: "{@text}.turn(x: 90)", cubes }
}

// Draws a box, and a larger one that has a wall around it on most sides.
fn any_room(edit rng: random.Rng) -> (Model, Model) {
  var low = [0; 3], high = [0; 3], outer_low = [0; 3], outer_high = [0; 3]
  for axis in 0..3 {
    low[axis] = rng.below(3) - 2
    high[axis] = low[axis] + 1 + rng.below(2 - low[axis])
    outer_low[axis] = low[axis] - Int(rng.below(8) > 0)
    outer_high[axis] = high[axis] + Int(rng.below(8) > 0)
  }

  (box_between(outer_low, outer_high, rng.below(4) == 0), box_between(low, high, rng.below(4) == 0))
}

// Returns a body and a cavity.
fn any_bottle(edit rng: random.Rng, depth: Int) -> (Model, Model) {
  if depth == 0 { return any_room(edit rng) }
  (body, cavity) = any_bottle(edit rng, depth - 1)
  (outer, inner) = any_bottle(edit rng, rng.below(depth))
  match rng.below(8) {
    0 => (body.on_its_side(), cavity.on_its_side())
    1 => (body.overlap(outer), cavity.overlap(inner))
    2 => (body.minus(inner), cavity.minus(outer))
    3 => (body.minus(inner).plus(inner), cavity)
    4 => (body.plus(body), cavity.overlap(cavity))
    else => (body.plus(outer), cavity.plus(inner))
  }
}

// Cubes share a face if they differ along one axis, an edge if along two, and a corner if along
// all.
type Contact = face | corner

fn touching(cube: Cube, contact: Contact) -> List<Cube> {
  List
    .filled_by(27, step => [step % 3 - 1, step / 3 % 3 - 1, step / 9 - 1])
    .filter(by => contact is :corner or by.count(step => step != 0) <= 1)
    .map(by => [cube[0] + by[0], cube[1] + by[1], cube[2] + by[2]])
}

// Returns the lowest level at which a cube of the cavity touches one that isn't in the body.
fn lowest_opening(body: Model, cavity: Model) -> Int? {
  var levels = List<Int>()
  for cube in cavity.cubes {
    for near in touching(cube, :corner) {
      if not body.cubes.has(near) { levels.push(max(cube[2], near[2])) }
    }
  }

  levels.min()
}

// Returns the cubes that can be reached from those that are pending, through those that are free.
fn flooded(take pending: List<Cube>, passage: Contact, is_free: fn(Cube) -> Bool) -> Set<Cube> {
  var cubes = Set<Cube>()
  while pending.pop() is some(cube) {
    if is_free(cube) and cubes.add(cube) { pending.append(touching(cube, passage)) }
  }

  cubes
}

// Returns the open air, as far as a cube beyond both solids.
fn open_air(body: Model, cavity: Model, passage: Contact) -> Set<Cube> {
  all = body.plus(cavity).cubes.keys()
  low = [0, 1, 2].map(axis => (all.map(cube => cube[axis]).min() else 0) - 1)
  high = [0, 1, 2].map(axis => (all.map(cube => cube[axis]).max() else 0) + 1)
  flooded([[low[0], low[1], low[2]]], passage, cube => {
    not body.cubes.has(cube) and [0, 1, 2].all(axis => low[axis] <= cube[axis] <= high[axis])
  })
}

// Returns the cubes of the cavity that can be reached from the open air, given the least contact
// that makes an opening and the least that makes a passage.
fn poured_into(body: Model, cavity: Model, opening: Contact, passage: Contact) -> Model {
  air = open_air(body, cavity, passage)
  mouths = cavity.cubes.keys().filter(cube => touching(cube, opening).any(near => air.has(near)))
  Model { text: "", cubes: flooded(mouths, passage, cube => cavity.cubes.has(cube)) }
}

// Returns the volume below a height, in cubic microns.
fn Model.volume_below(self, microns: Int, pitch: Int) -> Int {
  @cubes.keys().sum(cube => pitch * pitch * (microns - cube[2] * pitch).clamp(0, pitch))
}

const microliter = 1_000_000_000

// What a bottle's cubes say of it, whatever their pitch. `opening` is a level of the lattice.
data Counted { opening: Int?, room: Model, glass: Model }

fn Counted.of(body: Model, cavity: Model) -> Counted {
  Counted {
    opening: lowest_opening(body, cavity),
    room: poured_into(body, cavity, :corner, :face),
    glass: body.minus(cavity),
  }
}

// The bounds of either kind of report, and the perfume that it was asked about.
data Reported { capacity: Bounds, glass: Bounds, brim: Bounds, fill: Bounds?, perfume_ul: Int }

// Expects the true measures to be within the bounds. The pitch and the fill limit are in microns.
fn Counted.expect_within(self, reported: Reported, pitch: Int, limit: Int? = none) {
  Reported { capacity, glass, brim, fill, perfume_ul } = reported
  if @opening is some(level) { expect brim.low <= level * pitch <= brim.high }

  top = (@opening else 99) * pitch
  true_capacity = @room.volume_below(min(top, limit else top), pitch)
  expect capacity.low * microliter <= true_capacity <= capacity.high * microliter

  true_glass = @glass.volume_below(99 * pitch, pitch)
  expect glass.low * microliter <= true_glass <= glass.high * microliter

  if fill is some(height) {
    expect @room.volume_below(height.low, pitch) < perfume_ul * microliter
    expect @room.volume_below(height.high, pitch) >= perfume_ul * microliter
  }
}

// Measures one bottle, and expects its true measures to be within the bounds.
fn checked_report(
  body: Model,
  cavity: Model,
  pitch: Int,
  perfume_ul: Int,
  budget: Int,
  limit: Int? = none,
) -> Report {
  var description = "pitch = {pitch} / 1000\nbody = {body.text}\ncavity = {cavity.text}"
  if limit is some(microns) { description.add("\nfill_limit = {microns} / 1000") }
  report = Design.compile(description).measure([], Contents { perfume_ul, air_ul: 0 }, budget)

  Report { capacity_ul: capacity, glass_ul: glass, brim_um: brim, fill_height_um: fill, .. } =
    report
  Counted.of(body, cavity)
    .expect_within(Reported { capacity, glass, brim, fill, perfume_ul }, pitch, limit)
  report
}

fn reported_over(design: Design, ranges: [Range], budget: Int) -> Reported {
  perfume_ul = 20
  RangeReport { capacity_ul: capacity, glass_ul: glass, brim_um: brim, fill_height_um: fill, .. } =
    design.measure_ranges([], ranges, Contents { perfume_ul, air_ul: 0 }, budget)
  Reported { capacity, glass, brim, fill, perfume_ul }
}

fn check_drawn_bottle(seed: u32, budget: Int) {
  var rng = random.new(seed)
  (body, cavity) = any_bottle(edit rng, rng.below(4))
  if body.cubes.is_empty() or cavity.cubes.is_empty() { return }

  // With a pitch of a few microns, the search gets down to single cells.
  pitch = [2, 3, 1000, 5000][rng.below(4)]
  _ = checked_report(body, cavity, pitch, 1 + rng.below(8) * pitch / 40, budget)
}

test "a bottle of boxes has its true measures within the bounds" (seed: u32, work: u8) {
  check_drawn_bottle(seed, 1 << (work % 13))
}

test "bottles of boxes whose pitch ranges have their true measures within the bounds" (seed: u32) {
  set_time_limit(120s)
  var rng = random.new(seed)
  (body, cavity) = if rng.below(2) == 0 {
    any_warren(edit rng)
  } else {
    any_bottle(edit rng, rng.below(3))
  }

  if body.cubes.is_empty() or cavity.cubes.is_empty() { return }
  check_pitches(body, cavity, 5000 + [2, 100, 1000][rng.below(3)], 8192)
}

// Expects the true measures to be within the bounds for all pitches from 5,000 microns to `most`.
fn check_pitches(body: Model, cavity: Model, most: Int, budget: Int) {
  design =
    Design.compile("dimension pitch = 5 from 5 to 6\nbody = {body.text}\ncavity = {cavity.text}")
  ranges = [Range { name: "pitch", low: 5.0, high: F64(most) / 1000.0 }]
  (reported, counted) = (reported_over(design, ranges, budget), Counted.of(body, cavity))
  for pitch in [5000, (5000 + most) / 2, most] { counted.expect_within(reported, pitch) }
}

// Returns the same solid, put together from pieces that meet on faces, edges and corners.
fn Model.reassembled(self, edit rng: random.Rng) -> Model {
  var whole = self
  for _ in 0..rng.below(3) {
    (_, piece) = any_room(edit rng)
    whole = whole.minus(piece).plus(@overlap(piece))
  }

  whole
}

test "no leak is suspected below a bottle's lowest opening, however its boxes meet" (seed: u32) {
  var rng = random.new(seed)
  (body, cavity) = any_bottle(edit rng, rng.below(3))
  if body.cubes.is_empty() or cavity.cubes.is_empty() { return }

  report = checked_report(body.reassembled(edit rng), cavity.reassembled(edit rng), 5000, 1, 8192)
  top = 1 + (cavity.cubes.keys().map(cube => cube[2]).max() else panic("it has a cube"))
  expect report.brim_um.low > (lowest_opening(body, cavity) else top) * 5000 - 2500
}

// Returns chambers and rods that may meet, and may rise to a level of 5 or beyond.
fn any_rods(edit rng: random.Rng) -> Model {
  rooms = List.filled_by(2 + rng.below(6), _ => {
    low = [rng.below(5), rng.below(2), rng.below(5)]
    var sides = [1 + rng.below(2), 1, 1]
    sides[rng.below(3)] += rng.below(3)
    high = [min(low[0] + sides[0], 5), min(low[1] + sides[1], 2), low[2] + sides[2]]
    box_between(low, high, rng.below(4) == 0)
  })

  var all = rooms[0]
  for room in rooms[1..] { all = all.plus(room) }
  all
}

// Returns a block of glass, with rods of cavity that may reach its top.
fn any_warren(edit rng: random.Rng) -> (Model, Model) {
  cavity = any_rods(edit rng)

  // A notch in the top gives some mouths a lower brim than others.
  body = box_between([-1, -1, -1], [6, 3, 5])
  (body.minus(box_between([3 + rng.below(4), -1, 3], [7, 3, 5])), cavity)
}

test "just the room that's joined to an opening is counted, in a warren of boxes" (seed: u32) {
  set_time_limit(300s)
  var rng = random.new(seed)
  (body, cavity) = any_warren(edit rng)
  perfume_ul = 1 + rng.below(300)

  // Room that only touches along an edge or at a corner may stay in doubt, and no other may.
  (surely, maybe) =
    (poured_into(body, cavity, :face, :face), poured_into(body, cavity, :corner, :corner))
  half_cube = 5000 * 5000 * 2500
  expect [8192, 32_768, 262_144].any(budget => {
    Report { capacity_ul, brim_um, .. } = checked_report(body, cavity, 5000, perfume_ul, budget)
    capacity_ul.low * microliter > surely.volume_below(brim_um.low, 5000) - half_cube
      and capacity_ul.high * microliter < maybe.volume_below(brim_um.high, 5000) + half_cube
  })
}

// Returns a block of glass with two closed wells. Their only ways out are the rods that are cut
// from the block, which may reach its top or its side, or may be closed.
fn any_sponge(edit rng: random.Rng) -> (Model, Model) {
  block = box_between([-1, -1, -2], [5 + Int(rng.below(4) > 0), 3, 4 + rng.below(2)])
  body = block.minus(any_rods(edit rng)).minus(any_rods(edit rng))
  left = box_between([0, 0, -1], [2, 2, rng.below(3)])
  (body, left.plus(box_between([3, 0, -1], [4, 2, rng.below(3)])))
}

test "just the room that's joined to the open air is promised, in a sponge of boxes" (seed: u32) {
  set_time_limit(300s)
  var rng = random.new(seed)
  (whole, cavity) = any_sponge(edit rng)
  body = whole.reassembled(edit rng)
  surely = poured_into(body, cavity, :face, :face)
  half_cube = 5000 * 5000 * 2500
  expect [8192, 32_768, 262_144].any(budget => {
    Report { capacity_ul, brim_um, .. } = checked_report(body, cavity, 5000, 100, budget)
    capacity_ul.low * microliter > surely.volume_below(brim_um.low, 5000) - half_cube
  })
}

test "sponges whose pitch ranges have their true measures within the bounds" (seed: u32) {
  set_time_limit(120s)
  var rng = random.new(seed)
  (body, cavity) = any_sponge(edit rng)
  check_pitches(body, cavity, 5000 + [2, 100][rng.below(2)], 16_384)
}

test "just the room below the fill limit is counted, in a warren of boxes" (seed: u32) {
  set_time_limit(120s)
  var rng = random.new(seed)
  (body, cavity) = any_warren(edit rng)

  // Half of the limits are level with the boxes' faces.
  limit = (rng.below(8) - 1) * 5000 + rng.below(2) * rng.below(5000)
  _ = checked_report(body, cavity, 5000, 1 + rng.below(300), 8192, limit)
}

test "warrens whose fill limit ranges have their true capacities within the bounds" (seed: u32) {
  set_time_limit(120s)
  var rng = random.new(seed)
  (body, cavity) = any_warren(edit rng)
  (level, most, deepest) = (rng.below(7), 5000 + [0, 2, 100][rng.below(3)], 1 + rng.below(6000))
  design = Design.compile("""
    dimension pitch = 5 from 5 to 6
    dimension plug = 0 from 0 to 6
    body = {body.text}
    cavity = {cavity.text}
    fill_limit = {level} * pitch - plug
    """)

  ranges = [
    Range { name: "pitch", low: 5.0, high: F64(most) / 1000.0 },
    Range { name: "plug", low: 0.0, high: F64(deepest) / 1000.0 },
  ]

  (reported, counted) = (reported_over(design, ranges, 16_384), Counted.of(body, cavity))
  for (pitch, plug) in [(5000, 0), (5000, deepest), (most, 0), (most, deepest)] {
    counted.expect_within(reported, pitch, level * pitch - plug)
  }
}

test "room counts though its only passage is above the fill limit" {
  body = box_between([-1, -1, -1], [4, 2, 4])
  wells = box_between([0, 0, 0], [1, 1, 5]).plus(box_between([2, 0, 0], [3, 1, 3]))
  cavity = wells.plus(box_between([0, 0, 2], [3, 1, 3]))
  expect checked_report(body, cavity, 10_000, 1900, 16_384, 10_000).verdict == :large_enough
}

test "drawn bottles whose leaks were once missed" {
  check_drawn_bottle(each(106, 173, 269, 361, 385, 1674), 4096)
}

test "an open side is found when it's on a face that two solids share" {
  (body, cavity) = (box_between([-2, -1, -1], [2, 3, 2]), box_between([-1, 0, 0], [1, 3, 1]))
  report = checked_report(body.plus(body), cavity.overlap(cavity), 3, 1, 4096)
  expect report.brim_um.low <= 0
}

test "a sound bottle of boxes is measured closely" {
  body = box_between([-3, -3, -1], [3, 3, 0]).plus(box_between([-3, -3, 0], [3, 3, 4]))
  cavity = box_between([-2, -2, 0], [2, 2, 2]).plus(box_between([-1, -1, 2], [1, 1, 4]))
  report = checked_report(body, cavity, 10_000, 39_000, 16_384)
  expect report.verdict == :large_enough and report.brim_um.high - report.brim_um.low <= 2
}
