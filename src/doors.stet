// Finds doors, where the cavity is sure to lead out of the body. This is the geometry of a single
// block, and is only tested.

import vectors { Axis, vec3 }
import ./brim
import ./cut
import ./grid { Block, Span }
import ./linear { Linear, Triple }
import ./region { Region }
import ./solid { Solid }

// Any cavity in the block, or on its faces, is joined to all of the porch that's outside the body.
// That may be the open air, or a closed hollow.
pub data Door { block: Block, porch: Block }

// True if the geometry calls it a door. A block that's a door by itself is its own porch.
pub spec fn is_found(door: Door, body: Solid, cavity: Solid) -> Bool {
  opaque

  (door.porch == door.block and is_door(body, cavity, door.block))
    or any block: Block { probe(body, cavity, block) == door }
}

pub fn is_door(body: Solid, cavity: Solid, block: Block) -> Bool {
  region = cut.region_just_beyond(cut.middle_of(block), cut.half_of(block))
  is_open(cavity.field(region), body.field(region).negated())
}

// True if the region has a point outside the body, and no wall to stop the cavity on the way there.
fn is_open(hollow: Linear, exposed: Linear) -> Bool {
  exposed.center - exposed.rise() + exposed.slack < 0.0
    and (exposed.high() < 0.0 or hollow.high() < 0.0 or brim.has_no_wall(hollow, exposed))
}

// Follows a line through the middle of the block, from the face that's deepest in the cavity. If it
// comes to an opening, the cell that it began in is a door.
pub fn probe(body: Solid, cavity: Solid, block: Block) -> Door? {
  slope = cavity.field(cut.region_of(block)).slope / cut.half_of(block)
  axis = slope.dominant_axis()
  (span, is_forward) = (block.span(axis), slope.component(axis) > 0.0)
  first = if is_forward { span.low } else { span.high - 1 }
  cell = block.middle_cell().with_span(axis, Span { low: first, high: first + 1 })

  start = cut.middle_of(cell)
  if cavity.field(cut.region_just_beyond(start, cut.half_of(cell))).high() >= 0.0 { return none }

  ahead = vec3(F64(Int(axis == 0)), F64(Int(axis == 1)), F64(Int(axis == 2)))
  direction = if is_forward { ahead } else { -ahead }
  Door { block: cell, porch: try porch_ahead(body, cavity, start, direction, F64(span.length())) }
}

// Each step about squares the share of the line that's in doubt.
const max_steps = 5

// Closes in on where a line from a point in the cavity first meets its surface. If that's flush
// with a curved body, only a region far shorter than a cell can show that there's no wall.
fn porch_ahead(
  body: Solid,
  cavity: Solid,
  start: Triple,
  direction: Triple,
  length: F64,
) -> Block? {
  // The line is in the cavity as far as `near`.
  var near = 0.0, far = length
  for _ in 0..max_steps {
    (middle, half) = ((near + far) / 2.0, (far - near) / 2.0)
    region = cut.region_just_beyond(start + direction * middle, direction.abs() * half)
    hollow = cavity.field(region)
    exposed = body.field(region).negated()
    if is_open(hollow, exposed) {
      outward = if exposed.slope.dot(direction) > 0.0 { -direction } else { direction }
      return walk(body, start + direction * middle + outward * (half + cut.margin), outward)
    }

    rise = hollow.slope.dot(direction)
    if rise <= 0.0 { return none }

    (doubt, per_micron) = (hollow.reach() - rise, rise / (half + cut.margin))
    near = max(near, middle - (hollow.center + doubt) / per_micron)
    far = min(far, middle - (hollow.center - doubt) / per_micron)
    if near > far { return none }
  }

  none
}

// In microns. The further a line is from the body, the longer a stretch of it can be seen to be.
const strides = [2.0, 16.0, 128.0, 1024.0, 8192.0, 65_536.0]

// Follows a line while it's sure to be outside the body, and returns the last cell that is too.
fn walk(body: Solid, start: Triple, direction: Triple) -> Block? {
  var at = start, last: Block? = none
  for stride in strides {
    half = direction * (stride / 2.0)
    if not is_clear(body, cut.region_around(at + half, half.abs())) { break }

    at += direction * stride
    if cut.cell_at(at) is some(cell) and is_clear(body, cut.region_of(cell)) { last = cell }
  }

  last
}

fn is_clear(body: Solid, region: Region) -> Bool { body.field(region).low() > 0.0 }
