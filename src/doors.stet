// Finds doors, where the cavity is sure to lead out of the body. This is the geometry of a single
// block, and is only tested.
//
// A door may lead to a closed hollow, so perfume is never poured through one as such. A block
// that's sure to lead to the open air is called a mouth, and room.stet decides which doors are.

import vectors { Axis, vec3 }
import ./brim
import ./cut
import ./grid { Block, Span }
import ./linear { Linear, Triple }
import ./region { Region }
import ./solid { Solid }

// Any cavity in the block, or on its faces, is joined to all of the porch that's outside the body.
// That may be the open air, or a closed hollow.
pub data Door { block: Block, porch: Block }

// True if the geometry calls it a door.
pub spec fn is_found(door: Door, body: Solid, cavity: Solid) -> Bool {
  opaque

  any block: Block {
    look_at(body, cavity, block) == door or probe(body, cavity, block) == door
  }
}

// Returns the block as a door, if it is one. It's its own porch, unless it only just gets outside.
pub fn look_at(body: Solid, cavity: Solid, block: Block) -> Door? {
  claim if result is some(door) { door.block == block }

  (middle, half) = (cut.middle_of(block), cut.half_of(block))
  region = cut.region_just_beyond(middle, half)
  exposed = body.field(region).negated()
  if not is_open(cavity.field(region), exposed) { return none }

  if dips_below_zero(exposed.over_middle((half - cut.margin) / (half + cut.margin))) {
    return Door { block, porch: block }
  }

  outward = toward(-exposed.slope / half)
  Door { block, porch: walk(body, middle + outward * (half + cut.margin), outward) else block }
}

// True if the region has a point outside the body, and no wall to stop the cavity on the way there.
fn is_open(hollow: Linear, exposed: Linear) -> Bool {
  dips_below_zero(exposed)
    and (exposed.high() < 0.0 or hollow.high() < 0.0 or brim.has_no_wall(hollow, exposed))
}

fn dips_below_zero(field: Linear) -> Bool { field.center - field.rise() + field.slack < 0.0 }

// Returns the unit step along an axis that's most nearly in the direction.
fn toward(direction: Triple) -> Triple {
  axis = direction.dominant_axis()
  ahead = vec3(F64(Int(axis == 0)), F64(Int(axis == 1)), F64(Int(axis == 2)))
  if direction.component(axis) > 0.0 { ahead } else { -ahead }
}

// Follows a line through the middle of the block, from the face that's deepest in the cavity. If it
// comes to an opening, the cell that it began in is a door.
pub fn probe(body: Solid, cavity: Solid, block: Block) -> Door? {
  slope = cavity.field(cut.region_of(block)).slope / cut.half_of(block)
  axis = slope.dominant_axis()
  (span, is_forward) = (block.span(axis), slope.component(axis) > 0.0)
  first = if is_forward { span.low } else { span.high - 1 }
  cell = block.middle_cell().with_span(axis, Span { low: first, high: first + 1 })

  start = cut.middle_of(cell)
  if cavity.field(cut.region_just_beyond(start, cut.half_of(cell))).high() >= 0.0 { return none }

  Door {
    block: cell,
    porch: try porch_ahead(body, cavity, start, toward(slope), F64(span.length())),
  }
}

// Each step about squares the share of the line that's in doubt.
const max_steps = 5

// Closes in on where a line from a point in the cavity first meets its surface, and walks on if
// that's open. If it's flush with a curved body, only a region far shorter than a cell can show
// that there's no wall.
fn porch_ahead(
  body: Solid,
  cavity: Solid,
  start: Triple,
  direction: Triple,
  length: F64,
) -> Block? {
  // The line is in the cavity as far as `near`.
  var near = 0.0, far = length
  for _ in 0..max_steps {
    (middle, half) = ((near + far) / 2.0, (far - near) / 2.0)
    region = cut.region_just_beyond(start + direction * middle, direction.abs() * half)
    hollow = cavity.field(region)
    exposed = body.field(region).negated()
    if is_open(hollow, exposed) {
      outward = if exposed.slope.dot(direction) > 0.0 { -direction } else { direction }
      return walk(body, start + direction * middle + outward * (half + cut.margin), outward)
    }

    rise = hollow.slope.dot(direction)
    if rise <= 0.0 { return none }

    (doubt, per_micron) = (hollow.reach() - rise, rise / (half + cut.margin))
    near = max(near, middle - (hollow.center + doubt) / per_micron)
    far = min(far, middle - (hollow.center - doubt) / per_micron)
    if near > far { return none }
  }

  none
}

// In microns. The further a line is from the body, the longer a stretch of it can be seen to be.
const strides = [4.0, 32.0, 256.0, 2048.0, 16_384.0]

// Follows a line while it's sure to be outside the body, and returns the last block around it that
// is too.
fn walk(body: Solid, start: Triple, direction: Triple) -> Block? {
  var at = start, last: Block? = none
  for stride in strides {
    half = direction * (stride / 2.0)
    if not is_clear(body, cut.region_around(at + half, half.abs())) { break }

    at += direction * stride
    around = cut.region_around(at, vec3(stride, stride, stride) / 8.0).extent()
    if cut.grid_around(around) is some(block) and is_clear(body, cut.region_of(block)) {
      last = block
    }
  }

  last
}

fn is_clear(body: Solid, region: Region) -> Bool { body.field(region).low() > 0.0 }
