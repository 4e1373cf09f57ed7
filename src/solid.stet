// Solids that are built from others.

import ./envelope { Envelope }
import ./interval { Side }
import ./linear { Linear, larger, mix }
import ./primitive { Primitive }
import ./region { Extent, Placement, Region }

pub type Solid =
  | primitive(Primitive)
  // A primitive whose sizes or motions range. What a field says of it holds for all their values.
  | enveloped(Box<Envelope>)
  | placed(Solid, Placement)
  | combined(Combination, Solid, Solid)

pub type Combination = union | difference | intersection

// A crack or a film thinner than this many millimeters, the size of an atom, is taken not to exist.
// Without that, the face that two stacked solids share could never be decided.
pub const contact = 1e-7

// Bounds a function that's negative where the region is inside the solid and positive where it's
// outside. Only its sign has a meaning, and it needn't be the same function for another region.
// `thinnest` is `contact` in the solid's own units, before the stretches that are around it.
pub fn Solid.field(self, at: Region, thinnest: F64 = contact) -> Linear {
  match self {
    :primitive(primitive) => primitive.field(at)
    :enveloped(around) => around.value.field(at)
    :placed(solid, placement) => {
      inner = at.placed(placement.inverse())
      if placement is not :stretch(_) { return solid.field(inner, thinnest) }

      // A stretch widens the cracks within the solid, and the distances that are measured from it.
      most = placement.most_stretch()
      solid.field(inner, thinnest / most).times(most)
    }
    :combined(:union, a, b) => {
      overlap(a.field(at, thinnest).negated(), thinnest, () => b.field(at, thinnest).negated())
        .negated()
    }
    :combined(:difference, a, b) => {
      overlap(a.field(at, thinnest), thinnest, () => b.field(at, thinnest).negated())
    }
    :combined(:intersection, a, b) => {
      overlap(a.field(at, thinnest), thinnest, () => b.field(at, thinnest))
    }
  }
}

// Returns a field that's negative where both are. It only works out the second if that matters.
pub fn overlap(a: Linear, thinnest: F64, second: fn() -> Linear) -> Linear {
  if a.low() > 0.0 { return a }
  b = second()
  if b.low() > 0.0 { return b }

  // Only flat faces make a joint. Curved ones that touch at a point or along a line also come
  // closer than `thinnest`, for a cell or two. A joint may lie just beyond the region's own face.
  are_flat = a.is_flat() and b.is_flat()
  if are_flat and min(a.high(), b.high()) > -thinnest and only_touch(a, b, thinnest) {
    return linear.constant(1.0)
  }

  if a.high() < 0.0 { return b }
  if b.high() < 0.0 { return a }
  larger(a, if are_flat { matched_if_parallel(b, a, thinnest) } else { b })
}

// A stretch makes a field steeper. Unless that's undone, the larger of two fields for one plane is
// bent there, and a joint on that plane would never be seen.
fn matched_if_parallel(face: Linear, other: Linear, thinnest: F64) -> Linear {
  matched = face.times(other.rise() / face.rise())
  if matched.minus(other).reach() < thinnest { matched } else { face }
}

// True if the space where both fields are negative is sure to be thinner than `thinnest`.
pub fn only_touch(a: Linear, b: Linear, thinnest: F64) -> Bool {
  // With these weights, the slopes of opposite faces cancel, and leave the distance between them.
  weight = b.reach() / (a.reach() + b.reach())
  mix(a, weight, b, 1.0 - weight).low() > -thinnest / 2.0
}

// Returns a solid that's within this one whatever the ranges' values, or one that's around it.
pub fn Solid.version(take self, side: Side) -> Solid {
  @keep_version(side)
  self
}

// It works in place, since a new envelope in each frame would take too much stack.
fn Solid.keep_version(edit self, side: Side) {
  match edit self {
    :primitive(_) => {}
    :enveloped(around) => around.value.keep_version(side)
    :placed(solid, _) => solid.keep_version(side)
    :combined(how, a, b) => {
      a.keep_version(side)
      b.keep_version(if how is :difference { side.opposite() } else { side })
    }
  }
}

// Returns a box around the solid, or none if it's plainly empty.
pub fn Solid.extent(self) -> Extent? {
  var whole: Extent? = none
  for region in @cover() {
    part = region.extent()
    whole = whole?.joined(part) else part
  }

  whole
}

// Returns boxes that have all of the solid between them. They turn with it, since an upright box
// that was drawn again after each turn would grow every time.
fn Solid.cover(self) -> List<Region> {
  match self {
    :primitive(primitive) => [primitive.extent().region()]
    :enveloped(around) => [around.extent.region()]
    :placed(solid, placement) => solid.cover().map(region => region.placed(placement))
    :combined(:union, a, b) => a.cover() + b.cover()
    :combined(:difference, a, _) => a.cover()
    :combined(:intersection, a, b) => {
      if a.extent() is some(first)
          and b.extent() is some(second)
          and first.shared_with(second) is some(both) {
        [both.region()]
      } else {
        []
      }
    }
  }
}

// Returns a factor that no part of the solid is stretched or squeezed by more than.
pub fn Solid.distortion(self) -> F64 {
  match self {
    :primitive(_) => 1.0
    :enveloped(around) => around.distortion
    :placed(solid, :stretch(by)) => {
      most = by.map(factor => max(factor, 1.0 / factor))
      solid.distortion() * max(most.x, max(most.y, most.z))
    }
    :placed(solid, _) => solid.distortion()
    :combined(_, a, b) => max(a.distortion(), b.distortion())
  }
}
