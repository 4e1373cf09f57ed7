// Sees through the joints where several parts of a solid meet on flat faces.
//
// A solid's own field only finds a joint between the two sides of one combination. This lists the
// different surfaces that cross a region, and works out for each choice of their sides whether the
// solid is there. If it always is, or never is, the order of its parts doesn't matter. Faces that
// ranges move together count as one surface.

import ./envelope { Face }
import ./linear { Linear }
import ./region { Region }
import ./solid { Solid, contact, only_touch }

// A truth table, with a bit for each choice of sides.
type Choices = u64

const always: Choices = 0xFFFF_FFFF_FFFF_FFFF

// For each surface, the choices that are on its negative side. There are bits for six surfaces.
const behind: List<Choices> = [
  0xAAAA_AAAA_AAAA_AAAA,
  0xCCCC_CCCC_CCCC_CCCC,
  0xF0F0_F0F0_F0F0_F0F0,
  0xFF00_FF00_FF00_FF00,
  0xFFFF_0000_FFFF_0000,
  0xFFFF_FFFF_0000_0000,
]

// Returns the solid's field, or a constant if nothing but joints crosses the region.
pub fn field(solid: Solid, at: Region) -> Linear {
  plain = solid.field(at)
  if plain.high() < 0.0 or plain.low() > 0.0 { return plain }

  var surfaces = List<Face>()
  inside = choices_in(solid, at, 1.0, edit surfaces) else return plain
  if inside == always {
    linear.constant(-1.0)
  } else if inside == 0 {
    linear.constant(1.0)
  } else {
    plain
  }
}

// Returns none if too many surfaces cross the region. `scale` is the most that the stretches around
// the solid lengthen a distance.
fn choices_in(solid: Solid, at: Region, scale: F64, edit surfaces: List<Face>) -> Choices? {
  decreases layers(solid)

  // Motions are undone in a loop, since a long chain of them would take too much stack.
  var inner: read Solid = solid
  var region = at, inner_scale = scale
  loop {
    invariant layers(inner) <= layers(solid)
    decreases layers(inner)

    match inner {
      :primitive(primitive) => return choices_within(
        primitive.faces(region).map(field => Face { field }),
        inner_scale,
        edit surfaces,
      )
      :enveloped(around) =>
        return choices_within(around.value.faces(region), inner_scale, edit surfaces)
      :placed(next, placement) => {
        region = region.placed(placement.inverse())
        inner_scale *= placement.most_stretch()
        inner = next
      }
      :combined(how, a, b) => {
        first = try choices_in(a, region, inner_scale, edit surfaces)
        second = try choices_in(b, region, inner_scale, edit surfaces)
        return match how {
          :union => first | second
          :difference => first & ~second
          :intersection => first & second
        }
      }
    }
  }
}

spec fn layers(solid: Solid) -> Int {
  claim result >= 0

  match solid {
    :primitive(_) | :enveloped(_) => 0
    :placed(inner, _) => 1 + layers(inner)
    :combined(_, a, b) => 1 + max(layers(a), layers(b))
  }
}

fn choices_within(faces: [Face], scale: F64, edit surfaces: List<Face>) -> Choices? {
  if faces.any(face => face.field.low() > 0.0) { return 0 }

  var inside = always
  for face in faces {
    if face.field.high() >= 0.0 {
      inside &= try choices_behind(face.times(scale), edit surfaces)
    }
  }

  inside
}

// Finds a face among the surfaces, or adds it to them.
fn choices_behind(take face: Face, edit surfaces: List<Face>) -> Choices? {
  for at, surface in surfaces {
    if coincide(face, surface) { return behind.get(at) }
    if coincide(face.negated(), surface) { return ~(try behind.get(at)) }
  }

  surfaces.push(face)
  behind.get(surfaces.size - 1)
}

// Two faces may be on either side of the surface that stands for both, so each gets half of the
// gap.
fn coincide(a: Face, b: Face) -> Bool {
  gap = contact / 2.0
  (only_touch(a.field, b.field.negated(), gap) and only_touch(a.field.negated(), b.field, gap))
    or (a.plane is some(first) and b.plane is some(second) and first.moves_with(second, gap))
}
