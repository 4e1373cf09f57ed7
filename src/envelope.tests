import random
import vectors { vec3 }
import ./interval { Interval }
import ./points { any_step, any_triple, has }
import ./primitive { Primitive }
import ./region { Extent }
import ./solid { Solid }

// Returns a profile whose sizes all follow one dimension, and its primitive at one value of that.
fn any_profile(edit rng: random.Rng, t: Amount, value: F64) -> (Profile, Primitive) {
  (base, rate) = (any_triple(edit rng, 11.0, 20.0), any_triple(edit rng, -3.0, 3.0))
  (sizes, size) = (Vector.of(rate).times(t).plus(Vector.of(base)), rate * value + base)
  share = F64(rng.below(2))
  (roundings, rounding) = (t.times(fixed(share)), value * share)
  match rng.below(5) {
    0 => (:sphere(sizes.x), :sphere(primitive.Sphere { radius: size.x }))
    1 => (
      :box(Cuboid { size: sizes, rounding: roundings }),
      :box(primitive.Cuboid { size, rounding }),
    )
    2 => (
      :cylinder(Cylinder { radius: sizes.x, height: sizes.z, rounding: roundings }),
      :cylinder(primitive.Cylinder { radius: size.x, height: size.z, rounding }),
    )
    3 => (
      :cone(Cone { bottom_radius: sizes.x, top_radius: sizes.y, height: sizes.z }),
      :cone(primitive.Cone { bottom_radius: size.x, top_radius: size.y, height: size.z }),
    )
    else => (
      :torus(Torus { ring_radius: sizes.x, tube_radius: sizes.y.half() }),
      :torus(primitive.Torus { ring_radius: size.x, tube_radius: size.y / 2.0 }),
    )
  }
}

test "an envelope's fields agree with the model of a solid within it" (seed: u32) {
  var rng = random.new(seed)
  range = Interval { low: 1.0, high: 1.0 + rng.float().powi(3) }
  (t, value) = (amount.of_dimension(0, range), range.at(F64(rng.below(3)) / 2.0))
  (profile, plain) = any_profile(edit rng, t, value)
  steps = List.filled_by(rng.below(3), _ => any_step(edit rng, t, value))

  var frame = Frame(), solid = Solid.primitive(plain)
  for (step, _) in steps { frame.enter(step) }
  for (_, placement) in reverse steps { solid = :placed(solid, placement) }

  envelope = Envelope.of(profile, frame) else panic("its chain is short")
  for _ in 0..100 {
    middle = any_triple(edit rng, -15.0, 20.0)
    half = any_triple(edit rng, -4.0, 3.0).map(power => power.exp2())
    region = Extent { low: middle - half, high: middle + half }.region()
    whole: List<Linear> = [envelope.field(region)]
    for fields in [whole, envelope.faces(region).map(face => face.field)] {
      for _ in 0..10 {
        at = any_triple(edit rng, -2.0, 2.0).map(share => share.clamp(-1.0, 1.0))
        if has(solid, middle + half * at) {
          expect fields.all(field => field.center + field.slope.dot(at) <= field.slack)
        } else {
          expect fields.any(field => field.center + field.slope.dot(at) >= -field.slack)
        }
      }
    }
  }
}

test "a face that no range moves is sharp, and one that's moved spans just its travel" {
  t = amount.of_dimension(0, Interval { low: 1.0, high: 2.0 })
  rounding = fixed(each(0.0, 0.01))
  drum = Profile.cylinder(Cylinder { radius: fixed(20.0), height: fixed(1.0), rounding })
  var frame = Frame()
  frame.enter(:move(Vector { x: t, y: t, z: t }))
  frame.enter(:turn(2, t))
  frame.enter(:stretch(Vector { x: t, y: t, z: fixed(10.0).minus(t) }))
  envelope = Envelope.of(drum, frame) else panic("its chain is short")

  top = envelope.field(Extent { low: vec3(0.0, 0.0, 9.0), high: vec3(1.0, 1.0, 12.0) }.region())
  expect top.is_flat() and top.slack < 1e-10

  foot = envelope.field(Extent { low: vec3(0.0, 0.0, 0.5), high: vec3(1.0, 1.0, 2.5) }.region())
  expect foot.center.abs() < 1e-10 and (foot.slack / foot.rise()).is_near(0.5, 1e-10)
}
