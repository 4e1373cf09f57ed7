import random
import ./interval { Interval }
import ./points { any_step, any_triple }
import ./region { Extent }

test "a frame takes a point to where its placements do, and back again" (seed: u32) {
  var rng = random.new(seed)
  range = Interval { low: 1.0, high: 1.0 + rng.float().powi(4) }
  (t, value) = (amount.of_dimension(0, range), range.at(F64(rng.below(5)) / 4.0))
  steps = List.filled_by(rng.below(5), _ => any_step(edit rng, t, value))

  own = any_triple(edit rng, -9.0, 9.0)
  var frame = Frame(), placed = Extent { low: own, high: own }.region()
  for (step, _) in steps { frame.enter(step) }
  for (_, placement) in reverse steps { placed = placed.placed(placement) }

  (found, point) =
    (frame.point(Vector.of(own)), vec3(placed.x.center, placed.y.center, placed.z.center))
  expect found.x.values.has(point.x) and found.y.values.has(point.y) and found.z.values.has(point.z)

  way = Vector.of(point).plus(frame.origin.times(fixed(-1.0)))
  for axis in 0..3 {
    expect frame.normal(axis).dot(way).values.has(own.component(axis))
  }
}
