import ./interval { Interval }

fn given(values: [(Label, F64)]) -> List<Argument> {
  values.map(((label, value)) => Argument {
    label,
    value,
    position: Position { line: 1, column: 1 },
  })
}

test "a torus is given by its outer diameter" {
  ring = Form.torus.primitive(given([(:diameter, 30.0), (:thickness, 4.0)]))
  expect ring == :torus(Torus { ring_radius: 13.0, tube_radius: 2.0 })
}

test "a size must be positive and finite" {
  diameter = each(0.0, -1.0, 1e300, F64.nan())
  expect Form.sphere.primitive(given([(:diameter, diameter)])) fails Problem {
    kind: :bad_shape,
    ..,
  }
}

test "a rounding may take up a whole side, and no more" {
  _ = Form.cylinder.primitive(given([
    (:diameter, 0.6),
    (:height, 9.0),
    (:rounding, F64(0.1) + 0.2),
  ]))
  expect Form.cylinder.primitive(given([
    (:diameter, 20.0),
    (:height, 9.0),
    (:rounding, 5.0),
  ])) fails Problem { message: "`rounding` is 5, but must be from 0 to 4.5", .. }
}

test "a motion leaves alone the axes that it doesn't name" {
  expect Motion.move.placements(given([(:z, -2.0)])) == [:move(vec3(0.0, 0.0, -2.0))]
  expect Motion.stretch.placements(given([(:y, 2.0)])) == [:stretch(vec3(1.0, 2.0, 1.0))]
  expect Motion.turn.placements(given([(:z, 5.0), (:x, 9.0)]))
    == [:turn(Turn(0, 9.0)), :turn(Turn(2, 5.0))]
}

test "a stretch can't flatten or mirror" {
  expect Motion.stretch.placements(given([(:x, each(0.0, -1.0))])) fails Problem { .. }
}

type Small = Int where -1 <= it <= 6

// Each argument goes steadily between two values, so if both ends are allowed, all between them
// are.
test "arguments that range are accepted exactly when both of their ends are" (
  ends: [(Small, Small); 4],
) {
  t = amount.of_dimension(0, Interval { low: 0.0, high: 1.0 })
  amounts = ends.map(((from, to)) => t.times(fixed(F64(to - from))).plus(fixed(F64(from))))
  values = [ends.map(end => F64(end.0)), ends.map(end => F64(end.1))]
  for form in Form.all {
    labels = labels_of(form)
    expect is_accepted(() => form.profile(ranged(labels, amounts)))
      == values.all(end => is_accepted(() => form.primitive(labeled(labels, end))))
  }

  for motion in Motion.all {
    expect is_accepted(() => motion.steps(ranged(motion_labels, amounts)))
      == values.all(end => is_accepted(() => motion.placements(labeled(motion_labels, end))))
  }
}

fn ranged(labels: [Label], amounts: [Amount]) -> List<Ranged> {
  List.filled_by(labels.size, at => Ranged { label: labels[at], amount: amounts[at] })
}

fn labeled(labels: [Label], values: [F64]) -> List<Argument> {
  given(List.filled_by(labels.size, at => (labels[at], values[at])))
}

fn is_accepted<T, E>(make: fn() -> T fails E) -> Bool {
  _ = make() catch _ { return false }
  true
}
