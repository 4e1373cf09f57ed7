fn given(values: [(Label, F64)]) -> List<Argument> {
  values.map(((label, value)) => Argument {
    label,
    value,
    position: Position { line: 1, column: 1 },
  })
}

test "a torus is given by its outer diameter" {
  ring = Form.torus.primitive(given([(:diameter, 30.0), (:thickness, 4.0)]))
  expect ring == :torus(Torus { ring_radius: 13.0, tube_radius: 2.0 })
}

test "a size must be positive and finite" {
  diameter = each(0.0, -1.0, 1e300, F64.nan())
  expect Form.sphere.primitive(given([(:diameter, diameter)])) fails Problem {
    kind: :bad_shape,
    ..,
  }
}

test "a rounding may take up a whole side, and no more" {
  _ = Form.cylinder.primitive(given([
    (:diameter, 0.6),
    (:height, 9.0),
    (:rounding, F64(0.1) + 0.2),
  ]))
  expect Form.cylinder.primitive(given([
    (:diameter, 20.0),
    (:height, 9.0),
    (:rounding, 5.0),
  ])) fails Problem { message: "`rounding` is 5, but must be from 0 to 4.5", .. }
}

test "a motion leaves alone the axes that it doesn't name" {
  expect Motion.move.placements(given([(:z, -2.0)])) == [:move(vec3(0.0, 0.0, -2.0))]
  expect Motion.stretch.placements(given([(:y, 2.0)])) == [:stretch(vec3(1.0, 2.0, 1.0))]
  expect Motion.turn.placements(given([(:z, 5.0), (:x, 9.0)]))
    == [:turn(Turn(0, 9.0)), :turn(Turn(2, 5.0))]
}

test "a stretch can't flatten or mirror" {
  expect Motion.stretch.placements(given([(:x, each(0.0, -1.0))])) fails Problem { .. }
}
