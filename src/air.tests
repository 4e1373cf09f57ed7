import ./compiler
import ./grid { Microns, Span }

// A shaft goes up through the middle of a block from 10 mm, and ends at `top`.
fn around_shaft(top: F64) -> Air {
  shape = compiler.compile("""
    cavity = cylinder(diameter: 8, height: {top} - 10).move(z: 10)
    body = box(width: 20, depth: 20, height: 30) - cavity
    """)
    .shape([])

  Air(shape.body, shape.body_grid)
}

fn column(bottom: Microns, top: Microns) -> Block {
  side = Span { low: -1000, high: 1000 }
  Block { x: side, y: side, z: Span { low: bottom, high: top } }
}

test "a shaft is open air once its tiles are joined, unless there's a lid of a nanometer" {
  (top, is_open) = each((40.0, true), (30.0, true), (29.999999, false))
  var air = around_shaft(top)
  blocks = [column(9000, 15_000), column(15_000, 25_000), column(25_000, 31_000)]
  for block in blocks { _ = air.place(block) }
  expect not air.reaches(blocks[0]) and not air.join(0, 2)

  for at in each([0, 1], [1, 0]) { _ = air.join(at, at + 1) }
  expect air.reaches(blocks[0]) == is_open and air.reaches(blocks[1]) == is_open
}

test "a block that's never been placed is only reached if it touches a face of the grid" {
  air = around_shaft(40.0)
  expect air.reaches(column(25_000, 30_001)) and not air.reaches(column(25_000, 30_000))
}
