import math { pi }
import ./samples { drum }
import ./solid { Solid }
import ./true_values { has }

fn grid_of(solid: Solid) -> Block {
  cut.grid_around(solid.extent() else panic("it isn't empty")) else panic("it's small")
}

// A cup 50 mm tall, with a base of 5 mm. Its cavity is described as going on above its mouth.
fn cup() -> Shape {
  (body, cavity) = (drum(20.0, 0.0, 50.0), drum(15.0, 5.0, 65.0))
  Shape { body, body_grid: grid_of(body), cavity, cavity_grid: grid_of(cavity) }
}

test "a cup's true measures are within the bounds after every round" {
  found = Study.after(cup(), 20_000, each(0..=13)).findings
  expect has(found.capacity, 225.0 * pi * 45.0)
  expect has(found.glass, 400.0 * pi * 50.0 - 225.0 * pi * 45.0)
  expect has(found.brim, 50_000.0)
  expect has(found.level, (5.0 + 20_000.0 / (225.0 * pi)) * 1000.0)
}

test "a little work gives close bounds" {
  found = Study.after(cup(), 20_000, 14).findings
  expect found.capacity.high - found.capacity.low < 500
  expect found.glass.high - found.glass.low < 2000
  expect found.level.high - found.level.low < 500
}

test "a fill limit ends the capacity if it's below the brim, and changes nothing else" {
  (low, high) =
    each((30_000, 30_000), (20_000, 40_000), (0, 5000), (45_000, 55_000), (60_000, 60_001))
  found = Study.after(Shape { ..cup(), fill_limit: Bounds { low, high } }, 20_000, 14).findings
  expect found == Findings { ..Study.after(cup(), 20_000, 14).findings, capacity: found.capacity }

  held = [low, high].map(microns => 225.0 * pi * (F64(microns) / 1000.0 - 5.0).clamp(0.0, 45.0))
  expect held[0] - 500.0 < F64(found.capacity.low) <= held[0]
  expect held[1] <= F64(found.capacity.high) < held[1] + 500.0
}
