import math { pi }
import vectors { vec3 }
import ./primitive { Cone, Cuboid, Cylinder, Torus }
import ./region { Turn }
import ./samples { ball }
import ./tiling { Tiling }

fn surveyed(solid: Solid, work: Size) -> Survey {
  extent = solid.extent() else panic("the solid isn't empty")
  var survey = Survey(solid, cut.grid_around(extent) else panic("the solid is small"))
  survey.refine(work)
  survey
}

// Expects bounds that have the true volume, and are no further apart than a share of it.
fn expect_volume(solid: Solid, cubic_mm: F64, work: Size, share: F64) {
  survey = surveyed(solid, work)
  (volume, cells) = (Tiling(survey.tiles()).volume_below(grid.max_microns), survey.cells())
  expect F64(volume.low) <= cubic_mm * 1e9 <= F64(volume.high)
  expect F64(volume.high - volume.low) <= share * cubic_mm * 1e9
  expect cells.inside + cells.outside + cells.undecided == cells.whole_grid
  expect cells.inside <= volume.low and volume.high <= cells.whole_grid - cells.outside
}

// The volumes are from the formulas of Archimedes, Steiner and Pappus.
fn known_volumes() -> List<(Solid, F64)> {
  size = vec3(40.0, 20.0, 30.0)
  raised = Solid.placed(ball(10.0), :move(vec3(0.0, 0.0, 10.0)))
  (sphere, lens) = (4000.0 * pi / 3.0, 5000.0 * pi / 12.0)
  [
    (ball(10.0), sphere),
    (:primitive(:box(Cuboid { size, rounding: 0.0 })), 24_000.0),
    (:primitive(:box(Cuboid { size, rounding: 5.0 })), 17_000.0 + 1500.0 * pi + 500.0 * pi / 3.0),
    (:primitive(:cylinder(Cylinder { radius: 10.0, height: 30.0, rounding: 0.0 })), 3000.0 * pi),
    (
      :primitive(:cylinder(Cylinder { radius: 10.0, height: 30.0, rounding: 3.0 })),
      2730.0 * pi + 63.0 * pi * pi,
    ),
    (:primitive(:cone(Cone { bottom_radius: 10.0, top_radius: 5.0, height: 12.0 })), 700.0 * pi),
    (:primitive(:cone(Cone { bottom_radius: 0.0, top_radius: 5.0, height: 12.0 })), 100.0 * pi),
    (:primitive(:torus(Torus { ring_radius: 10.0, tube_radius: 5.0 })), 500.0 * pi * pi),
    (:combined(:union, ball(10.0), raised), 2.0 * sphere - lens),
    (:combined(:difference, ball(10.0), raised), sphere - lens),
    (:combined(:intersection, ball(10.0), raised), lens),
  ]
}

test "known volumes are within close bounds" {
  (solid, volume) = each(known_volumes())
  expect_volume(solid, volume, 20_000, 0.03)
}

test "a solid that's placed at random keeps its volume" (
  choice: u8,
  angles: [i16; 2],
  tenths: u8,
  shift: i8,
  work: u8,
) {
  shapes = known_volumes()
  (solid, volume) = shapes[Int(choice) % shapes.size]
  factor = F64(tenths % 30 + 1) / 10.0
  stretched =
    Solid.placed(:placed(solid, :turn(Turn(0, F64(angles[0])))), :stretch(vec3(1.0, factor, 1.0)))
  placed = Solid.placed(
    :placed(stretched, :turn(Turn(1, F64(angles[1])))),
    :move(vec3(F64(shift), 0.1, 0.0)),
  )
  expect_volume(placed, volume * factor, 8 * Int(work), F64.infinity())
}

test "half of a ball is below its center" {
  half = Tiling(surveyed(ball(10.0), 10_000).tiles()).volume_below(10_000)
  expect half.low <= 2_094_395_102_393 < half.high and half.high - half.low < half.low / 50
}

test "straight edges and upright walls take little work" {
  expect_volume(
    :primitive(:box(Cuboid { size: vec3(40.0, 20.0, 30.0), rounding: 0.0 })),
    24_000.0,
    20_000,
    1e-4,
  )
  tube = Cylinder { radius: 1.0, height: 500.0, rounding: 0.0 }
  expect_volume(:primitive(:cylinder(tube)), 500.0 * pi, 20_000, 1e-3)
}

test "only the wanted blocks are split, and no cell is lost" {
  var survey = surveyed(ball(10.0), 200)
  before = survey.tiles()
  survey.refine_where(
    Set.of(before.map(tile => tile.block).filter(block => block.z.high <= 5000)),
    1200,
  )
  (after, cells) = (survey.tiles(), survey.cells())
  expect survey.work <= 1200 and after.size > before.size + 100
  expect before.all(tile => tile.block.z.high <= 5000 or after.has(tile))
  expect cells.inside + cells.outside + cells.undecided == cells.whole_grid
}
