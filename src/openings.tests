import ./grid { Span }
import ./samples { drum }

// The body is a short tower beside a tall one. Each has a well, which rises to the height given.
fn searched(short_well: F64, tall_well: F64) -> OpeningSearch {
  body = Solid.combined(:union, drum(15.0, 0.0, 30.0, x: -20.0), drum(15.0, 0.0, 50.0, x: 20.0))
  cavity =
    Solid.combined(:union, drum(9.0, 5.0, short_well, x: -20.0), drum(9.0, 5.0, tall_well, x: 20.0))
  grid = cut.grid_around(cavity.extent() else panic("it isn't empty")) else panic("it's small")
  var search = OpeningSearch(body, cavity, grid)
  search.refine(4000, grid.z.low)
  search
}

// Says whether any of the blocks reaches into the short well, and whether any does into the tall
// one.
fn sides_of(blocks: [Block]) -> (Bool, Bool) {
  y = Span { low: -9000, high: 9000 }
  short = Block { x: Span { low: -29_000, high: -11_000 }, y, z: Span { low: 5000, high: 30_000 } }
  tall = Block { x: Span { low: 11_000, high: 29_000 }, y, z: Span { low: 5000, high: 50_000 } }
  (blocks.any(block => block.borders(short)), blocks.any(block => block.borders(tall)))
}

test "each well is shown to be open or sealed, however high its mouth is" {
  (short_well, tall_well) = (each(29.0, 30.0, 40.0), each(49.0, 50.0, 60.0))
  search = searched(short_well, tall_well)
  expected = (short_well >= 30.0, tall_well >= 50.0)
  expect sides_of(search.doors().map(door => door.block)) == expected
  expect sides_of(search.possible(search.grid.z.low)) == expected
}

test "no opening is said to be possible below the floor" {
  possible = searched(30.0, 50.0).possible(29_999)
  expect sides_of(possible) == (true, true) and possible.all(block => block.z.low >= 29_999)
}
