import random
import ./compiler

// Says whether so much work shows that the open air gets to the middle of a bubble.
fn is_vented(cuts: Str, max_work: Size, placed: Str = "move(x: 0)") -> Bool {
  shape = compiler.compile("""
    cavity = sphere(diameter: 6).move(z: -3)
    body = (box(width: 30, depth: 30, height: 30).move(z: -15) - cavity {cuts}).{placed}
    """)
    .shape([])

  middle = Span { low: 0, high: 1 }
  porch = Block { x: middle, y: middle, z: middle }
  var search = VentSearch(shape.body, shape.body_grid)
  for share in [64, 8, 1] {
    search.refine([Door { block: porch, porch }], max_work / share)
    expect search.work <= max_work / share
  }

  search.air.reaches(porch)
}

// It goes up, across and down again, to `bottom`. The body ends at -15.
fn winding(diameter: F64, bottom: F64) -> Text {
  """
    - cylinder(diameter: {diameter}, height: 9)
    - cylinder(diameter: {diameter}, height: 9).turn(y: 90).move(z: 8)
    - cylinder(diameter: {diameter}, height: 9 - {bottom}).move(x: 8, z: {bottom})
    """
}

test "a winding vent takes about as much more work as it's narrower" {
  (diameter, max_work) = each((4.0, 4000), (1.0, 16_000), (0.1, 160_000))
  expect is_vented(winding(diameter, each(-20.0, -15.0)), max_work)
}

test "a vent leads out unless it ends in a film of glass, however it's turned" (seed: u32) {
  var rng = random.new(seed)
  film = [0.0, 1e-6, 1e-3, 1.0][rng.below(4)]
  turn = "turn(x: {rng.below(24) * 15}, z: {rng.below(24) * 15})"

  // The search stops once it's out, and otherwise takes all the work that it's given.
  max_work = if film == 0.0 { 64_000 } else { 8000 }
  expect is_vented(winding(2.0 + rng.float(), film - 15.0), max_work, turn) == (film == 0.0)
}

test "a vent is followed to the last cells that can be counted" {
  expect is_vented(
    "- cylinder(diameter: 2, height: 20)",
    4000,
    "stretch(x: 66.6665, y: 66.6665, z: 66.6665)",
  )
}
