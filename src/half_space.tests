fn cube_between(low: Int, high: Int) -> Block {
  side = Span { low, high }
  Block { x: side, y: side, z: side }
}

test "a plane through three corners cuts off a sixth" {
  corner = HalfSpace { normal: Normal { x: 1, y: 1, z: 1 }, limit: 10 }
  expect corner.volume(cube_between(0, 10), :floor) == 166
  expect corner.volume(cube_between(0, 10), :ceiling) == 167
}

test "the steepest plane fits in the largest block" {
  normal = Normal { x: max_slope, y: -max_slope, z: max_slope }
  world = cube_between(-max_microns, max_microns)
  expect HalfSpace { normal, limit: 0 }.volume(world, :floor) == world.cells() / 2
  expect HalfSpace { normal, limit: 1 << 50 }.volume(world, :floor) == world.cells()
  expect HalfSpace { normal, limit: -(1 << 50) }.volume(world, :ceiling) == 0
}

test "the two sides of a plane add up to the block" (normal: Normal, limit: i32, block: Block) {
  opposite = Normal { x: -normal.x, y: -normal.y, z: -normal.z }
  under = HalfSpace { normal, limit }.volume(block, :floor)
  over = HalfSpace { normal: opposite, limit: -Int(limit) }.volume(block, :ceiling)
  expect under + over == block.cells()
}

test "the volume is between the cells that are under it and those that touch it" (
  normal: Normal,
  limit: i16,
) {
  var under = 0, touching = 0
  for x in -4..4 {
    for y in -4..4 {
      for z in -4..4 {
        corners = List.filled_by(
          8,
          i => normal.x * (x + i % 2) + normal.y * (y + i / 2 % 2) + normal.z * (z + i / 4),
        )
        under += Int(corners.all(corner => corner <= limit))
        touching += Int(corners.any(corner => corner < limit))
      }
    }
  }

  expect under <= HalfSpace { normal, limit }.volume(cube_between(-4, 4), :floor)
  expect touching >= HalfSpace { normal, limit }.volume(cube_between(-4, 4), :ceiling)
}

test "the lowest point over a sloping floor is at a corner" {
  above = HalfSpace { normal: Normal { x: 1, y: -1, z: -4 }, limit: -20 }
  expect above.lowest(cube_between(0, 10), :floor) == 2
  expect above.lowest(cube_between(0, 10), :ceiling) == 3
  expect above.lowest(cube_between(7, 10), :floor) == 7
  expect above.lowest(cube_between(0, 3), :floor) is none
}
