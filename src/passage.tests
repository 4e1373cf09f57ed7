import random
import vectors { vec3 }
import ./cut { Cut }
import ./linear { Triple }
import ./points { any_solid, any_triple, has }
import ./primitive { Cuboid }
import ./solid { Solid }

fn tile_of(solid: Solid, block: Block) -> Tile {
  Tile { block, cut: Cut.of(solid.field(cut.region_of(block)), block) }
}

const side = Span { low: 0, high: 1000 }
const upper = Block { x: side, y: side, z: side }
const lower = Block { ..upper, z: Span { low: -1000, high: 0 } }

fn brick(x: F64, z: F64) -> Solid {
  :placed(
    :primitive(:box(Cuboid { size: vec3(20.0, 20.0, 20.0), rounding: 0.0 })),
    :move(vec3(x, 0.0, z)),
  )
}

test "solids are joined across a face if they overlap there, and not if they meet on a line" {
  (overlap, is_joined, may_be) =
    each((0.001, true, true), (0.0, false, true), (-0.001, false, false))
  (a, b) = (tile_of(brick(-9.5 + overlap, -10.0), lower), tile_of(brick(10.5, -10.0), upper))
  expect are_joined(a, b) == is_joined and may_be_joined(a, b) == may_be
}

test "a film parts two tiles, unless it's under a tenth of a nanometer" {
  thin = Span { low: 0, high: 1 }
  (film, may_be) = each((9e-8, true), (1e-6, false))
  a = tile_of(brick(0.0, -20.0 - film), Block { ..lower, x: thin, y: thin })
  expect may_be_joined(a, Tile { block: upper, cut: :inside }) == may_be
}

test "whole blocks that only meet along an edge aren't joined" {
  a = Tile { block: upper, cut: :inside }
  expect are_joined(a, Tile { block: lower, cut: :inside })
  expect not may_be_joined(a, Tile { block: Block { ..lower, x: lower.z }, cut: :inside })
}

fn height_over(plane: HalfSpace, point: Triple) -> F64 {
  vec3(F64(plane.normal.x), F64(plane.normal.y), F64(plane.normal.z)).dot(point) - F64(plane.limit)
}

// Returns the corners of the part of a convex polygon that's under the plane.
fn clipped(corners: [Triple], under: HalfSpace) -> List<Triple> {
  var kept = List<Triple>()
  for at, from in corners {
    to = corners[(at + 1) % corners.size]
    (a, b) = (height_over(under, from), height_over(under, to))
    if a < 0.0 { kept.push(from) }
    if (a < 0.0) != (b < 0.0) { kept.push(from + (to - from) * (a / (a - b))) }
  }

  kept
}

// Returns a point of the face where the blocks meet, by its share of each side.
fn on_face(first: Block, second: Block, share: Triple) -> Triple {
  low = vec3(F64(second.x.low), F64(second.y.low), F64(second.z.low))
  low + (vec3(F64(first.x.high), F64(first.y.high), F64(first.z.high)) - low) * share
}

// The proofs of the capacity take this for granted.
test "two tiles are joined or parted only where the model agrees" (seed: u32) {
  var rng = random.new(seed)
  solid = any_solid(edit rng, rng.below(4))
  var block = cut.grid_around(solid.extent() else return) else panic("it's small")
  while block.cells() > 1 {
    axis = block.longest_axis()
    (first, second) = block.halves(axis)
    (a, b) = (tile_of(solid, first), tile_of(solid, second))
    for _ in 0..20 {
      // A solid that only ends on the face doesn't pass through it.
      point = on_face(first, second, any_triple(edit rng, 0.0, 1.0)) / 1000.0
      if has(solid, point - 1e-8) and has(solid, point + 1e-8) {
        expect may_be_joined(a, b) and may_be_joined(b, a)
      }
    }

    if are_joined(a, b) {
      corners = [[0.0, 0.0], [0.0, 1.0], [1.0, 1.0], [1.0, 0.0]].map(at => {
        on_face(first, second, vec3(at[0], at[Int(axis == 2)], at[1]))
      })

      shared = clipped(clipped(corners, a.cut.slab().surely_inside()), b.cut.slab().surely_inside())
      expect shared.size >= 3 and has(solid, (shared[0] + shared[1] + shared[2]) / 3000.0)
    }

    (one, other) = if rng.below(2) == 0 { (a, b) } else { (b, a) }
    block = if one.cut is :undecided(_) { one.block } else { other.block }
  }
}

test "two planes leave room on a face exactly when clipping it leaves a polygon" (seed: u32) {
  var rng = random.new(seed)
  sides = [0, 1].map(_ => {
    slopes = [0, 1, 2].map(_ => (1 + rng.below(max_slope)) * (2 * rng.below(2) - 1))
    limit = slopes[0] * rng.below(1000) + slopes[1] * rng.below(1000)
    HalfSpace { normal: half_space.Normal { x: slopes[0], y: slopes[1], z: slopes[2] }, limit }
  })

  face = [(0.0, 0.0), (0.0, 1.0), (1.0, 1.0), (1.0, 0.0)].map(((x, y)) => vec3(x, y, 0.0) * 1000.0)
  is_left = not clipped(clipped(face, sides[0]), sides[1]).is_empty()
  expect meet(lower, sides[0], upper, sides[1], 0) == is_left
}
