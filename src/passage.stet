// Whether a solid passes from one tile into another. Like the geometry of a single block, this is
// only tested.

import ./grid { Block, Span, max_microns }
import ./half_space { HalfSpace, max_slope }
import ./tiling { Tile }

// True if the parts of the tiles that are sure to be inside overlap, or share some area of a face.
// Each of those parts is convex, so the two are then one piece.
pub fn are_joined(a: Tile, b: Tile) -> Bool {
  claim never panics

  meet(a.block, a.cut.slab().surely_inside(), b.block, b.cut.slab().surely_inside(), clearance)
}

// False if the solid is sure not to pass straight from one tile into the other.
pub fn may_be_joined(a: Tile, b: Tile) -> Bool {
  claim never panics
  claim if result { a.block.borders(b.block) }

  meet(a.block, a.cut.slab().maybe_inside(), b.block, b.cut.slab().maybe_inside(), -clearance)
}

// Changing a limit by this moves its plane by more than `solid.contact`. So a crack that's taken
// not to exist never joins two tiles, and such a film never parts them.
const clearance = 64

type Margin = Int where -clearance <= it <= clearance

// True if a point that's in both blocks, or on their faces, is under both planes by the margin.
fn meet(a: Block, a_side: HalfSpace, b: Block, b_side: HalfSpace, margin: Margin) -> Bool {
  if not a.borders(b) { return false }

  // If there's no such point, some weighted sum of the two planes has none under it either. It's
  // enough to try each plane alone, and the sums in which their slopes cancel along an axis.
  (p, q) = (a_side.normal, b_side.normal)
  sums: [(Weight, Weight); 5] = [
    (1, 0),
    (0, 1),
    (q.x.abs(), p.x.abs()),
    (q.y.abs(), p.y.abs()),
    (q.z.abs(), p.z.abs()),
  ]
  sums.all(((u, v)) => {
    least = least_over(u * p.x + v * q.x, a.x, b.x)
      + least_over(u * p.y + v * q.y, a.y, b.y)
      + least_over(u * p.z + v * q.z, a.z, b.z)
    least < i128(u) * (a_side.limit - margin) + i128(v) * (b_side.limit - margin)
  })
}

type Weight = Int where 0 <= it <= max_slope

// Returns the least product of the slope and a coordinate that's in both spans.
fn least_over(slope: Int, a: Span, b: Span) -> Int {
  require slope.abs() <= 2 * max_slope * max_slope

  claim result.abs() <= 2 * max_slope * max_slope * max_microns

  slope * if slope > 0 { max(a.low, b.low) } else { min(a.high, b.high) }
}
