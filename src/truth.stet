// What the claims mean by a bottle's true measures, and what they suppose of the geometry. None of
// this is run.

part proofs/truth

import ./bounds { Bounds }
import ./brim
import ./cut
import ./figure { Figure }
import ./grid { Cube, Microns, Span, max_microns }
import ./room { Room }
import ./shape { Shape }

// A bottle as it really is. Its brim is in the cell `opening`, or else at the top of the cavity's
// grid, so `opening.z` is the brim's height rounded down. `brim_ceiling` is that height rounded up.
// `fill_limit` is its own, if it has one, rounded down and up in the same way.
pub spec data Truth {
  cavity: Figure,
  room: Room,
  glass: Figure,
  opening: Cube,
  brim_ceiling: Microns,
  fill_limit: Bounds?,
}

// The capacity ends at the brim or the fill limit, whichever is lower. This is rounded down.
pub spec fn Truth.top_floor(self) -> Int {
  if @fill_limit is some(limit) { min(@opening.z, limit.low) } else { @opening.z }
}

// The same height, rounded up.
pub spec fn Truth.top_ceiling(self) -> Int {
  if @fill_limit is some(limit) { min(@brim_ceiling, limit.high) } else { @brim_ceiling }
}

// True if the floating-point geometry is right about this bottle in each single block, and
// about which neighbors are joined. It's tested that it is, and all that's proved about true values
// starts from here.
pub spec fn Truth.is_of(self, shape: Shape) -> Bool {
  around = shape.cavity_grid
  is_open = around.has(@opening) and brim.is_never_sealed(@opening, shape.body, shape.cavity)
  cut.is_figure_of(@cavity, shape.cavity, around)
    and @room.is_of(@cavity, shape.body, shape.cavity, around)
    and @room.is_poured_from_open_doors(shape.body, shape.body_grid, shape.cavity)
    and cut.is_figure_of(@glass, :combined(:difference, shape.body, shape.cavity), shape.body_grid)
    and (is_open or @opening.z == around.z.high)
    and @opening.z <= @brim_ceiling <= around.z.high
    and brim.is_never_open_below(@brim_ceiling, shape.body, shape.cavity)
    and @has_fill_limit(shape.fill_limit)
    and if shape.family is some(common) {
      @room.has_mouths(common.mouths, shape.cavity)
        and brim.is_never_open_below(@brim_ceiling, common.outer_body, common.inner_cavity)
    }
}

spec fn Truth.has_fill_limit(self, microns: Bounds?) -> Bool {
  wide = microns else return @fill_limit is none
  @fill_limit is some(own) and own.is_within(wide)
}

// The capacity is the room's volume below both the brim and the fill limit, so the low end counts
// nothing above the lowest opening or the stopper's underside.
pub spec fn Truth.has_capacity(self, microliters: Bounds) -> Bool {
  @room.figure.has_at_least(microliters.low * 1_000_000_000, @top_floor())
    and @room.figure.has_at_most(microliters.high * 1_000_000_000, @top_ceiling())
}

pub spec fn Truth.has_glass(self, microliters: Bounds) -> Bool {
  @glass.has_at_least(microliters.low * 1_000_000_000, max_microns)
    and @glass.has_at_most(microliters.high * 1_000_000_000, max_microns)
}

pub spec fn Truth.has_brim(self, microns: Bounds) -> Bool {
  microns.low <= @opening.z and @brim_ceiling <= microns.high
}

pub spec fn Truth.holds_below(self, height: Int, microliters: Int) -> Bool {
  @room.figure.has_at_least(microliters * 1_000_000_000, height)
}

pub spec fn Truth.falls_short_below(self, height: Int, microliters: Int) -> Bool {
  @room.figure.has_at_most(microliters * 1_000_000_000 - 1, height)
}

// An end that's still at the end of the grid says nothing.
pub spec fn Truth.has_level(self, level: Bounds, heights: Span, perfume: Int) -> Bool {
  (level.low == heights.low or @falls_short_below(level.low, perfume))
    and (level.high == heights.high or @holds_below(level.high, perfume))
}

// True if the specks are small enough to tell each volume to within a microliter.
pub spec fn Truth.is_sharp(self) -> Bool {
  @room.figure.touched_below(@top_floor()) - @room.figure.filled_below(@top_ceiling())
      < 1_000_000_000 * @room.figure.specks_per_cell()
    and @glass.touched_below(max_microns) - @glass.filled_below(max_microns)
      < 1_000_000_000 * @glass.specks_per_cell()
}
