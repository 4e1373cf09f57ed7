// The searches that measure a shape, how they share the work, and what they've found between them.

part proofs/searches

import ./bounds { Bounds }
import ./brim { BrimSearch }
import ./findings { Findings }
import ./grid { Block }
import ./openings { OpeningSearch }
import ./room { Found }
import ./shape { Shape }
import ./survey { Survey }
import ./tiling { Tiling }
import ./truth { Truth }
import ./vents { VentSearch }
import ./volumes { in_microliters, level_within, volume_of, volume_up_to }

pub data Searches {
  cavity: Survey,
  glass: Survey,
  brim: BrimSearch,
  openings: OpeningSearch,
  vents: VentSearch,

  // In a family, `brim` never gets past the lowest bottle's brim, so this looks for the highest.
  highest_brim: BrimSearch?,
}

pub spec fn Searches.are_of(self, shape: Shape) -> Bool {
  identical(@cavity.solid, shape.cavity)
    and identical(@glass.solid, shape.glass())
    and identical(@brim.body, shape.body)
    and identical(@brim.cavity, shape.cavity)
    and identical(@openings.body, shape.body)
    and identical(@openings.cavity, shape.cavity)
    and identical(@vents.air.body, shape.body)
    and @cavity.grid == shape.cavity_grid
    and @glass.grid == shape.body_grid
    and @brim.grid == shape.cavity_grid
    and @openings.grid == shape.cavity_grid
    and @vents.air.grid == shape.body_grid
    and if @highest_brim is some(search) {
      shape.thickest is some(walls)
        and identical(search.body, walls.body)
        and identical(search.cavity, walls.cavity)
        and search.grid.z.high == shape.cavity_grid.z.high
    }
}

pub fn Searches.work(self) -> Int {
  @cavity.work
    + @glass.work
    + @brim.work
    + @openings.work
    + @vents.work
    + (@highest_brim?.work else 0)
}

// Shares out the work that's left. The brim is often found early, and the others then get its part.
pub fn Searches.refine(edit self, _shape: Shape, bottlenecks: Set<Block>?, max_work: Size) {
  proved require @are_of(_shape), @work() <= max_work

  claim @are_of(_shape) and @work() <= max_work

  @brim.refine(@brim.work + (max_work - @work()) / 3)
  left = max_work - @work()
  if edit @highest_brim is some(search) {
    search.skip_to(@brim.height().low)
    search.refine(search.work + left / 8)
  }

  // Where a large part of the cavity is unsettled, an opening, a vent or a passage is in doubt. The
  // vents borrow from the glass, on which no verdict waits.
  half = (max_work - @work()) / 2
  outer_work = @glass.work + @vents.work + half
  if bottlenecks is not none {
    @openings.refine(@openings.work + half / 3, @brim.height().low)
    @vents.refine(@openings.doors(), @vents.work + half * 2 / 3)
  }

  @glass.refine(outer_work - @vents.work)
  if bottlenecks is some(wanted) {
    @cavity.refine_where(wanted, @cavity.work + (max_work - @work()) / 2)
  }

  @cavity.refine(@cavity.work + (max_work - @work()))
}

pub fn Searches.room(self, shape: Shape) -> Found {
  proved require @are_of(shape)

  claim every truth: Truth {
    if truth.is_of(shape) { tiling.are_true_of(result.tiling.tiles, truth.room.figure) }
  }

  room.find(@cavity, @openings, @vents.air, shape.mouths, @brim.height().low)
}

// `tiled` is the room, and `level` is what's already known of the perfume's level.
pub fn Searches.findings(
  self,
  shape: Shape,
  tiled: Tiling,
  perfume: Int,
  level: Bounds,
) -> Findings {
  spec heights = shape.cavity_grid.z

  proved require @are_of(shape), heights.low <= level.low, level.high <= heights.high
  proved require every truth: Truth {
    if truth.is_of(shape) {
      tiling.are_true_of(tiled.tiles, truth.room.figure)
        and truth.has_level(level, heights, perfume)
    }
  }

  claim result.level.is_within(level)
  claim every truth: Truth {
    if truth.is_of(shape) { result.enclose(truth, heights, perfume) }
  }

  glass = volume_of(@glass)
  brim = @brim_height()

  top = if shape.fill_limit is some(limit) { brim.lesser(limit) } else { brim }
  capacity = in_microliters(volume_up_to(tiled, top))
  prove every truth: Truth {
    if truth.is_of(shape) { truth.has_capacity(capacity) }
  } by {
    capacity_is_true(tiled, truth, top, capacity)
  }

  closer = level_within(tiled, perfume, level)
  prove every truth: Truth {
    if truth.is_of(shape) { truth.has_level(closer, heights, perfume) }
  } by {
    level_is_true(tiled, truth, perfume, closer)
  }

  Findings { capacity, glass, brim, level: closer }
}

fn Searches.brim_height(self) -> Bounds {
  height = @brim.height()
  if @highest_brim is some(search) and height.low <= search.height().high < height.high {
    Bounds { ..height, high: search.height().high }
  } else {
    height
  }
}
