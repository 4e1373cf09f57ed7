// The searches that measure a shape, how they share the work, and what they've found between them.

part proofs/searches

import ./bounds { Bounds }
import ./brims { Brims }
import ./findings { Findings }
import ./grid { Block }
import ./openings { OpeningSearch }
import ./room { Found }
import ./shape { Shape }
import ./survey { Survey }
import ./tiling { Tiling }
import ./truth { Truth }
import ./vents { VentSearch }
import ./volumes { in_microliters, level_within, volume_of, volume_up_to }

pub data Searches {
  cavity: Survey,
  glass: Survey,
  brims: Brims,
  openings: OpeningSearch,
  vents: VentSearch,
}

pub spec fn Searches.are_of(self, shape: Shape) -> Bool {
  identical(@cavity.solid, shape.cavity)
    and identical(@glass.solid, shape.glass())
    and @brims.are_of(shape)
    and identical(@openings.body, shape.body)
    and identical(@openings.cavity, shape.cavity)
    and identical(@vents.air.body, shape.body)
    and @cavity.grid == shape.cavity_grid
    and @glass.grid == shape.body_grid
    and @openings.grid == shape.cavity_grid
    and @vents.air.grid == shape.body_grid
}

pub fn Searches.new(shape: Shape) -> Searches {
  claim result.are_of(shape) and result.work() == 0

  Searches {
    cavity: Survey(shape.cavity, shape.cavity_grid),
    glass: Survey(shape.glass(), shape.body_grid),
    brims: Brims(shape),
    openings: OpeningSearch(shape.body, shape.cavity, shape.cavity_grid),
    vents: VentSearch(shape.body, shape.body_grid),
  }
}

pub fn Searches.work(self) -> Int {
  @cavity.work + @glass.work + @brims.work() + @openings.work + @vents.work
}

// Shares out the work that's left. The shares only decide how soon the bounds close in, and any
// others would give true bounds too. The cavity goes last, and gets all that the others don't use.
pub fn Searches.refine(edit self, _shape: Shape, bottlenecks: Set<Block>?, max_work: Size) {
  proved require @are_of(_shape), @work() <= max_work

  claim @are_of(_shape) and @work() <= max_work

  // The brim is often found early. The glass and the cavity then have half each of what it leaves.
  @brims.refine(max_work - @work())
  half = (max_work - @work()) / 2
  if bottlenecks is some(wanted) {
    // A large part of the cavity is unsettled, so an opening, a vent or a passage is in doubt. The
    // openings take a third of the cavity's half. The vents may take more of the glass's, since no
    // verdict waits on the glass.
    @openings.refine(@openings.work + half / 3, @brims.floor())
    vents_before = @vents.work
    @vents.refine(@openings.doors(), @vents.work + half * 2 / 3)
    spent_on_vents = @vents.work - vents_before
    @glass.refine(@glass.work + half - spent_on_vents)

    // The passages may never be settled, so half is kept for the cavity's volume.
    @cavity.refine_where(wanted, @cavity.work + (max_work - @work()) / 2)
  } else {
    @glass.refine(@glass.work + half)
  }

  @cavity.refine(@cavity.work + (max_work - @work()))
}

pub fn Searches.room(self, shape: Shape) -> Found {
  proved require @are_of(shape)

  claim every truth: Truth {
    if truth.is_of(shape) { tiling.are_true_of(result.tiling.tiles, truth.room.figure) }
  }

  room.find(@cavity, @openings, @vents.air, shape.family?.mouths else [], @brims.floor())
}

// `tiled` is the room, and `level` is what's already known of the perfume's level.
pub fn Searches.findings(
  self,
  shape: Shape,
  tiled: Tiling,
  perfume: Int,
  level: Bounds,
) -> Findings {
  spec heights = shape.cavity_grid.z

  proved require @are_of(shape), heights.low <= level.low, level.high <= heights.high
  proved require every truth: Truth {
    if truth.is_of(shape) {
      tiling.are_true_of(tiled.tiles, truth.room.figure)
        and truth.has_level(level, heights, perfume)
    }
  }

  claim result.level.is_within(level)
  claim every truth: Truth {
    if truth.is_of(shape) { result.enclose(truth, heights, perfume) }
  }

  glass = volume_of(@glass)
  brim = @brims.height()

  top = if shape.fill_limit is some(limit) { brim.lesser(limit) } else { brim }
  capacity = in_microliters(volume_up_to(tiled, top))
  prove every truth: Truth {
    if truth.is_of(shape) { truth.has_capacity(capacity) }
  } by {
    capacity_is_true(tiled, truth, top, capacity)
  }

  closer = level_within(tiled, perfume, level)
  prove every truth: Truth {
    if truth.is_of(shape) { truth.has_level(closer, heights, perfume) }
  } by {
    level_is_true(tiled, truth, perfume, closer)
  }

  Findings { capacity, glass, brim, level: closer }
}
