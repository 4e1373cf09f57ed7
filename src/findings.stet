// The bounds that have been found on a bottle's measures.

part proofs/findings

import ./bounds { Bounds }
import ./grid { Span, max_microns }
import ./shape { Shape }
import ./truth { Truth, capacity_settles_a_need }

// Volumes are in microliters and heights in microns. `level` is where the perfume would reach if
// nothing spilled, or the top of the cavity's grid if that's lower.
pub data Findings { capacity: Bounds, glass: Bounds, brim: Bounds, level: Bounds }

pub spec fn Findings.is_within(self, wider: Findings) -> Bool {
  @capacity.is_within(wider.capacity)
    and @glass.is_within(wider.glass)
    and @brim.is_within(wider.brim)
    and @level.is_within(wider.level)
}

pub spec fn Findings.enclose(self, truth: Truth, heights: Span, perfume: Int) -> Bool {
  truth.has_capacity(@capacity)
    and truth.has_glass(@glass)
    and truth.has_brim(@brim)
    and truth.has_level(@level, heights, perfume)
}

// The same, for bounds that aren't tied to one grid.
pub spec fn Findings.hold_for(self, truth: Truth, perfume: Int) -> Bool {
  truth.room.figure.fineness >= 1
    and truth.glass.fineness >= 1
    and truth.opening.z <= max_microns
    and truth.has_capacity(@capacity)
    and truth.has_glass(@glass)
    and truth.has_brim(@brim)
    and truth.falls_short_below(@level.low, perfume)
    and (@level.high >= max_microns or truth.holds_below(@level.high, perfume))
}

pub fn Findings.overlap(self, other: Findings) -> Bool {
  @capacity.overlaps(other.capacity)
    and @glass.overlaps(other.glass)
    and @brim.overlaps(other.brim)
    and @level.overlaps(other.level)
}

pub fn Findings.narrowed(self, other: Findings) -> Findings {
  proved require @overlap(other)

  Findings {
    capacity: @capacity.narrowed(other.capacity),
    glass: @glass.narrowed(other.glass),
    brim: @brim.narrowed(other.brim),
    level: @level.narrowed(other.level),
  }
}

pub fn Findings.widened(self, other: Findings) -> Findings {
  claim @is_within(result) and other.is_within(result)

  Findings {
    capacity: @capacity.widened(other.capacity),
    glass: @glass.widened(other.glass),
    brim: @brim.widened(other.brim),
    level: @level.widened(other.level),
  }
}
