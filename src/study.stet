// Measures a bottle in rounds, each of which doubles the work. A round never depends on how many
// will follow, and keeps the best bounds so far, so more rounds can only narrow them.

import ./bounds { Bounds }
import ./brim { BrimSearch }
import ./grid { Block, cells_per_microliter }
import ./solid { Solid }
import ./survey { Survey }

// The glass is the body without the cavity. Each grid covers its solid.
pub data Shape { body: Solid, body_grid: Block, cavity: Solid, cavity_grid: Block }

pub const max_rounds = 24

pub type Rounds = Int where 0 <= it <= max_rounds

// Volumes are in microliters and heights in microns. `level` is where the perfume would reach if
// nothing spilled, or the top of the cavity's grid if that's lower.
pub data Findings { capacity: Bounds, glass: Bounds, brim: Bounds, level: Bounds }

pub spec fn Findings.is_within(self, wider: Findings) -> Bool {
  @capacity.is_within(wider.capacity)
    and @glass.is_within(wider.glass)
    and @brim.is_within(wider.brim)
    and @level.is_within(wider.level)
}

pub data Searches { cavity: Survey, glass: Survey, brim: BrimSearch }
pub data Study { searches: Searches, findings: Findings }

pub fn Study.after(shape: Shape, perfume: Int, rounds: Rounds) -> Study {
  claim result.searches.work() <= 1 << rounds
  claim result.searches.cavity.grid == shape.cavity_grid
  claim result.searches.glass.grid == shape.body_grid

  if rounds == 0 { return Study.new(shape, perfume) }
  Study.after(shape, perfume, rounds - 1).refined(perfume, 1 << rounds)
}

pub proof fn more_rounds_only_narrow(shape: Shape, perfume: Int, fewer: Rounds, more: Rounds) {
  require fewer <= more
  decreases more

  claim if Study.after(shape, perfume, fewer) returns rough
      and Study.after(shape, perfume, more) returns fine {
    fine.findings.is_within(rough.findings)
  }

  if fewer < more { more_rounds_only_narrow(shape, perfume, fewer, more - 1) }
}

fn Study.new(shape: Shape, perfume: Int) -> Study {
  searches = Searches {
    cavity: Survey(shape.cavity, shape.cavity_grid),
    glass: Survey(:combined(:difference, shape.body, shape.cavity), shape.body_grid),
    brim: BrimSearch(shape.body, shape.cavity, shape.cavity_grid),
  }

  any_level = Bounds { low: shape.cavity_grid.z.low, high: shape.cavity_grid.z.high }
  Study { findings: searches.findings(perfume, any_level), searches }
}

fn Study.refined(take self, perfume: Int, max_work: Size) -> Study {
  claim result.findings.is_within((old self).findings)

  @searches.refine(max_work)
  @findings = @findings.narrowed(@searches.findings(perfume, @findings.level))
  self
}

fn Findings.narrowed(self, other: Findings) -> Findings {
  Findings {
    capacity: @capacity.narrowed(other.capacity),
    glass: @glass.narrowed(other.glass),
    brim: @brim.narrowed(other.brim),
    level: @level.narrowed(other.level),
  }
}

pub fn Searches.work(self) -> Int { @cavity.work + @glass.work + @brim.work }

// Shares out the work that's left. The brim is often found early, and the others then get its part.
fn Searches.refine(edit self, max_work: Size) {
  require @work() <= max_work

  claim @work() <= max_work
  claim @cavity.grid == old @cavity.grid and @glass.grid == old @glass.grid

  @brim.refine(@brim.work + (max_work - @work()) / 3)
  @glass.refine(@glass.work + (max_work - @work()) / 2)
  @cavity.refine(@cavity.work + (max_work - @work()))
}

// `level` is what's already known of the perfume's level.
fn Searches.findings(self, perfume: Int, level: Bounds) -> Findings {
  brim = @brim.height()
  capacity = Bounds {
    low: @cavity.volume_below(brim.low).low,
    high: @cavity.volume_below(brim.high).high,
  }

  // The perfume rises past any height that can't hold it, and not past one that surely does.
  may_hold = first_height(level, height => covers(@cavity.volume_below(height).high, perfume))
  holds = first_height(level, height => covers(@cavity.volume_below(height).low, perfume))
  Findings {
    capacity: in_microliters(capacity),
    glass: in_microliters(@glass.volume_below(@glass.grid.z.high)),
    brim,
    level: Bounds { low: max(may_hold - 1, level.low), high: holds },
  }
}

fn covers(cells: Int, microliters: Int) -> Bool { cells / cells_per_microliter >= microliters }

// Returns the first height in the range that's enough, or the end of the range if none is.
fn first_height(range: Bounds, is_enough: fn(Int) -> Bool) -> Int {
  var low = range.low, high = range.high
  while low < high {
    middle = low + (high - low) / 2
    if is_enough(middle) { high = middle } else { low = middle + 1 }
  }

  low
}

fn in_microliters(cells: Bounds) -> Bounds {
  // Rounding never claims more than was found.
  claim result.low * 1_000_000_000 <= cells.low and cells.high <= result.high * 1_000_000_000

  Bounds {
    low: cells.low.floor_div(cells_per_microliter),
    high: cells.high.ceil_div(cells_per_microliter),
  }
}
