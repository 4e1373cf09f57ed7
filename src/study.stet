// Measures a bottle in rounds, each of which doubles the work. A round never depends on how many
// will follow, and keeps the best bounds so far, so more rounds can only narrow them.

import ./bounds { Bounds }
import ./cut
import ./findings { Findings, true_findings_overlap }
import ./grid { Block }
import ./room { Found }
import ./searches { Searches }
import ./shape { Shape }
import ./truth { Truth }

pub const max_rounds = 24

pub type Rounds = Int where 0 <= it <= max_rounds

pub fn rounds_within(budget: Int) -> Rounds {
  require 1 <= budget <= 1 << max_rounds

  claim 1 << result <= budget < 2 << result

  var rounds = 0
  while 2 << rounds <= budget { rounds += 1 }
  rounds
}

// `bottlenecks` are what the last round left for the next to look into.
pub data Study { searches: Searches, findings: Findings, bottlenecks: Set<Block>? }

pub spec fn Study.is_sound(self, shape: Shape, perfume: Int) -> Bool {
  heights = shape.cavity_grid.z
  @searches.are_of(shape)
    and heights.low <= @findings.level.low
    and @findings.level.high <= heights.high
    and every truth: Truth {
      if truth.is_of(shape) { @findings.enclose(truth, heights, perfume) }
    }
}

pub fn Study.after(shape: Shape, perfume: Int, rounds: Rounds) -> Study {
  claim result.searches.work() <= 1 << rounds
  claim result.searches.cavity.grid == shape.cavity_grid
  claim result.searches.glass.grid == shape.body_grid
  claim result.is_sound(shape, perfume)
  claim never panics except [cut.field_is_broken, geometry_contradicts_itself, "deep recursion"]
  claim terminates

  if rounds == 0 { return Study.new(shape, perfume) }
  Study.after(shape, perfume, rounds - 1).refined(shape, perfume, 1 << rounds)
}

pub proof fn more_rounds_only_narrow(shape: Shape, perfume: Int, fewer: Rounds, more: Rounds) {
  require fewer <= more
  decreases more

  claim if Study.after(shape, perfume, fewer) returns rough
      and Study.after(shape, perfume, more) returns fine {
    fine.findings.is_within(rough.findings)
  }

  if fewer < more { more_rounds_only_narrow(shape, perfume, fewer, more - 1) }
}

fn Study.new(shape: Shape, perfume: Int) -> Study {
  claim result.is_sound(shape, perfume) and result.searches.work() == 0

  searches = Searches(shape)
  any_level = Bounds { low: shape.cavity_grid.z.low, high: shape.cavity_grid.z.high }
  Found { tiling: tiled, bottlenecks } = searches.room(shape)
  Study { findings: searches.findings(shape, tiled, perfume, any_level), searches, bottlenecks }
}

fn Study.refined(take self, shape: Shape, perfume: Int, max_work: Size) -> Study {
  proved require @is_sound(shape, perfume), @searches.work() <= max_work

  claim result.findings.is_within((old self).findings)
  claim result.is_sound(shape, perfume) and result.searches.work() <= max_work

  @searches.refine(shape, @bottlenecks, max_work)
  Found { tiling: tiled, bottlenecks } = @searches.room(shape)
  @bottlenecks = bottlenecks
  latest = @searches.findings(shape, tiled, perfume, @findings.level)
  prove every truth: Truth {
    if truth.is_of(shape) and truth.is_sharp() { @findings.overlap(latest) }
  } by {
    true_findings_overlap(@findings, latest, truth, shape, perfume)
  }

  if not @findings.overlap(latest) { geometry_contradicts_itself(shape) }
  @findings = @findings.narrowed(latest)
  self
}

// Every call checks that its rounds agree.
pub fn geometry_contradicts_itself(_shape: Shape) -> never {
  // They always do, unless the geometry is wrong about some block.
  proved require every truth: Truth { not (truth.is_of(_shape) and truth.is_sharp()) }

  panic("two bounds on one measure have nothing in common")
}
