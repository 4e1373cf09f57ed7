// Compiles a bottle that's described as combined solids, and gives guaranteed bounds on its
// capacity, glass volume and fill height for each set of dimensions, or for whole ranges of them.

must only panic explicitly

import ./src/bounds { Bounds }
import ./src/compiler
import ./src/corners
import ./src/cut
import ./src/findings { Findings, level_is_true_if_it_fits }
import ./src/grid { Block }
import ./src/interval { Interval }
import ./src/numbers { Dimension, Range, Setting }
import ./src/portion { Member }
import ./src/problem { Problem }
import ./src/program { Program }
import ./src/shape { Shape }
import ./src/study { Rounds, Study, rounds_within }
import ./src/survey { Cells }
import ./src/sweep { Sweep }
import ./src/trials { Culprit, Question }
import ./src/truth { Truth, capacity_is_below_each_top, no_room_holds_nothing }

// The largest work budget. It limits the memory that one call takes.
export const max_budget: Int = 1 << study.max_rounds

// What the bottle has to hold, in microliters: the perfume, and the air space above it.
pub data Contents { perfume_ul: Int, air_ul: Int }

pub type Verdict =
  // The lower capacity bound covers the perfume and its air space.
  | large_enough
  // Even the upper bound doesn't. For ranges, that's the upper bound of some one bottle.
  | too_small
  // The bounds can't tell. A larger budget may.
  | undecided

// Volumes are in microliters, and heights are in microns above the description's z = 0.
pub data Report {
  verdict: Verdict,

  // The volume below the brim of the cavity that's joined to an opening.
  capacity_ul: Bounds,

  // The volume of the body without the cavity.
  glass_ul: Bounds,

  // The height of the perfume's surface. It's none unless the perfume is sure to fit.
  fill_height_um: Bounds?,

  // The lowest height at which the cavity is open. If that's below the mouth, the bottle leaks.
  brim_um: Bounds,

  // The cavity and the glass each have a grid of their own.
  cavity_cells: Cells,
  glass_cells: Cells,

  // How much of the budget was spent.
  work: Int,
}

// Each of its bounds means what it does in a Report, and holds for every bottle within the ranges.
pub data RangeReport {
  verdict: Verdict,
  capacity_ul: Bounds,
  glass_ul: Bounds,
  fill_height_um: Bounds?,
  brim_um: Bounds,

  // If the verdict is too small, that bottle's value for each dimension, in the order they were
  // declared. Otherwise it's empty.
  small_bottle: List<Setting>,

  // How much of the budget was spent.
  work: Int,
}

// A compiled description. It never changes, so several threads may measure it at once.
pub type Design { program: Program }

export fn Design.compile(description: Str) -> Design fails Problem {
  // Whatever the text, the call ends, and only a full stack can stop it.
  claim terminates
  claim never panics except ["deep recursion"]

  Design { program: compiler.compile(description) }
}

// Returns the dimensions that can be set, in the order they were declared.
export fn Design.dimensions(self) -> [Dimension] { @program.numbers.dimensions }

// Measures the bottle. A dimension that has no setting keeps its initial value. `budget` is how
// many blocks of space may be examined, and is rounded down to a power of two.
export fn Design.measure(self, settings: [Setting], contents: Contents, budget: Int) -> Report
    fails Problem {
  spec needed = contents.perfume_ul + contents.air_ul

  claim if succeeds {
    (result.verdict is :large_enough) == (result.capacity_ul.low >= needed)
  }

  claim if succeeds {
    (result.verdict is :too_small) == (result.capacity_ul.high < needed)
  }

  claim if succeeds {
    (result.fill_height_um is not none) == (result.capacity_ul.low >= contents.perfume_ul)
  }

  claim if succeeds and @program.shape(settings) returns made {
    adds_up(result.cavity_cells, made.cavity_grid) and adds_up(result.glass_cells, made.body_grid)
  }

  claim if succeeds { result.work <= budget }

  // A sound request is never refused.
  claim if @program.shape(settings) returns _ {
    succeeds == (contents.perfume_ul > 0 and contents.air_ul >= 0 and 1 <= budget <= max_budget)
  }

  // Whatever air space is asked for, an approved bottle holds the perfume and has a fill line.
  claim if succeeds and result.verdict is :large_enough {
    result.capacity_ul.low >= contents.perfume_ul > 0 and result.fill_height_um is not none
  }

  // If the geometry is right about each single block and each two neighbors, the true values are
  // within the bounds.
  claim if succeeds and @program.shape(settings) returns made {
    every truth: Truth {
      if truth.is_of(made) { result.encloses(truth, contents) }
    }
  }

  // Every call ends, and only the geometry's own checks or a full stack can stop one.
  claim terminates
  claim never panics except [
    cut.field_is_broken,
    study.geometry_contradicts_itself,
    "deep recursion",
  ]

  check_request(contents, budget)
  shape = @program.shape(settings)
  report(Study.after(shape, contents.perfume_ul, rounds_within(budget)), shape, contents)
}

pub proof fn a_larger_budget_never_widens(
  design: Design,
  settings: [Setting],
  contents: Contents,
  smaller: Int,
  larger: Int,
) {
  require 1 <= smaller <= larger <= max_budget

  claim if design.measure(settings, contents, smaller) returns rough
      and design.measure(settings, contents, larger) returns fine {
    fine.refines(rough)
  }

  if design.program.shape(settings) returns shape
      and rounds_within(smaller) returns fewer
      and rounds_within(larger) returns more {
    study.more_rounds_only_narrow(shape, contents.perfume_ul, fewer, more)
  }
}

// Measures every bottle whose dimensions are within the ranges, in every combination. The other
// dimensions have their settings or their initial values. `budget` is for the whole call.
export fn Design.measure_ranges(
  self,
  settings: [Setting],
  ranges: [Range],
  contents: Contents,
  budget: Int,
) -> RangeReport fails Problem {
  claim if succeeds {
    (result.verdict is :large_enough)
      == (result.capacity_ul.low >= contents.perfume_ul + contents.air_ul)
  }

  claim if succeeds {
    (result.fill_height_um is not none) == (result.capacity_ul.low >= contents.perfume_ul)
  }

  claim if succeeds { result.work <= budget }
  claim if succeeds {
    contents.perfume_ul > 0 and contents.air_ul >= 0 and 1 <= budget <= max_budget
  }

  // A bottle that's named is within the ranges, and is too small by itself at the same budget.
  claim if succeeds
      and result.verdict is :too_small
      and @program.numbers.intervals(settings, ranges) returns asked {
    @program.numbers.are_set_within(result.small_bottle, asked)
      and @is_too_small(result.small_bottle, contents, budget)
  }

  // Up to three ranges aren't left undecided if a bottle at their ends is plainly too small.
  claim if succeeds
      and budget >= 1_048_576
      and @program.numbers.intervals(settings, ranges) returns asked
      and 1 <= asked.count(range => not range.is_single()) <= 3 {
    every are_high: List<Bool> {
      if interval.is_corner(are_high, asked)
          and @program.numbers.settings_at_ends(asked, are_high) returns corner
          and @measure(corner, contents, 16_384) returns alone
          and alone.verdict is :too_small {
        result.verdict is not :undecided
      }
    }
  }

  // A sound request is only refused if some values within its ranges give no bottle.
  claim if fails
      and contents.perfume_ul > 0
      and contents.air_ul >= 0
      and 1 <= budget <= max_budget
      and @program.numbers.intervals(settings, ranges) returns asked {
    @has_mistake_within(asked)
  }

  // If the geometry is right about a bottle within the ranges, its true values are within the
  // bounds. And ranges aren't approved if any of their values give no bottle.
  claim if succeeds and @program.numbers.intervals(settings, ranges) returns asked {
    every member: Member {
      if interval.have(asked, member.values)
          and member.is_of(@question(asked, contents))
          and not asked.all(Interval.is_single) {
        if member.truth is some(truth) {
          result.encloses(truth, contents)
        } else {
          result.verdict is not :large_enough
        }
      }
    }
  }

  // Ranges of single values get that one bottle's answer.
  claim if succeeds
      and @program.numbers.intervals(settings, ranges) returns asked
      and asked.all(Interval.is_single)
      and @measure(@lowest_settings(asked), contents, budget) returns one {
    (result.verdict, result.capacity_ul, result.glass_ul, result.fill_height_um, result.brim_um)
      == (one.verdict, one.capacity_ul, one.glass_ul, one.fill_height_um, one.brim_um)
  }

  claim terminates
  claim never panics except [
    cut.field_is_broken,
    study.geometry_contradicts_itself,
    portion.ranges_contradict_themselves,
    "deep recursion",
  ]

  check_request(contents, budget)
  intervals = @program.numbers.intervals(settings, ranges)
  if intervals.all(Interval.is_single) {
    return @measure_only(@lowest_settings(intervals), contents, budget)
  }

  prove every are_high: List<Bool> {
    if intervals.count(range => not range.is_single()) <= 3
        and interval.is_corner(are_high, intervals)
        and @program.numbers.settings_at_ends(intervals, are_high) returns corner
        and @measure(corner, contents, 16_384) returns alone
        and alone.verdict is :too_small {
      corners.has_small_corner(@question(intervals, contents))
    }
  } by {
    small_corner_is_plain(self, intervals, are_high, contents)
  }

  @measure_all(intervals, contents, budget)
}

proof fn small_corner_is_plain(
  design: Design,
  asked: [Interval],
  are_high: [Bool],
  contents: Contents,
) {
  require design.question(asked, contents).is_valid()

  claim if asked.count(range => not range.is_single()) <= 3
      and interval.is_corner(are_high, asked)
      and design.program.numbers.settings_at_ends(asked, are_high) returns corner
      and design.measure(corner, contents, 16_384) returns alone
      and alone.verdict is :too_small {
    corners.is_plainly_small(are_high, design.question(asked, contents))
  }
}

pub proof fn a_larger_budget_never_widens_ranges(
  design: Design,
  settings: [Setting],
  ranges: [Range],
  contents: Contents,
  smaller: Int,
  larger: Int,
) {
  require 1 <= smaller <= larger <= max_budget

  claim if design.measure_ranges(settings, ranges, contents, smaller) returns rough
      and design.measure_ranges(settings, ranges, contents, larger) returns fine {
    fine.refines(rough)
  }

  // Nor does it turn a verdict into a refusal.
  claim if design.measure_ranges(settings, ranges, contents, smaller) returns rough
      and design.measure_ranges(settings, ranges, contents, larger) fails {
    rough.verdict is :undecided
  }

  if design.program.numbers.intervals(settings, ranges) returns intervals
      and contents.perfume_ul > 0
      and rounds_within(smaller) returns fewer
      and rounds_within(larger) returns more {
    sweep.more_rounds_only_refine(design.question(intervals, contents), fewer, more)
    if design.lowest_settings(intervals) returns only {
      a_larger_budget_never_widens(design, only, contents, smaller, larger)
    }
  }
}

fn Design.question(self, intervals: [Interval], contents: Contents) -> Question {
  Question {
    source: @program,
    ranges: intervals,
    perfume: contents.perfume_ul,
    needed: contents.needed(),
  }
}

fn Design.lowest_settings(self, intervals: [Interval]) -> List<Setting> {
  proved require intervals.size == @program.numbers.dimensions.size
  proved require every range in intervals { range.low <= range.high }

  @program.numbers.settings_at(intervals, List.filled(intervals.size, 0.0))
}

fn Design.measure_only(
  self,
  take settings: List<Setting>,
  contents: Contents,
  budget: Int,
) -> RangeReport {
  one = @measure(settings, contents, budget) catch mistake { fail made_by(settings, mistake) }
  RangeReport {
    verdict: one.verdict,
    capacity_ul: one.capacity_ul,
    glass_ul: one.glass_ul,
    fill_height_um: one.fill_height_um,
    brim_um: one.brim_um,
    small_bottle: if one.verdict is :too_small { settings } else { [] },
    work: one.work,
  }
}

fn Design.measure_all(self, asked: [Interval], contents: Contents, budget: Int) -> RangeReport {
  proved require @question(asked, contents).is_valid(),
    contents.air_ul >= 0,
    1 <= budget <= max_budget

  claim if succeeds and result.verdict is :too_small {
    @is_too_small(result.small_bottle, contents, budget)
  }

  claim if succeeds
      and budget >= 1_048_576
      and corners.has_small_corner(@question(asked, contents)) {
    result.verdict is not :undecided
  }

  claim if fails { @has_mistake_within(asked) }

  finished = Sweep.after(@question(asked, contents), rounds_within(budget))
  Culprit { settings, fault } =
    finished.tried.culprit else return range_report(finished, none, contents)
  match fault {
    :mistake(mistake) => fail made_by(settings, mistake)
    :too_small(_rounds) => {
      proof stays_too_small(self, asked, settings, contents, _rounds, budget)
      range_report(finished, settings, contents)
    }
  }
}

proof fn stays_too_small(
  design: Design,
  asked: [Interval],
  settings: [Setting],
  contents: Contents,
  rounds: Rounds,
  budget: Int,
) {
  require 1 << rounds <= budget <= max_budget
  require trials.falls_short(design.question(asked, contents), settings, rounds)

  claim design.is_too_small(settings, contents, budget)

  if design.program.shape(settings) returns shape and rounds_within(budget) returns more {
    study.more_rounds_only_narrow(shape, contents.perfume_ul, rounds, more)
  }
}

fn range_report(
  finished: Sweep,
  take small_bottle: List<Setting>?,
  contents: Contents,
) -> RangeReport {
  claim every truth: Truth {
    if finished.findings.hold_for(truth, contents.perfume_ul) { result.encloses(truth, contents) }
  }

  findings = finished.findings
  RangeReport {
    verdict: if findings.capacity.low >= contents.needed() {
      :large_enough
    } else if small_bottle is none {
      :undecided
    } else {
      :too_small
    },
    capacity_ul: findings.capacity,
    glass_ul: findings.glass,
    fill_height_um: fill_height(findings, contents),
    brim_um: findings.brim,
    small_bottle: small_bottle else [],
    work: finished.work,
  }
}

// Adds the values that make a mistake to its message, with all of their digits.
fn made_by(settings: [Setting], take mistake: Problem) -> Problem {
  if not settings.is_empty() { mistake.message.add(", with") }
  for Setting { name, value } in settings { mistake.message.add(" {name}={value}") }
  mistake
}

spec fn Report.encloses(self, truth: Truth, contents: Contents) -> Bool {
  needed = contents.perfume_ul + contents.air_ul
  has_fill_height = if @fill_height_um is some(height) {
    truth.falls_short_below(height.low, contents.perfume_ul)
      and truth.holds_below(height.high, contents.perfume_ul)
      // No fill line is shown for perfume that would leak out before it got there.
      and truth.holds_below(truth.opening.z, contents.perfume_ul)
  } else {
    true
  }

  truth.has_capacity(@capacity_ul)
    and truth.has_glass(@glass_ul)
    and truth.has_brim(@brim_um)
    and @cavity_cells.are_true_of(truth.cavity)
    and @glass_cells.are_true_of(truth.glass)
    and has_fill_height
    // Nothing is promised of a cavity that no opening leads into.
    and (truth.room.cells.size > 0 or (@capacity_ul.low <= 0 and @fill_height_um is none))
    // An approved bottle really holds the perfume and its air below its lowest opening.
    and (@verdict is not :large_enough or truth.holds_below(truth.opening.z, needed))
    // A rejected one really doesn't, below that and its fill limit.
    and (@verdict is not :too_small or truth.falls_short_below(truth.top_ceiling(), needed))
    and is_clear_of_stopper(truth, @capacity_ul)
}

// All of the capacity that's promised is really there below the bottle's own fill limit.
spec fn is_clear_of_stopper(truth: Truth, capacity: Bounds) -> Bool {
  if truth.fill_limit is some(limit) { truth.holds_below(limit.low, capacity.low) } else { true }
}

// No bound is wider, and neither a fill height nor a verdict is taken back.
spec fn Report.refines(self, rough: Report) -> Bool {
  keeps_fill_height = if rough.fill_height_um is some(wide) {
    @fill_height_um is some(height) and height.is_within(wide)
  } else {
    true
  }

  @capacity_ul.is_within(rough.capacity_ul)
    and @glass_ul.is_within(rough.glass_ul)
    and @brim_um.is_within(rough.brim_um)
    and keeps_fill_height
    and (rough.verdict is :undecided or @verdict == rough.verdict)
}

spec fn Design.has_mistake_within(self, asked: [Interval]) -> Bool {
  any settings: List<Setting> {
    @program.numbers.are_set_within(settings, asked) and trials.are_refused(settings, @program)
  }
}

spec fn Design.is_too_small(self, settings: [Setting], contents: Contents, budget: Int) -> Bool {
  @program.shape(settings) returns _
    and if @measure(settings, contents, budget) returns alone { alone.verdict is :too_small }
}

spec fn RangeReport.encloses(self, truth: Truth, contents: Contents) -> Bool {
  has_fill_height = if @fill_height_um is some(height) {
    truth.falls_short_below(height.low, contents.perfume_ul)
      and truth.holds_below(height.high, contents.perfume_ul)
      and truth.holds_below(truth.opening.z, contents.perfume_ul)
  } else {
    true
  }

  truth.has_capacity(@capacity_ul)
    and truth.has_glass(@glass_ul)
    and truth.has_brim(@brim_um)
    and has_fill_height
    // Each bottle of an approved range really holds the perfume and its air below its lowest
    // opening.
    and (@verdict is not :large_enough
      or truth.holds_below(truth.opening.z, contents.perfume_ul + contents.air_ul))
    and is_clear_of_stopper(truth, @capacity_ul)
}

spec fn RangeReport.refines(self, rough: RangeReport) -> Bool {
  keeps_fill_height = if rough.fill_height_um is some(wide) {
    @fill_height_um is some(height) and height.is_within(wide)
  } else {
    true
  }

  @capacity_ul.is_within(rough.capacity_ul)
    and @glass_ul.is_within(rough.glass_ul)
    and @brim_um.is_within(rough.brim_um)
    and keeps_fill_height
    and (rough.verdict is :undecided or @verdict == rough.verdict)
}

spec fn adds_up(cells: Cells, grid: Block) -> Bool {
  Cells { inside, outside, undecided, whole_grid } = cells
  inside >= 0
    and outside >= 0
    and undecided >= 0
    and inside + outside + undecided == whole_grid == grid.cells()
}

fn check_request(contents: Contents, budget: Int) {
  if contents.perfume_ul <= 0 { fail bad_request("the perfume's volume must be positive") }
  if contents.air_ul < 0 { fail bad_request("the air space can't be negative") }
  if not 1 <= budget <= max_budget {
    fail bad_request("the budget must be from 1 to {max_budget}")
  }
}

fn bad_request(message: Str) -> Problem { Problem { kind: :bad_request, message } }

fn report(finished: Study, _shape: Shape, contents: Contents) -> Report {
  proved require finished.is_sound(_shape, contents.perfume_ul), contents.perfume_ul > 0

  claim every truth: Truth {
    if truth.is_of(_shape) { result.encloses(truth, contents) }
  } by {
    level_is_true_if_it_fits(finished.findings, truth, _shape, contents.perfume_ul)
    no_room_holds_nothing(truth, _shape, finished.findings.capacity)
    capacity_is_below_each_top(truth, finished.findings.capacity)
  }

  Study { searches, findings, .. } = finished
  Report {
    verdict: verdict(findings.capacity, contents),
    capacity_ul: findings.capacity,
    glass_ul: findings.glass,
    fill_height_um: fill_height(findings, contents),
    brim_um: findings.brim,
    cavity_cells: searches.cavity.cells(),
    glass_cells: searches.glass.cells(),
    work: searches.work(),
  }
}

fn fill_height(findings: Findings, contents: Contents) -> Bounds? {
  if findings.capacity.low >= contents.perfume_ul { findings.level } else { none }
}

fn Contents.needed(self) -> i128 { i128(@perfume_ul) + @air_ul }

fn verdict(capacity: Bounds, contents: Contents) -> Verdict {
  needed = contents.needed()
  if capacity.low >= needed {
    :large_enough
  } else if capacity.high < needed {
    :too_small
  } else {
    :undecided
  }
}
