// Compiles a bottle that's described as combined solids, and gives guaranteed bounds on its
// capacity, glass volume and fill height for each set of dimensions, or for whole ranges of them.
//
// This file is the interface. The terms that its claims use are defined in src/promises.stet.

must only panic explicitly

part src/promises, src/reports, src/proofs/bottle

import ./src/bounds { Bounds }
import ./src/compiler
import ./src/corners
import ./src/cut
import ./src/findings { Findings, level_is_true_if_it_fits }
import ./src/grid { Block }
import ./src/interval { Interval }
import ./src/numbers { Dimension, Range, Setting }
import ./src/portion { Member }
import ./src/problem { Problem }
import ./src/program { Program }
import ./src/shape { Shape }
import ./src/study { Rounds, Study, rounds_within }
import ./src/survey { Cells }
import ./src/sweep { Sweep }
import ./src/trials { Culprit, Question }
import ./src/truth { Truth, capacity_is_below_each_top, no_room_holds_nothing }

// The largest work budget. It limits the memory that one call takes.
export const max_budget: Int = 1 << study.max_rounds

// What the bottle has to hold, in microliters: the perfume, and the air space above it.
pub data Contents { perfume_ul: Int, air_ul: Int }

pub type Verdict =
  // The lower capacity bound covers the perfume and its air space.
  | large_enough
  // Even the upper bound doesn't. For ranges, that's the upper bound of some one bottle.
  | too_small
  // The bounds can't tell. A larger budget may.
  | undecided

// Volumes are in microliters, and heights are in microns above the description's z = 0.
pub data Report {
  verdict: Verdict,

  // The volume of the cavity that's joined to the open air, up to the brim or the fill limit,
  // whichever is lower.
  capacity_ul: Bounds,

  // The volume of the body without the cavity.
  glass_ul: Bounds,

  // The height of the perfume's surface. It's none unless the perfume is sure to fit.
  fill_height_um: Bounds?,

  // The lowest height at which the cavity is open. If that's below the mouth, the bottle leaks.
  brim_um: Bounds,

  // The cavity and the glass each have a grid of their own.
  cavity_cells: Cells,
  glass_cells: Cells,

  // How much of the budget was spent.
  work: Int,
}

// Each of its bounds means what it does in a Report, and holds for every bottle within the ranges.
pub data RangeReport {
  verdict: Verdict,
  capacity_ul: Bounds,
  glass_ul: Bounds,
  fill_height_um: Bounds?,
  brim_um: Bounds,

  // If the verdict is too small, that bottle's value for each dimension, in the order they were
  // declared. Otherwise it's empty.
  small_bottle: List<Setting>,

  // How much of the budget was spent.
  work: Int,
}

// A compiled description. It never changes, so several threads may measure it at once.
pub type Design { program: Program }

export fn Design.compile(description: Str) -> Design fails Problem {
  // Whatever the text, the call ends, and only a full stack can stop it.
  claim terminates
  claim never panics except ["deep recursion"]

  Design { program: compiler.compile(description) }
}

// Returns the dimensions that can be set, in the order they were declared.
export fn Design.dimensions(self) -> [Dimension] { @program.numbers.dimensions }

// Measures the bottle. A dimension that has no setting keeps its initial value. `budget` is how
// many blocks of space may be examined, and is rounded down to a power of two.
export fn Design.measure(self, settings: [Setting], contents: Contents, budget: Int) -> Report
    fails Problem {
  spec needed = contents.perfume_ul + contents.air_ul

  claim if succeeds {
    (result.verdict is :large_enough) == (result.capacity_ul.low >= needed)
  }

  claim if succeeds {
    (result.verdict is :too_small) == (result.capacity_ul.high < needed)
  }

  claim if succeeds {
    (result.fill_height_um is not none) == (result.capacity_ul.low >= contents.perfume_ul)
  }

  claim if succeeds and @program.shape(settings) returns made {
    adds_up(result.cavity_cells, made.cavity_grid) and adds_up(result.glass_cells, made.body_grid)
  }

  claim if succeeds { result.work <= budget }

  // A sound request is never refused.
  claim if @program.shape(settings) returns _ {
    succeeds == (contents.perfume_ul > 0 and contents.air_ul >= 0 and 1 <= budget <= max_budget)
  }

  // Whatever air space is asked for, an approved bottle holds the perfume and has a fill line.
  claim if succeeds and result.verdict is :large_enough {
    result.capacity_ul.low >= contents.perfume_ul > 0 and result.fill_height_um is not none
  }

  // If the geometry is right about each single block and each two neighbors, the true values are
  // within the bounds.
  claim if succeeds and @program.shape(settings) returns made {
    every truth: Truth {
      if truth.is_of(made) { result.encloses(truth, contents) }
    }
  }

  // Every call ends, and only the geometry's own checks or a full stack can stop one.
  claim terminates
  claim never panics except [
    cut.field_is_broken,
    study.geometry_contradicts_itself,
    "deep recursion",
  ]

  check_request(contents, budget)
  shape = @program.shape(settings)
  report(Study.after(shape, contents.perfume_ul, rounds_within(budget)), shape, contents)
}

// Measures every bottle whose dimensions are within the ranges, in every combination. The other
// dimensions have their settings or their initial values. `budget` is for the whole call.
export fn Design.measure_ranges(
  self,
  settings: [Setting],
  ranges: [Range],
  contents: Contents,
  budget: Int,
) -> RangeReport fails Problem {
  claim if succeeds {
    (result.verdict is :large_enough)
      == (result.capacity_ul.low >= contents.perfume_ul + contents.air_ul)
  }

  claim if succeeds {
    (result.fill_height_um is not none) == (result.capacity_ul.low >= contents.perfume_ul)
  }

  claim if succeeds { result.work <= budget }
  claim if succeeds {
    contents.perfume_ul > 0 and contents.air_ul >= 0 and 1 <= budget <= max_budget
  }

  // A bottle that's named is within the ranges, and is too small by itself at the same budget.
  claim if succeeds
      and result.verdict is :too_small
      and @program.numbers.intervals(settings, ranges) returns asked {
    @program.numbers.are_set_within(result.small_bottle, asked)
      and @is_too_small(result.small_bottle, contents, budget)
  }

  // Up to three ranges aren't left undecided if a bottle at their ends is plainly too small.
  claim if succeeds
      and budget >= 1_048_576
      and @program.numbers.intervals(settings, ranges) returns asked
      and not asked.all(Interval.is_single) {
    every are_high: List<Bool> {
      if @is_small_corner(are_high, asked, contents) { result.verdict is not :undecided }
    }
  }

  // A sound request is only refused if some values within its ranges give no bottle.
  claim if fails
      and contents.perfume_ul > 0
      and contents.air_ul >= 0
      and 1 <= budget <= max_budget
      and @program.numbers.intervals(settings, ranges) returns asked {
    @has_mistake_within(asked)
  }

  // If the geometry is right about a bottle within the ranges, its true values are within the
  // bounds. And ranges aren't approved if any of their values give no bottle.
  claim if succeeds and @program.numbers.intervals(settings, ranges) returns asked {
    every member: Member {
      if interval.have(asked, member.values)
          and member.is_of(@question(asked, contents))
          and not asked.all(Interval.is_single) {
        if member.truth is some(truth) {
          result.answer().encloses(truth, contents)
        } else {
          result.verdict is not :large_enough
        }
      }
    }
  }

  // Ranges of single values get that one bottle's answer.
  claim if succeeds
      and @program.numbers.intervals(settings, ranges) returns asked
      and asked.all(Interval.is_single)
      and @measure(@lowest_settings(asked), contents, budget) returns one {
    result.answer() == one.answer()
  }

  claim terminates
  claim never panics except [
    cut.field_is_broken,
    study.geometry_contradicts_itself,
    portion.ranges_contradict_themselves,
    "deep recursion",
  ]

  check_request(contents, budget)
  intervals = @program.numbers.intervals(settings, ranges)
  if intervals.all(Interval.is_single) {
    return @measure_only(@lowest_settings(intervals), contents, budget)
  }

  proof small_corners_are_plain(self, intervals, contents)
  @measure_all(intervals, contents, budget)
}
