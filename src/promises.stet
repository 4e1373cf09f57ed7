// What the interface's claims mean, and the claims that compare two calls. None of this is run.

part of bottle

pub proof fn a_larger_budget_never_widens(
  design: Design,
  settings: [Setting],
  contents: Contents,
  smaller: Int,
  larger: Int,
) {
  require 1 <= smaller <= larger <= max_budget

  claim if design.measure(settings, contents, smaller) returns rough
      and design.measure(settings, contents, larger) returns fine {
    fine.answer().refines(rough.answer())
  }

  if design.program.shape(settings) returns shape
      and rounds_within(smaller) returns fewer
      and rounds_within(larger) returns more {
    study.more_rounds_only_narrow(shape, contents.perfume_ul, fewer, more)
  }
}

pub proof fn a_larger_budget_never_widens_ranges(
  design: Design,
  settings: [Setting],
  ranges: [Range],
  contents: Contents,
  smaller: Int,
  larger: Int,
) {
  require 1 <= smaller <= larger <= max_budget

  claim if design.measure_ranges(settings, ranges, contents, smaller) returns rough
      and design.measure_ranges(settings, ranges, contents, larger) returns fine {
    fine.answer().refines(rough.answer())
  }

  // Nor does it turn a verdict into a refusal.
  claim if design.measure_ranges(settings, ranges, contents, smaller) returns rough
      and design.measure_ranges(settings, ranges, contents, larger) fails {
    rough.verdict is :undecided
  }

  if design.program.numbers.intervals(settings, ranges) returns intervals
      and contents.perfume_ul > 0
      and rounds_within(smaller) returns fewer
      and rounds_within(larger) returns more {
    sweep.more_rounds_only_refine(design.question(intervals, contents), fewer, more)
    if design.lowest_settings(intervals) returns only {
      a_larger_budget_never_widens(design, only, contents, smaller, larger)
    }
  }
}

// What both kinds of report have. A promise that's made of this is made for one bottle and for
// ranges.
spec data Answer {
  verdict: Verdict,
  capacity_ul: Bounds,
  glass_ul: Bounds,
  fill_height_um: Bounds?,
  brim_um: Bounds,
}

spec fn Report.answer(self) -> Answer {
  Report { verdict, capacity_ul, glass_ul, fill_height_um, brim_um, .. } = self
  Answer { verdict, capacity_ul, glass_ul, fill_height_um, brim_um }
}

spec fn RangeReport.answer(self) -> Answer {
  RangeReport { verdict, capacity_ul, glass_ul, fill_height_um, brim_um, .. } = self
  Answer { verdict, capacity_ul, glass_ul, fill_height_um, brim_um }
}

spec fn Answer.encloses(self, truth: Truth, contents: Contents) -> Bool {
  needed = contents.perfume_ul + contents.air_ul
  has_fill_height = if @fill_height_um is some(height) {
    truth.falls_short_below(height.low, contents.perfume_ul)
      and truth.holds_below(height.high, contents.perfume_ul)
      // No fill line is shown for perfume that would leak out before it got there.
      and truth.holds_below(truth.opening.z, contents.perfume_ul)
  } else {
    true
  }

  truth.has_capacity(@capacity_ul)
    and truth.has_glass(@glass_ul)
    and truth.has_brim(@brim_um)
    and has_fill_height
    // An approved bottle really holds the perfume and its air below its lowest opening.
    and (@verdict is not :large_enough or truth.holds_below(truth.opening.z, needed))
    // All of the capacity that's promised is really there below the bottle's own fill limit.
    and if truth.fill_limit is some(limit) { truth.holds_below(limit.low, @capacity_ul.low) }
}

// A report on one bottle promises more than its answer does.
spec fn Report.encloses(self, truth: Truth, contents: Contents) -> Bool {
  needed = contents.perfume_ul + contents.air_ul
  @answer().encloses(truth, contents)
    and @cavity_cells.are_true_of(truth.cavity)
    and @glass_cells.are_true_of(truth.glass)
    // Nothing is promised of a cavity that the open air doesn't get to.
    and (truth.room.cells.size > 0 or (@capacity_ul.low <= 0 and @fill_height_um is none))
    // A rejected bottle really lacks the room, below its lowest opening and its fill limit.
    and (@verdict is not :too_small or truth.falls_short_below(truth.top_ceiling(), needed))
}

// No bound is wider, and neither a fill height nor a verdict is taken back.
spec fn Answer.refines(self, rough: Answer) -> Bool {
  keeps_fill_height = if rough.fill_height_um is some(wide) {
    @fill_height_um is some(height) and height.is_within(wide)
  } else {
    true
  }

  @capacity_ul.is_within(rough.capacity_ul)
    and @glass_ul.is_within(rough.glass_ul)
    and @brim_um.is_within(rough.brim_um)
    and keeps_fill_height
    and (rough.verdict is :undecided or @verdict == rough.verdict)
}

// True if there are up to three ranges, and the bottle at these ends of them is too small by itself
// at a budget of 16,384.
spec fn Design.is_small_corner(
  self,
  are_high: [Bool],
  asked: [Interval],
  contents: Contents,
) -> Bool {
  asked.count(range => not range.is_single()) <= 3
    and interval.is_corner(are_high, asked)
    and @program.numbers.settings_at_ends(asked, are_high) returns _
    and if @program.numbers.settings_at_ends(asked, are_high) returns corner {
      @measure(corner, contents, 16_384) returns _
        and if @measure(corner, contents, 16_384) returns alone { alone.verdict is :too_small }
    }
}

spec fn Design.has_mistake_within(self, asked: [Interval]) -> Bool {
  any settings: List<Setting> {
    @program.numbers.are_set_within(settings, asked) and trials.are_refused(settings, @program)
  }
}

spec fn Design.is_too_small(self, settings: [Setting], contents: Contents, budget: Int) -> Bool {
  @program.shape(settings) returns _
    and if @measure(settings, contents, budget) returns alone { alone.verdict is :too_small }
}

spec fn adds_up(cells: Cells, grid: Block) -> Bool {
  Cells { inside, outside, undecided, whole_grid } = cells
  inside >= 0
    and outside >= 0
    and undecided >= 0
    and inside + outside + undecided == whole_grid == grid.cells()
}
