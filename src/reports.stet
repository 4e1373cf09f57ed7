// Checks a request, and turns what was found into its report.

part of bottle

fn check_request(contents: Contents, budget: Int) {
  if contents.perfume_ul <= 0 { fail bad_request("the perfume's volume must be positive") }
  if contents.air_ul < 0 { fail bad_request("the air space can't be negative") }
  if not 1 <= budget <= max_budget {
    fail bad_request("the budget must be from 1 to {max_budget}")
  }
}

fn bad_request(message: Str) -> Problem { Problem { kind: :bad_request, message } }

fn Contents.needed(self) -> i128 { i128(@perfume_ul) + @air_ul }

fn report(finished: Study, _shape: Shape, contents: Contents) -> Report {
  proved require finished.is_sound(_shape, contents.perfume_ul), contents.perfume_ul > 0

  claim every truth: Truth {
    if truth.is_of(_shape) { result.encloses(truth, contents) }
  } by {
    level_is_true_if_it_fits(finished.findings, truth, _shape, contents.perfume_ul)
    no_room_holds_nothing(truth, _shape, finished.findings.capacity)
    capacity_is_below_each_top(truth, finished.findings.capacity)
  }

  Study { searches, findings, .. } = finished
  Report {
    verdict: verdict(findings.capacity, contents),
    capacity_ul: findings.capacity,
    glass_ul: findings.glass,
    fill_height_um: fill_height(findings, contents),
    brim_um: findings.brim,
    cavity_cells: searches.cavity.cells(),
    glass_cells: searches.glass.cells(),
    work: searches.work(),
  }
}

fn verdict(capacity: Bounds, contents: Contents) -> Verdict {
  needed = contents.needed()
  if capacity.low >= needed {
    :large_enough
  } else if capacity.high < needed {
    :too_small
  } else {
    :undecided
  }
}

fn fill_height(findings: Findings, contents: Contents) -> Bounds? {
  if findings.capacity.low >= contents.perfume_ul { findings.level } else { none }
}

fn Design.question(self, intervals: [Interval], contents: Contents) -> Question {
  Question {
    source: @program,
    ranges: intervals,
    perfume: contents.perfume_ul,
    needed: contents.needed(),
  }
}

fn Design.lowest_settings(self, intervals: [Interval]) -> List<Setting> {
  proved require intervals.size == @program.numbers.dimensions.size
  proved require every range in intervals { range.low <= range.high }

  @program.numbers.settings_at(intervals, List.filled(intervals.size, 0.0))
}

fn Design.measure_only(
  self,
  take settings: List<Setting>,
  contents: Contents,
  budget: Int,
) -> RangeReport {
  one = @measure(settings, contents, budget) catch mistake { fail made_by(settings, mistake) }
  RangeReport {
    verdict: one.verdict,
    capacity_ul: one.capacity_ul,
    glass_ul: one.glass_ul,
    fill_height_um: one.fill_height_um,
    brim_um: one.brim_um,
    small_bottle: if one.verdict is :too_small { settings } else { [] },
    work: one.work,
  }
}

fn Design.measure_all(self, asked: [Interval], contents: Contents, budget: Int) -> RangeReport {
  proved require @question(asked, contents).is_valid(),
    contents.air_ul >= 0,
    1 <= budget <= max_budget

  claim if succeeds and result.verdict is :too_small {
    @is_too_small(result.small_bottle, contents, budget)
  }

  claim if succeeds
      and budget >= 1_048_576
      and corners.has_small_corner(@question(asked, contents)) {
    result.verdict is not :undecided
  }

  claim if fails { @has_mistake_within(asked) }

  finished = Sweep.after(@question(asked, contents), rounds_within(budget))
  Culprit { settings, fault } =
    finished.tried.culprit else return range_report(finished, none, contents)
  match fault {
    :mistake(mistake) => fail made_by(settings, mistake)
    :too_small(_rounds) => {
      proof stays_too_small(self, asked, settings, contents, _rounds, budget)
      range_report(finished, settings, contents)
    }
  }
}

fn range_report(
  finished: Sweep,
  take small_bottle: List<Setting>?,
  contents: Contents,
) -> RangeReport {
  claim every truth: Truth {
    if finished.findings.hold_for(truth, contents.perfume_ul) {
      result.answer().encloses(truth, contents)
    }
  }

  findings = finished.findings
  RangeReport {
    verdict: if findings.capacity.low >= contents.needed() {
      :large_enough
    } else if small_bottle is none {
      :undecided
    } else {
      :too_small
    },
    capacity_ul: findings.capacity,
    glass_ul: findings.glass,
    fill_height_um: fill_height(findings, contents),
    brim_um: findings.brim,
    small_bottle: small_bottle else [],
    work: finished.work,
  }
}

// Adds the values that make a mistake to its message, with all of their digits.
fn made_by(settings: [Setting], take mistake: Problem) -> Problem {
  if not settings.is_empty() { mistake.message.add(", with") }
  for Setting { name, value } in settings { mistake.message.add(" {name}={value}") }
  mistake
}
