part of bottle

proof fn small_corner_is_plain(
  design: Design,
  asked: [Interval],
  are_high: [Bool],
  contents: Contents,
) {
  require design.question(asked, contents).is_valid()

  claim if asked.count(range => not range.is_single()) <= 3
      and interval.is_corner(are_high, asked)
      and design.program.numbers.settings_at_ends(asked, are_high) returns corner
      and design.measure(corner, contents, 16_384) returns alone
      and alone.verdict is :too_small {
    corners.is_plainly_small(are_high, design.question(asked, contents))
  }
}

proof fn stays_too_small(
  design: Design,
  asked: [Interval],
  settings: [Setting],
  contents: Contents,
  rounds: Rounds,
  budget: Int,
) {
  require 1 << rounds <= budget <= max_budget
  require trials.falls_short(design.question(asked, contents), settings, rounds)

  claim design.is_too_small(settings, contents, budget)

  if design.program.shape(settings) returns shape and rounds_within(budget) returns more {
    study.more_rounds_only_narrow(shape, contents.perfume_ul, rounds, more)
  }
}
