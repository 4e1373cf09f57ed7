part of bottle

proof fn small_corners_are_plain(design: Design, asked: [Interval], contents: Contents) {
  spec question = design.question(asked, contents)

  require question.is_valid()

  claim every are_high: List<Bool> {
    if design.is_small_corner(are_high, asked, contents) { corners.has_small_corner(question) }
  } by {
    if design.is_small_corner(are_high, asked, contents) {
      prove corners.is_plainly_small(are_high, question)
    }
  }
}

proof fn stays_too_small(
  design: Design,
  asked: [Interval],
  settings: [Setting],
  contents: Contents,
  rounds: Rounds,
  budget: Int,
) {
  require 1 << rounds <= budget <= max_budget
  require trials.falls_short(design.question(asked, contents), settings, rounds)

  claim design.is_too_small(settings, contents, budget)

  if design.program.shape(settings) returns shape and rounds_within(budget) returns more {
    study.more_rounds_only_narrow(shape, contents.perfume_ul, rounds, more)
  }
}
