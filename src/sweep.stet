// Measures every bottle within some ranges, by dividing them into portions. As in a study, each
// round doubles the work and never depends on how many will follow.

import ./corners { CornerSearch }
import ./cut
import ./findings { Findings, wider_findings_hold }
import ./interval
import ./portion { Member, Portion }
import ./study { Rounds }
import ./trials { Culprit, Question, Trials }

pub type Sweep {
  portions: List<Portion>,
  corners: CornerSearch,
  pub readonly tried: Trials = Trials(),
  pub readonly findings: Findings = portion.anything,
  pub readonly work: Size = 0,
}

spec fn Sweep.is_sound(self, question: Question, rounds: Rounds) -> Bool {
  @work <= 1 << rounds
    and (every each in @portions { each.is_sound(question) and each.spent <= @work })
    and cover(@portions, question)
    and portion.are_true_over(@findings, question.ranges, question)
    and @corners.is_of(question)
    and if @tried.culprit is some(found) { found.is_guilty(question, rounds) }
}

// True if each bottle within the ranges is in some portion.
spec fn cover(portions: [Portion], question: Question) -> Bool {
  every values: List<F64> {
    if interval.have(question.ranges, values) {
      any each in portions { interval.have(each.ranges, values) }
    }
  }
}

// No bound is wider, and no culprit is changed.
pub spec fn Sweep.refines(self, rough: Sweep) -> Bool {
  @findings.is_within(rough.findings)
    and (rough.tried.culprit is none or identical(@tried.culprit, rough.tried.culprit))
}

pub fn Sweep.after(question: Question, rounds: Rounds) -> Sweep {
  proved require question.is_valid()

  claim result.is_sound(question, rounds)
  claim result.findings.capacity.low < question.needed or result.tried.culprit is none
  claim if rounds >= corners.rounds_to_find and corners.has_small_corner(question) {
    result.has_verdict(question)
  }

  claim terminates
  claim never panics except [
    cut.field_is_broken,
    study.geometry_contradicts_itself,
    portion.ranges_contradict_themselves,
    "deep recursion",
  ]

  if rounds == 0 {
    return Sweep { portions: [Portion(question)], corners: CornerSearch(question) }
  }

  Sweep.after(question, rounds - 1).refined(question, rounds)
}

pub proof fn more_rounds_only_refine(question: Question, fewer: Rounds, more: Rounds) {
  require question.is_valid(), fewer <= more
  decreases more

  claim if Sweep.after(question, fewer) returns rough and Sweep.after(question, more) returns fine {
    fine.refines(rough)
  }

  if fewer < more { more_rounds_only_refine(question, fewer, more - 1) }
}

fn Sweep.refined(take self, question: Question, rounds: Rounds) -> Sweep {
  proved require question.is_valid(), rounds > 0, @is_sound(question, rounds - 1)

  claim result.is_sound(question, rounds) and result.refines(old self)
  claim result.findings.capacity.low < question.needed or result.tried.culprit is none
  claim if rounds >= corners.rounds_to_find and corners.has_small_corner(question) {
    result.has_verdict(question)
  }

  if not @has_verdict(question) { @work += @corners.refine(question, edit @tried, rounds) }

  while not @has_mistake() {
    decreases (1 << rounds) - @work

    before = @work
    @advance_neediest(question, rounds)
    if @work == before { break }
    @findings = portion.narrowed(@findings, around(@portions, question))
  }

  if @is_approved(question) and @tried.culprit is not none {
    portion.ranges_contradict_themselves()
  }

  self
}

fn Sweep.is_approved(self, question: Question) -> Bool { @findings.capacity.low >= question.needed }

fn Sweep.has_verdict(self, question: Question) -> Bool {
  @is_approved(question) or @tried.culprit is not none
}

fn Sweep.has_mistake(self) -> Bool { @tried.culprit is some(Culprit { fault: :mistake(_), .. }) }

// Of the portions that matter, those that have had the least work go first. So one that can never
// be decided doesn't starve the others.
fn Sweep.advance_neediest(edit self, question: Question, rounds: Rounds) {
  proved require question.is_valid(), @is_sound(question, rounds)

  claim @is_sound(question, rounds) and @refines(old self) and @work >= old @work

  turns = @portions.map(each => if @depends_on(each.findings, question) {
    each.spent_after_next()
  } else {
    none
  })

  first = turns.filter_map(turn => turn).min() else return
  for at, turn in turns {
    invariant @is_sound(question, rounds) and @refines(old self) and @work >= old @work

    if turn == first and @work + @portions[at].cost() <= 1 << rounds {
      @work += @portions[at].cost()
      if @portions[at].advance(question, edit @tried) is some(half) { @portions.push(half) }
    }
  }
}

// The portions that matter are those that hold up approval, and once there's a verdict, those that
// set a bound on a volume.
fn Sweep.depends_on(self, part: Findings, question: Question) -> Bool {
  if not @has_verdict(question) { return part.capacity.low < question.needed }
  part.capacity.reaches_an_end_of(@findings.capacity)
    or part.glass.reaches_an_end_of(@findings.glass)
}

fn around(portions: [Portion], _question: Question) -> Findings {
  proved require cover(portions, _question), every each in portions { each.is_sound(_question) }

  claim portion.are_true_over(result, _question.ranges, _question)

  var all = portions.first()?.findings else portion.anything
  for at, each in portions {
    invariant every earlier in portions[..at] { earlier.findings.is_within(all) }

    all = all.widened(each.findings)
  }

  prove every member: Member {
    if member.is_of(_question) and interval.have(_question.ranges, member.values) {
      member.is_within(all, _question.perfume)
    }
  } by {
    if portions.first_where(each => interval.have(each.ranges, member.values)) is some(own)
        and member.truth is some(truth) {
      wider_findings_hold(own.findings, all, truth, _question.perfume)
    }
  }

  all
}
