// Measures every bottle within some ranges, by dividing them into portions. As in a study, each
// round doubles the work and never depends on how many will follow.

import ./cut
import ./portion { Portion }
import ./study { Findings, Rounds }
import ./trials { Culprit, Question, Trials }

pub type Sweep {
  portions: List<Portion>,
  pub readonly tried: Trials,
  pub readonly findings: Findings = portion.anything,
  pub readonly work: Size = 0,
}

pub fn Sweep.after(question: Question, rounds: Rounds) -> Sweep {
  if rounds == 0 {
    return Sweep { portions: [Portion(question)], tried: Trials(question) }
  }

  Sweep.after(question, rounds - 1).refined(question, rounds)
}

fn Sweep.refined(take self, question: Question, rounds: Rounds) -> Sweep {
  if not @has_verdict(question) { @work += @tried.try_corners(question, rounds) }

  while not @has_mistake() {
    before = @work
    @advance_neediest(question, 1 << rounds)
    if @work == before { break }
    @findings = portion.narrowed(@findings, around(@portions))
  }

  if @is_approved(question) and @tried.culprit is not none {
    portion.ranges_contradict_themselves()
  }

  self
}

fn Sweep.is_approved(self, question: Question) -> Bool { @findings.capacity.low >= question.needed }

fn Sweep.has_verdict(self, question: Question) -> Bool {
  @is_approved(question) or @tried.culprit is not none
}

fn Sweep.has_mistake(self) -> Bool { @tried.culprit is some(Culprit { fault: :mistake(_), .. }) }

// Of the portions that matter, those that have had the least work go first. So one that can never
// be decided doesn't starve the others.
fn Sweep.advance_neediest(edit self, question: Question, max_work: Size) {
  turns = @portions.map(each => if @depends_on(each.findings, question) {
    each.spent_after_next()
  } else {
    none
  })

  first = turns.filter_map(turn => turn).min() else return
  for at, turn in turns {
    if turn == first and @work + @portions[at].cost() <= max_work {
      @work += @portions[at].cost()
      if @portions[at].advance(question, edit @tried) is some(half) { @portions.push(half) }
    }
  }
}

// The portions that matter are those that hold up approval, and once there's a verdict, those that
// set a bound on a volume.
fn Sweep.depends_on(self, part: Findings, question: Question) -> Bool {
  if not @has_verdict(question) { return part.capacity.low < question.needed }
  part.capacity.reaches_an_end_of(@findings.capacity)
    or part.glass.reaches_an_end_of(@findings.glass)
}

fn around(portions: [Portion]) -> Findings {
  var all = portions.first()?.findings else portion.anything
  for each in portions { all = all.widened(each.findings) }
  all
}
