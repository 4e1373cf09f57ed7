// Tries single bottles within the ranges, to find one that's too small or isn't a bottle at all.
// No approval and no bound rests on a trial.

import ./bounds { Bounds }
import ./interval { Interval }
import ./numbers { Setting }
import ./problem { Problem }
import ./program { Program }
import ./study { Rounds, Study }

// Does every bottle within the ranges hold what's needed? Volumes are in microliters.
pub data Question { source: read Program, ranges: [Interval], perfume: Int, needed: i128 }

pub spec fn Question.is_valid(self) -> Bool {
  @perfume > 0
    and @ranges.size == @source.numbers.dimensions.size
    and every range in @ranges { range.low <= range.high }
}

// `rounds` are those of the study that showed the bottle to be too small.
pub type Fault = too_small(Rounds) | mistake(Problem)

pub data Culprit { settings: List<Setting>, fault: Fault }

// True if it's within the ranges, and shows its fault by itself within `most` rounds.
pub spec fn Culprit.is_guilty(self, question: Question, most: Int) -> Bool {
  question.source.numbers.are_set_within(@settings, question.ranges) and match @fault {
    :too_small(rounds) => rounds <= most and falls_short(question, @settings, rounds)
    :mistake(_) => are_refused(@settings, question.source)
  }
}

pub spec fn are_refused(settings: [Setting], source: Program) -> Bool {
  opaque

  source.shape(settings) fails
}

pub spec fn falls_short(question: Question, settings: [Setting], rounds: Rounds) -> Bool {
  opaque

  question.source.shape(settings) returns _
    and if question.source.shape(settings) returns made {
      Study.after(made, question.perfume, rounds) returns _
        and if Study.after(made, question.perfume, rounds) returns alone {
          alone.findings.capacity.high < question.needed
        }
    }
}

pub type Trials { pub readonly culprit: Culprit? = none }

pub fn Trials.new() -> Trials {
  claim result.culprit is none

  Trials {}
}

// True if it has kept its culprit, or else any that it has found in so many rounds is guilty.
pub spec fn Trials.follow(self, earlier: Trials, question: Question, rounds: Int) -> Bool {
  identical(@culprit, earlier.culprit)
    or (earlier.culprit is none and @culprit is some(found) and found.is_guilty(question, rounds))
}

// Bounds the capacity of the bottle that the settings give, if they give one.
pub fn Trials.measure(
  edit self,
  question: Question,
  settings: [Setting],
  rounds: Rounds,
) -> Bounds? {
  proved require question.is_valid()
  proved require question.source.numbers.are_set_within(settings, question.ranges)

  claim @follow(old self, question, rounds) and (result is not none or @culprit is not none)

  // One that's too small is never cleared, and is blamed once it's had enough work.
  claim every enough: Rounds {
    if falls_short(question, settings, enough) {
      (if result is some(capacity) { capacity.low < question.needed })
        and (rounds < enough or @culprit is not none)
    }
  } by {
    if question.source.shape(settings) returns made {
      study.more_rounds_only_narrow(
        made,
        question.perfume,
        min(rounds, enough),
        max(rounds, enough),
      )
    }
  }

  shape = question.source.shape(settings) catch problem {
    @blame(settings, :mistake(problem))
    return none
  }

  capacity = Study.after(shape, question.perfume, rounds).findings.capacity
  if capacity.high < question.needed { @blame(settings, :too_small(rounds)) }
  capacity
}

// The first culprit stands, so that more work never takes back a verdict.
fn Trials.blame(edit self, take settings: List<Setting>, take fault: Fault) {
  if @culprit is none { @culprit = Culprit { settings, fault } }
}

// Setting up a study takes about as long as this many rounds of it do.
pub const min_rounds = 8
