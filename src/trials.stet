// Tries single bottles within the ranges, to find one that's too small or isn't a bottle at all.
// No approval and no bound rests on a trial.

import ./bounds { Bounds }
import ./interval { Interval }
import ./numbers { Setting }
import ./problem { Problem }
import ./program { Program }
import ./study { Rounds, Study }

// Does every bottle within the ranges hold what's needed? Volumes are in microliters.
pub data Question { source: read Program, ranges: [Interval], perfume: Int, needed: i128 }

pub spec fn Question.is_valid(self) -> Bool {
  @perfume > 0
    and @ranges.size == @source.numbers.dimensions.size
    and every range in @ranges { range.low <= range.high }
}

// `rounds` are those of the study that showed the bottle to be too small.
pub type Fault = too_small(Rounds) | mistake(Problem)

pub data Culprit { settings: List<Setting>, fault: Fault }

// True if it's within the ranges, and shows its fault by itself within `most` rounds.
pub spec fn Culprit.is_guilty(self, question: Question, most: Int) -> Bool {
  question.source.numbers.are_set_within(@settings, question.ranges) and match @fault {
    :too_small(rounds) => rounds <= most and falls_short(question, @settings, rounds)
    :mistake(_) => are_refused(@settings, question.source)
  }
}

pub spec fn are_refused(settings: [Setting], source: Program) -> Bool {
  opaque

  source.shape(settings) fails
}

pub spec fn falls_short(question: Question, settings: [Setting], rounds: Rounds) -> Bool {
  opaque

  question.source.shape(settings) returns _
    and if question.source.shape(settings) returns made {
      Study.after(made, question.perfume, rounds) returns _
        and if Study.after(made, question.perfume, rounds) returns alone {
          alone.findings.capacity.high < question.needed
        }
    }
}

// A bottle at one end of each range, and the most rounds that it's been studied for.
data Corner { shares: List<F64>, rounds: Rounds = 0, is_decided: Bool = false }

// `weakest` is the corner that has seemed to hold least.
pub type Trials { pub readonly culprit: Culprit? = none, weakest: Corner }

pub spec fn Trials.are_of(self, question: Question) -> Bool {
  @weakest.shares.size == question.ranges.size
}

// True if it has kept its culprit, or else any that it has found in so many rounds is guilty.
pub spec fn Trials.follow(self, earlier: Trials, question: Question, rounds: Int) -> Bool {
  @are_of(question)
    and (identical(@culprit, earlier.culprit)
      or (earlier.culprit is none
        and @culprit is some(found)
        and found.is_guilty(question, rounds)))
}

pub fn Trials.new(question: Question) -> Trials {
  claim result.are_of(question) and result.culprit is none

  Trials { weakest: Corner { shares: List.filled(question.ranges.size, 0.0) } }
}

// Bounds the capacity of the bottle that's a share of the way along each range, if there is one.
pub fn Trials.measure(
  edit self,
  question: Question,
  ranges: [Interval],
  shares: [F64],
  rounds: Rounds,
) -> Bounds? {
  proved require question.is_valid(), @are_of(question), shares.size == ranges.size
  proved require interval.are_within(ranges, question.ranges)

  claim @follow(old self, question, rounds) and identical(@weakest, old @weakest)

  settings = question.source.numbers.settings_at(ranges, shares)
  shape = question.source.shape(settings) catch problem {
    @blame(settings, :mistake(problem))
    return none
  }

  capacity = Study.after(shape, question.perfume, rounds).findings.capacity
  if capacity.high < question.needed { @blame(settings, :too_small(rounds)) }
  capacity
}

// The first culprit stands, so that more work never takes back a verdict.
fn Trials.blame(edit self, take settings: List<Setting>, take fault: Fault) {
  if @culprit is none { @culprit = Culprit { settings, fault } }
}

// Setting up a study takes about as long as this many rounds of it do.
pub const min_rounds = 8

// Looks for the corner that holds least, by moving one dimension at a time to its other end. That's
// where tolerances usually add up, and splitting the ranges would take long to get there. Returns
// the work that it spent, which is at most half of `1 << rounds`.
pub fn Trials.try_corners(edit self, question: Question, rounds: Rounds) -> Size {
  proved require question.is_valid(), @are_of(question)

  claim @follow(old self, question, rounds) and result <= (1 << rounds) / 2

  moving =
    List.filled_by(question.ranges.size, at => at).filter(at => not question.ranges[at].is_single())
  each = (1 << rounds) / 16 / (moving.size + 1)
  if each < 1 << min_rounds { return 0 }

  depth = study.rounds_within(each)
  var work = 1 << depth
  var least = @measure(question, question.ranges, @weakest.shares, depth) else return work
  for done, at in moving {
    invariant @follow(old self, question, rounds) and work == (done + 1) * (1 << depth)

    var shares = copy @weakest.shares
    shares[at] = 1.0 - shares[at]
    work += 1 << depth
    capacity = @measure(question, question.ranges, shares, depth) else return work
    if question.is_weaker(capacity, least) { (least, @weakest) = (capacity, Corner { shares }) }
  }

  // A thin film or a near miss can take far more work to decide.
  @weakest.rounds = max(@weakest.rounds, depth)
  loop {
    invariant @follow(old self, question, rounds) and work <= (1 << rounds) / 2
    decreases study.max_rounds - @weakest.rounds

    if not least.low < question.needed <= least.high { @weakest.is_decided = true }
    if @weakest.is_decided or work + (2 << @weakest.rounds) > (1 << rounds) / 2 { return work }

    @weakest.rounds += 1
    work += 1 << @weakest.rounds
    least = @measure(question, question.ranges, @weakest.shares, @weakest.rounds) else return work
  }
}

// An upper bound closes in first, but misses a chamber that may be sealed off.
fn Question.is_weaker(self, a: Bounds, b: Bounds) -> Bool {
  (a.low >= @needed, a.high) < (b.low >= @needed, b.high)
}
