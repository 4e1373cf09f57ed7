// Tries single bottles within the ranges, to find one that's too small or isn't a bottle at all.
// No approval and no bound rests on a trial.

import ./bounds { Bounds }
import ./interval { Interval }
import ./numbers { Setting }
import ./problem { Problem }
import ./program { Program }
import ./study { Rounds, Study }

// Does every bottle within the ranges hold what's needed? Volumes are in microliters.
pub data Question { source: read Program, ranges: [Interval], perfume: Int, needed: i128 }

pub spec fn Question.is_valid(self) -> Bool {
  @perfume > 0
    and @ranges.size == @source.numbers.dimensions.size
    and every range in @ranges { range.low <= range.high }
}

// `rounds` are those of the study that showed the bottle to be too small.
pub type Fault = too_small(Rounds) | mistake(Problem)

pub data Culprit { settings: List<Setting>, fault: Fault }

// True if it's within the ranges, and shows its fault by itself within `most` rounds.
pub spec fn Culprit.is_guilty(self, question: Question, most: Int) -> Bool {
  question.source.numbers.are_set_within(@settings, question.ranges) and match @fault {
    :too_small(rounds) => rounds <= most and falls_short(question, @settings, rounds)
    :mistake(_) => are_refused(@settings, question.source)
  }
}

pub spec fn are_refused(settings: [Setting], source: Program) -> Bool {
  opaque

  source.shape(settings) fails
}

pub spec fn falls_short(question: Question, settings: [Setting], rounds: Rounds) -> Bool {
  opaque

  question.source.shape(settings) returns _
    and if question.source.shape(settings) returns made {
      Study.after(made, question.perfume, rounds) returns _
        and if Study.after(made, question.perfume, rounds) returns alone {
          alone.findings.capacity.high < question.needed
        }
    }
}

// With up to this many ranges, every combination of their ends is tried.
const few_ranges = 3

// A corner is plainly too small if that shows in the first number of rounds. It's then found by the
// second.
pub const plain_rounds = 14
pub const rounds_to_find = 20

pub spec fn is_plainly_small(are_high: [Bool], question: Question) -> Bool {
  opaque

  question.is_valid()
    and question.ranges.count(range => not range.is_single()) <= few_ranges
    and interval.is_corner(are_high, question.ranges)
    and falls_short(question, question.settings_at(are_high), plain_rounds)
}

pub spec fn has_small_corner(question: Question) -> Bool {
  opaque

  any are_high: List<Bool> { is_plainly_small(are_high, question) }
}

// A bottle at one end of each range, and the most rounds that it's been studied for.
data Corner { are_high: List<Bool>, rounds: Rounds = 0, is_decided: Bool = false }

pub type Trials {
  pub readonly culprit: Culprit? = none,

  // The corner that has seemed to hold least.
  weakest: Corner,

  // If the ranges are few, this has each corner that hasn't been shown to be large enough.
  suspects: List<List<Bool>>,
}

pub spec fn Trials.are_of(self, question: Question) -> Bool {
  @weakest.are_high.size == question.ranges.size and miss_no_corner(@suspects, question)
}

spec fn miss_no_corner(suspects: [List<Bool>], question: Question) -> Bool {
  opaque

  suspects.size <= 1 << few_ranges
    and (every are_high in suspects { are_high.size == question.ranges.size })
    and every are_high: List<Bool> {
      if is_plainly_small(are_high, question) { suspects.has(are_high) }
    }
}

// True if it has kept its culprit, or else any that it has found in so many rounds is guilty.
pub spec fn Trials.follow(self, earlier: Trials, question: Question, rounds: Int) -> Bool {
  @are_of(question)
    and (identical(@culprit, earlier.culprit)
      or (earlier.culprit is none
        and @culprit is some(found)
        and found.is_guilty(question, rounds)))
}

pub fn Trials.new(question: Question) -> Trials {
  claim result.are_of(question) and result.culprit is none

  Trials {
    weakest: Corner { are_high: List.filled(question.ranges.size, false) },
    suspects: if question.has_few_ranges() { corners_of(question.ranges) } else { [] },
  }
}

fn Question.has_few_ranges(self) -> Bool {
  @ranges.count(range => not range.is_single()) <= few_ranges
}

fn Question.settings_at(self, are_high: [Bool]) -> List<Setting> {
  proved require @is_valid(), are_high.size == @ranges.size

  @source.numbers.settings_at_ends(@ranges, are_high)
}

fn corners_of(ranges: [Interval]) -> List<List<Bool>> {
  proved require ranges.count(range => not range.is_single()) <= few_ranges

  claim result.size <= 1 << few_ranges and every are_high in result { are_high.size == ranges.size }
  claim every are_high: List<Bool> {
    if interval.is_corner(are_high, ranges) { result.has(are_high) }
  }

  var corners: List<List<Bool>> = [List.filled(ranges.size, false)]
  for at, range in ranges {
    invariant corners.size == 1 << ranges[..at].count(each => not each.is_single())
    invariant every are_high: List<Bool> {
      if interval.is_corner(are_high, ranges) and are_low_from(at, are_high) {
        corners.has(are_high)
      }
    }

    if not range.is_single() {
      spec lower = corners
      corners += corners.map(are_high => flipped(are_high, at))
      prove every are_high: List<Bool> {
        if interval.is_corner(are_high, ranges) and are_low_from(at + 1, are_high) {
          corners.has(are_high)
        }
      } by {
        if interval.is_corner(are_high, ranges)
            and are_low_from(at + 1, are_high)
            and are_high[at] {
          prove lower.has(flipped(are_high, at))
          prove flipped(flipped(are_high, at), at) == are_high
        }
      }
    }
  }

  corners
}

spec fn are_low_from(start: Size, are_high: [Bool]) -> Bool {
  every at, is_high in are_high { at < start or not is_high }
}

// Moves one dimension to its other end.
fn flipped(are_high: [Bool], dimension: Size) -> List<Bool> {
  List.filled_by(are_high.size, at => are_high[at] != (at == dimension))
}

// Bounds the capacity of the bottle that's a share of the way along each range, if there is one.
pub fn Trials.measure(
  edit self,
  question: Question,
  ranges: [Interval],
  shares: [F64],
  rounds: Rounds,
) -> Bounds? {
  proved require question.is_valid(), @are_of(question), shares.size == ranges.size
  proved require interval.are_within(ranges, question.ranges)

  claim @follow(old self, question, rounds) and identical(@weakest, old @weakest)

  @measure_with(question, question.source.numbers.settings_at(ranges, shares), rounds)
}

fn Trials.measure_corner(
  edit self,
  question: Question,
  are_high: [Bool],
  rounds: Rounds,
) -> Bounds? {
  proved require question.is_valid(), @are_of(question), are_high.size == question.ranges.size

  claim @follow(old self, question, rounds) and (result is not none or @culprit is not none)
  claim identical(@weakest, old @weakest) and @suspects == old @suspects

  // One that's plainly too small is never cleared, and is blamed once it's had enough work.
  claim if is_plainly_small(are_high, question) {
    (if result is some(capacity) { capacity.low < question.needed })
      and (rounds < plain_rounds or @culprit is not none)
  }

  @measure_with(question, question.settings_at(are_high), rounds)
}

fn Trials.measure_with(
  edit self,
  question: Question,
  settings: [Setting],
  rounds: Rounds,
) -> Bounds? {
  proved require question.is_valid(), @are_of(question)
  proved require question.source.numbers.are_set_within(settings, question.ranges)

  claim @follow(old self, question, rounds) and (result is not none or @culprit is not none)
  claim identical(@weakest, old @weakest) and @suspects == old @suspects
  claim if falls_short(question, settings, plain_rounds) {
    (if result is some(capacity) { capacity.low < question.needed })
      and (rounds < plain_rounds or @culprit is not none)
  }

  shape = question.source.shape(settings) catch problem {
    @blame(settings, :mistake(problem))
    return none
  }

  capacity = Study.after(shape, question.perfume, rounds).findings.capacity
  proof study.more_rounds_only_narrow(
    shape,
    question.perfume,
    min(rounds, plain_rounds),
    max(rounds, plain_rounds),
  )
  if capacity.high < question.needed { @blame(settings, :too_small(rounds)) }
  capacity
}

// The first culprit stands, so that more work never takes back a verdict.
fn Trials.blame(edit self, take settings: List<Setting>, take fault: Fault) {
  if @culprit is none { @culprit = Culprit { settings, fault } }
}

// Setting up a study takes about as long as this many rounds of it do.
pub const min_rounds = 8

// Looks for the corner that holds least. That's where tolerances usually add up, and splitting the
// ranges would take long to get there. Returns the work that it spent, which is at most half of
// `1 << rounds`.
pub fn Trials.try_corners(edit self, question: Question, rounds: Rounds) -> Size {
  proved require question.is_valid(), @are_of(question)

  claim @follow(old self, question, rounds) and result <= (1 << rounds) / 2
  claim if rounds >= rounds_to_find and has_small_corner(question) { @culprit is not none }

  moving = question.ranges.count(range => not range.is_single())
  each = (1 << rounds) / 16 / (moving + 1)
  if each < 1 << min_rounds { return 0 }

  depth = study.rounds_within(each)
  (tries, found) = if question.has_few_ranges() {
    (@suspects.size, @try_suspects(question, depth))
  } else {
    (moving + 1, @descend(question, depth))
  }

  var work = tries * (1 << depth)
  var least = found else return work

  // A thin film or a near miss can take far more work to decide.
  @weakest.rounds = max(@weakest.rounds, depth)
  loop {
    invariant @follow(old self, question, rounds) and work <= (1 << rounds) / 2
    invariant if rounds >= rounds_to_find and has_small_corner(question) { @culprit is not none }
    decreases study.max_rounds - @weakest.rounds

    if not least.low < question.needed <= least.high { @weakest.is_decided = true }
    if @weakest.is_decided or work + (2 << @weakest.rounds) > (1 << rounds) / 2 { return work }

    @weakest.rounds += 1
    work += 1 << @weakest.rounds
    least = @measure_corner(question, @weakest.are_high, @weakest.rounds) else return work
  }
}

// Tries each suspect once. Returns the weakest one's capacity, unless none is left or one gives no
// bottle.
fn Trials.try_suspects(edit self, question: Question, rounds: Rounds) -> Bounds? {
  proved require question.is_valid(), @are_of(question)

  claim @follow(old self, question, rounds)
  claim if rounds >= plain_rounds and has_small_corner(question) { @culprit is not none }

  suspects = copy @suspects
  var left = List<List<Bool>>(), least: Bounds? = none, weakest = copy @weakest.are_high
  for at, are_high in suspects {
    invariant @follow(old self, question, rounds)
      and left.size <= at
      and weakest.size == question.ranges.size
    invariant every each in left { each.size == question.ranges.size }
    invariant every each in suspects[..at] {
      if is_plainly_small(each, question) {
        left.has(each) and (rounds < plain_rounds or @culprit is not none)
      }
    }

    capacity = try @measure_corner(question, are_high, rounds)
    if capacity.low >= question.needed { continue }

    left.push(are_high)
    if least is not some(other) or capacity.high < other.high {
      (least, weakest) = (capacity, are_high)
    }
  }

  @suspects = left
  if weakest != @weakest.are_high { @weakest = Corner { are_high: weakest } }
  least
}

// Tries the weakest corner, and then moves one dimension at a time to its other end. Returns the
// least capacity that it finds, unless some corner gives no bottle.
fn Trials.descend(edit self, question: Question, rounds: Rounds) -> Bounds? {
  proved require question.is_valid(), @are_of(question)

  claim @follow(old self, question, rounds)

  var least = try @measure_corner(question, @weakest.are_high, rounds)
  for at, range in question.ranges {
    invariant @follow(old self, question, rounds)

    if range.is_single() { continue }
    are_high = flipped(@weakest.are_high, at)
    capacity = try @measure_corner(question, are_high, rounds)
    if question.is_weaker(capacity, least) { (least, @weakest) = (capacity, Corner { are_high }) }
  }

  least
}

// An upper bound closes in first, but misses a chamber that may be sealed off.
fn Question.is_weaker(self, a: Bounds, b: Bounds) -> Bool {
  (a.low >= @needed, a.high) < (b.low >= @needed, b.high)
}
