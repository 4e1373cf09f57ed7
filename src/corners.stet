// Looks for the corner of the ranges that holds least. That's where tolerances usually add up, and
// splitting the ranges would take long to get there. Each round glances at several corners, and
// then studies the weakest for longer.
//
// A corner is given as `are_high`, which says for each dimension whether it's at its high end.

import ./bounds { Bounds }
import ./interval { Interval }
import ./numbers { Setting }
import ./study { Rounds }
import ./trials { Question, Trials, falls_short }

// With up to this many ranges, every combination of their ends is tried.
const few_ranges = 3

// A corner is plainly too small if that shows in the first number of rounds. It's then found by the
// second.
pub const plain_rounds = 14
pub const rounds_to_find = 20

pub spec fn is_plainly_small(are_high: [Bool], question: Question) -> Bool {
  opaque

  question.is_valid()
    and question.ranges.count(range => not range.is_single()) <= few_ranges
    and interval.is_corner(are_high, question.ranges)
    and falls_short(question, settings_at(question, are_high), plain_rounds)
}

pub spec fn has_small_corner(question: Question) -> Bool {
  opaque

  any are_high: List<Bool> { is_plainly_small(are_high, question) }
}

// The corner that has seemed to hold least, and the most rounds that it's been studied for.
data Weakest { are_high: List<Bool>, rounds: Rounds = 0, is_decided: Bool = false }

pub type CornerSearch {
  weakest: Weakest,

  // If the ranges are few, this has each corner that hasn't been shown to be large enough.
  suspects: List<List<Bool>>,
}

pub spec fn CornerSearch.is_of(self, question: Question) -> Bool {
  @weakest.are_high.size == question.ranges.size and miss_no_corner(@suspects, question)
}

spec fn miss_no_corner(suspects: [List<Bool>], question: Question) -> Bool {
  opaque

  suspects.size <= 1 << few_ranges
    and (every are_high in suspects { are_high.size == question.ranges.size })
    and every are_high: List<Bool> {
      if is_plainly_small(are_high, question) { suspects.has(are_high) }
    }
}

pub fn CornerSearch.new(question: Question) -> CornerSearch {
  claim result.is_of(question)

  CornerSearch {
    weakest: Weakest { are_high: List.filled(question.ranges.size, false) },
    suspects: if has_few_ranges(question) { corners_of(question.ranges) } else { [] },
  }
}

// Returns the work that it spent. That's at most half of `1 << rounds`, which is what a round adds.
pub fn CornerSearch.refine(
  edit self,
  question: Question,
  edit tried: Trials,
  rounds: Rounds,
) -> Size {
  proved require question.is_valid(), @is_of(question)

  claim @is_of(question) and tried.follow(old tried, question, rounds)
  claim result <= (1 << rounds) / 2
  claim if rounds >= rounds_to_find and has_small_corner(question) { tried.culprit is not none }

  glance = rounds_for_a_glance(question, rounds) else return 0
  (glances, weakest_capacity) = if has_few_ranges(question) {
    (@suspects.size, @try_suspects(question, edit tried, glance))
  } else {
    (moving_count(question) + 1, @descend(question, edit tried, glance))
  }

  work = glances * (1 << glance)
  capacity = weakest_capacity else return work
  @weakest.rounds = max(@weakest.rounds, glance)
  work + @weakest.deepen(question, edit tried, capacity, rounds, (1 << rounds) / 2 - work)
}

// A glance at one corner and at each of its neighbors takes a sixteenth of the work, which leaves
// most of the corners' half for the weakest. If it were any less, a glance with three ranges would
// have fewer than `plain_rounds` at `rounds_to_find`. Returns none if a glance isn't worth setting
// up.
fn rounds_for_a_glance(question: Question, rounds: Rounds) -> Rounds? {
  work = (1 << rounds) / 16 / (moving_count(question) + 1)
  if work < 1 << trials.min_rounds { none } else { study.rounds_within(work) }
}

// Tries each suspect once. Returns the weakest one's capacity, unless none is left or one gives no
// bottle.
fn CornerSearch.try_suspects(
  edit self,
  question: Question,
  edit tried: Trials,
  rounds: Rounds,
) -> Bounds? {
  proved require question.is_valid(), @is_of(question)

  claim @is_of(question) and tried.follow(old tried, question, rounds)
  claim if rounds >= plain_rounds and has_small_corner(question) { tried.culprit is not none }

  var left = List<List<Bool>>(), least: Bounds? = none, weakest = copy @weakest.are_high
  for at, are_high in @suspects {
    invariant tried.follow(old tried, question, rounds)
      and left.size <= at
      and weakest.size == question.ranges.size
    invariant every each in left { each.size == question.ranges.size }
    invariant every each in @suspects[..at] {
      if is_plainly_small(each, question) {
        left.has(each) and (rounds < plain_rounds or tried.culprit is not none)
      }
    }

    capacity = try tried.measure(question, settings_at(question, are_high), rounds)
    if capacity.low >= question.needed { continue }

    left.push(are_high)
    if least is not some(other) or is_weaker(capacity, other, question) {
      (least, weakest) = (capacity, are_high)
    }
  }

  @suspects = left
  if weakest != @weakest.are_high { @weakest = Weakest { are_high: weakest } }
  least
}

// With too many corners to try them all, this tries the weakest, and then moves one dimension at a
// time to its other end. Returns the weakest one's capacity, unless some corner gives no bottle.
fn CornerSearch.descend(
  edit self,
  question: Question,
  edit tried: Trials,
  rounds: Rounds,
) -> Bounds? {
  proved require question.is_valid(), @is_of(question)

  claim @is_of(question) and tried.follow(old tried, question, rounds)

  var least = try tried.measure(question, settings_at(question, @weakest.are_high), rounds)
  for at, range in question.ranges {
    invariant @is_of(question) and tried.follow(old tried, question, rounds)

    if range.is_single() { continue }
    are_high = flipped(@weakest.are_high, at)
    capacity = try tried.measure(question, settings_at(question, are_high), rounds)
    if is_weaker(capacity, least, question) { (least, @weakest) = (capacity, Weakest { are_high }) }
  }

  least
}

// Corners are compared by their upper bounds, which close in first. But those miss a chamber that
// may be sealed off, so a corner that's still in doubt is weaker than any that's large enough.
fn is_weaker(a: Bounds, b: Bounds, question: Question) -> Bool {
  (a.low >= question.needed, a.high) < (b.low >= question.needed, b.high)
}

// A thin film or a near miss can take far more than a glance to decide. This studies the corner for
// one more round each time, until it's decided. Returns the work that it spent.
fn Weakest.deepen(
  edit self,
  question: Question,
  edit tried: Trials,
  glanced: Bounds,
  _rounds: Rounds,
  max_work: Size,
) -> Size {
  proved require question.is_valid(), @are_high.size == question.ranges.size
  proved require max_work <= 1 << _rounds

  claim @are_high == old @are_high and tried.follow(old tried, question, _rounds)
  claim result <= max_work

  var work = 0, capacity = glanced
  loop {
    decreases study.max_rounds - @rounds

    if not capacity.low < question.needed <= capacity.high { @is_decided = true }
    if @is_decided or work + (2 << @rounds) > max_work { return work }

    @rounds += 1
    work += 1 << @rounds
    capacity = tried.measure(question, settings_at(question, @are_high), @rounds) else return work
  }
}

fn moving_count(question: Question) -> Size {
  question.ranges.count(range => not range.is_single())
}

fn has_few_ranges(question: Question) -> Bool { moving_count(question) <= few_ranges }

fn settings_at(question: Question, are_high: [Bool]) -> List<Setting> {
  proved require question.is_valid(), are_high.size == question.ranges.size

  question.source.numbers.settings_at_ends(question.ranges, are_high)
}

fn corners_of(ranges: [Interval]) -> List<List<Bool>> {
  proved require ranges.count(range => not range.is_single()) <= few_ranges

  claim result.size <= 1 << few_ranges and every are_high in result { are_high.size == ranges.size }
  claim every are_high: List<Bool> {
    if interval.is_corner(are_high, ranges) { result.has(are_high) }
  }

  var corners: List<List<Bool>> = [List.filled(ranges.size, false)]
  for at, range in ranges {
    invariant corners.size == 1 << ranges[..at].count(each => not each.is_single())
    invariant every are_high: List<Bool> {
      if interval.is_corner(are_high, ranges) and are_low_from(at, are_high) {
        corners.has(are_high)
      }
    }

    if not range.is_single() {
      spec lower = corners
      corners += corners.map(are_high => flipped(are_high, at))
      prove every are_high: List<Bool> {
        if interval.is_corner(are_high, ranges) and are_low_from(at + 1, are_high) {
          corners.has(are_high)
        }
      } by {
        if interval.is_corner(are_high, ranges)
            and are_low_from(at + 1, are_high)
            and are_high[at] {
          prove lower.has(flipped(are_high, at))
          prove flipped(flipped(are_high, at), at) == are_high
        }
      }
    }
  }

  corners
}

spec fn are_low_from(start: Size, are_high: [Bool]) -> Bool {
  every at, is_high in are_high { at < start or not is_high }
}

// Moves one dimension to its other end.
fn flipped(are_high: [Bool], dimension: Size) -> List<Bool> {
  List.filled_by(are_high.size, at => are_high[at] != (at == dimension))
}
