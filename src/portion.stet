// A part of the ranges, with bounds that hold for every bottle in it. It takes turns to be studied
// and to have one of its bottles tried, which shows whether to halve it or to study it for longer.

import ./bounds { Bounds }
import ./family { Family }
import ./findings { Findings }
import ./grid { cells_per_microliter, max_cells, max_microns }
import ./interval { Interval }
import ./study { Rounds, max_rounds }
import ./trials { Question, Trials, min_rounds }
import ./truth { Truth }

// A trial has the dimension that would be best to halve, if any would help.
type Task = study | trial(Size?)

pub type Portion {
  pub readonly ranges: List<Interval>,
  pub readonly findings: Findings = anything,

  // The rest only guides the work. `spent` and `halvings` include those of the portions that it was
  // cut from.
  next: Task = :study,
  rounds: Rounds = min_rounds,
  pub readonly spent: Size = 0,
  halvings: Size = 0,
  was_halved: Bool = false,
  has_stalled: Bool = false,
}

const any_volume = Bounds { low: 0, high: max_cells / cells_per_microliter }
const any_height = Bounds { low: -max_microns, high: max_microns }

// These hold for any bottle at all.
pub const anything = Findings {
  capacity: any_volume,
  glass: any_volume,
  brim: any_height,
  level: any_height,
}

// A value for each dimension, and the bottle that those really give, if they give one.
pub spec data Member { values: List<F64>, truth: Truth? }

// True if it's within a meter of the origin, and the geometry is right about it in each family
// whose ranges have its values. So values that give no bottle are in no family. It's tested that
// this is so, and all that's proved about the true values within ranges starts from here.
pub spec fn Member.is_of(self, question: Question) -> Bool {
  opaque

  (if @truth is some(truth) { anything.hold_for(truth, question.perfume) })
    and every ranges: List<Interval> {
      if ranges.size == question.source.numbers.dimensions.size
          and interval.have(ranges, @values)
          and Family.of(question.source, ranges) returns all {
        @truth is some(truth) and all.stands_for(truth)
      }
    }
}

// Values that give no bottle are promised no capacity.
pub spec fn Member.is_within(self, findings: Findings, perfume: Int) -> Bool {
  opaque

  if @truth is some(truth) { findings.hold_for(truth, perfume) } else { findings.capacity.low <= 0 }
}

pub spec fn are_true_over(findings: Findings, ranges: [Interval], question: Question) -> Bool {
  every member: Member {
    if member.is_of(question) and interval.have(ranges, member.values) {
      member.is_within(findings, question.perfume)
    }
  }
}

pub spec fn Portion.is_sound(self, question: Question) -> Bool {
  interval.are_within(@ranges, question.ranges)
    and are_true_over(@findings, @ranges, question)
    and @halvings <= @spent
}

pub fn Portion.new(question: Question) -> Portion {
  proved require question.is_valid()

  claim result.is_sound(question) and identical(result.ranges, question.ranges)

  Portion { ranges: question.ranges }
}

// Returns the work that its next task takes.
pub fn Portion.cost(self) -> Size { 1 << @next_rounds() }

// A family takes more work than one bottle, so it's compared with a trial that had less.
pub fn Portion.next_rounds(self) -> Rounds {
  if @next is :study { @rounds } else { max(@rounds - 1, min_rounds) }
}

pub fn Portion.spent_after_next(self) -> Int { @spent + @cost() }

// Does its next task. If that halves it, it keeps one half and returns the other.
pub fn Portion.advance(edit self, question: Question, edit tried: Trials) -> Portion? {
  proved require question.is_valid(), @is_sound(question)
  proved require @spent <= 1 << max_rounds

  claim @is_sound(question) and if result is some(half) { half.is_sound(question) }
  claim tried.follow(old tried, question, (old self).next_rounds())
  claim @spent == (old self).spent_after_next() and (result?.spent else @spent) == @spent

  // No bottle is ever lost from sight.
  claim every values: List<F64> {
    if interval.have(old @ranges, values) {
      interval.have(@ranges, values)
        or (result is some(half) and interval.have(half.ranges, values))
    }
  }

  @spent += @cost()
  match @next {
    :study => {
      @study(question)
      none
    }
    :trial(dimension) => {
      settings = question.source.numbers.settings_at(@ranges, @shares())
      one = tried.measure(question, settings, @next_rounds()) else @findings.capacity
      @next = :study
      if 2 * one.width() < @findings.capacity.width() and dimension is some(at) and @can_halve(at) {
        return @halve(at)
      }

      @lengthen()
      none
    }
  }
}

fn Portion.study(edit self, question: Question) {
  proved require question.is_valid(), @is_sound(question)

  claim @is_sound(question) and identical(@ranges, old @ranges) and @spent == old @spent

  all = Family.of(question.source, @ranges) catch doubt {
    @next = :trial(doubt.dimension else @least_halved(question))
    return
  }

  before = @findings
  @findings = narrowed(before, all.findings(question.perfume, @rounds))
  @has_stalled = @was_halved and has_stalled(before.capacity, @findings.capacity)
  is_unfinished = not @was_halved and is_climbing(before.brim, @findings.brim)
  @next = :trial(if is_unfinished { none } else { all.main_dimension })
  @was_halved = false
}

// True if the bounds have hardly closed in. That says nothing if they're far apart, since a wall or
// a mouth is then lost in the ranges, and halving gains nothing until it gains all.
fn has_stalled(before: Bounds, now: Bounds) -> Bool {
  3 * now.width() > 2 * before.width() and 4 * now.width() < now.high
}

// True if the search for leaks is getting on well, and still has far to go.
fn is_climbing(before: Bounds, now: Bounds) -> Bool {
  gain = i128(now.low) - before.low
  now.width() < 10 * gain < 20 * now.width()
}

pub fn narrowed(known: Findings, latest: Findings) -> Findings {
  claim result.is_within(known)
  claim every member: Member, perfume: Int {
    if member.is_within(known, perfume) and member.is_within(latest, perfume) {
      member.is_within(result, perfume)
    }
  }

  if not known.overlap(latest) { ranges_contradict_themselves() }
  known.narrowed(latest)
}

// It takes a geometry that's wrong about some block.
pub fn ranges_contradict_themselves() -> never {
  panic("two findings about the same bottles disagree")
}

fn Portion.least_halved(self, question: Question) -> Size? {
  proved require @ranges.size == question.ranges.size

  shares = List.filled_by(@ranges.size, at => {
    if @ranges[at].is_single() { 0.0 } else { @ranges[at].radius() / question.ranges[at].radius() }
  })

  shares.find_max_by(share => share)
}

// Each trial is of another bottle, since any one of them might be one that's never decided.
fn Portion.shares(self) -> List<F64> {
  eighths = [4, 1, 6, 3, 8, 5, 2, 7, 0]
  turn = @rounds - min_rounds + @halvings
  List.filled_by(@ranges.size, at => F64(eighths[(turn * (at % 2 + 1)).floor_mod(9)]) / 8.0)
}

// No value lies between two neighboring doubles.
fn Portion.can_halve(self, dimension: Size) -> Bool {
  @ranges.get(dimension) is some(range) and range.low < range.middle() < range.high
}

// However well halving seems to go, a longer study may be what's missing.
const halvings_per_round = 6

fn Portion.halve(edit self, dimension: Size) -> Portion {
  proved require dimension < @ranges.size, every range in @ranges { range.low <= range.high }
  proved require @halvings <= 1 << max_rounds

  claim interval.are_within(@ranges, old @ranges)
    and interval.are_within(result.ranges, old @ranges)
  claim every values: List<F64> {
    (interval.have(@ranges, values) or interval.have(result.ranges, values))
      == interval.have(old @ranges, values)
  }

  @halvings += 1
  @was_halved = true
  if @has_stalled or @halvings % halvings_per_round == 0 { @lengthen() }

  var other = copy self
  (@ranges[dimension], other.ranges[dimension]) = @ranges[dimension].halves()
  other
}

fn Portion.lengthen(edit self) { @rounds = min(@rounds + 1, max_rounds) }
