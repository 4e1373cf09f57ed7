// A part of the ranges, with bounds that hold for every bottle in it. It takes turns to be studied
// and to have one of its bottles tried, which shows whether to halve it or to study it for longer.

import ./bounds { Bounds }
import ./family { Family }
import ./grid { cells_per_microliter, max_cells, max_microns }
import ./interval { Interval }
import ./study { Findings, Rounds, max_rounds }
import ./trials { Question, Trials, min_rounds }

// A trial has the dimension that would be best to halve, if any would help.
type Task = study | trial(Size?)

pub type Portion {
  pub readonly ranges: List<Interval>,
  pub readonly findings: Findings = anything,

  // The rest only guides the work. `spent` and `halvings` include those of the portions that it was
  // cut from.
  next: Task = :study,
  rounds: Rounds = min_rounds,
  spent: Size = 0,
  halvings: Size = 0,
  was_halved: Bool = false,
  has_stalled: Bool = false,
}

const any_volume = Bounds { low: 0, high: max_cells / cells_per_microliter }
const any_height = Bounds { low: -max_microns, high: max_microns }

// These hold for any bottle at all.
pub const anything = Findings {
  capacity: any_volume,
  glass: any_volume,
  brim: any_height,
  level: any_height,
}

pub fn Portion.new(question: Question) -> Portion { Portion { ranges: question.ranges } }

// Returns the work that its next task takes.
pub fn Portion.cost(self) -> Size {
  1 << if @next is :study { @rounds } else { @trial_rounds() }
}

// A family takes more work than one bottle, so it's compared with a trial that had less.
fn Portion.trial_rounds(self) -> Rounds { max(@rounds - 1, min_rounds) }

pub fn Portion.spent_after_next(self) -> Int { @spent + @cost() }

// Does its next task. If that halves it, it keeps one half and returns the other.
pub fn Portion.advance(edit self, question: Question, edit tried: Trials) -> Portion? {
  @spent += @cost()
  match @next {
    :study => {
      @study(question)
      none
    }
    :trial(dimension) => {
      @next = :study
      one = tried.measure(question, @ranges, @shares(), @trial_rounds()) else @findings.capacity
      if 2 * one.width() < @findings.capacity.width() and dimension is some(at) {
        return @halve(at)
      }

      @lengthen()
      none
    }
  }
}

fn Portion.study(edit self, question: Question) {
  all = Family.of(question.source, @ranges) catch doubt {
    @next = :trial(doubt.dimension else @least_halved(question))
    return
  }

  before = @findings
  @findings = narrowed(before, all.findings(question.perfume, @rounds))
  @has_stalled = @was_halved and has_stalled(before.capacity, @findings.capacity)
  is_unfinished = not @was_halved and is_climbing(before.brim, @findings.brim)
  @next = :trial(if is_unfinished { none } else { all.main_dimension })
  @was_halved = false
}

// True if the bounds have hardly closed in. That says nothing if they're far apart, since a wall or
// a mouth is then lost in the ranges, and halving gains nothing until it gains all.
fn has_stalled(before: Bounds, now: Bounds) -> Bool {
  3 * now.width() > 2 * before.width() and 4 * now.width() < now.high
}

// True if the search for leaks is getting on well, and still has far to go.
fn is_climbing(before: Bounds, now: Bounds) -> Bool {
  gain = i128(now.low) - before.low
  now.width() < 10 * gain < 20 * now.width()
}

pub fn narrowed(known: Findings, latest: Findings) -> Findings {
  if not known.overlap(latest) { ranges_contradict_themselves() }
  known.narrowed(latest)
}

// It takes a geometry that's wrong about some block.
pub fn ranges_contradict_themselves() -> never {
  panic("two findings about the same bottles disagree")
}

fn Portion.least_halved(self, question: Question) -> Size? {
  shares = List.filled_by(@ranges.size, at => {
    if @ranges[at].is_single() { 0.0 } else { @ranges[at].radius() / question.ranges[at].radius() }
  })

  shares.find_max_by(share => share)
}

// Each trial is of another bottle, since any one of them might be one that's never decided.
fn Portion.shares(self) -> List<F64> {
  eighths = [4, 1, 6, 3, 8, 5, 2, 7, 0]
  turn = @rounds - min_rounds + @halvings
  List.filled_by(@ranges.size, at => F64(eighths[(turn * (at % 2 + 1)).floor_mod(9)]) / 8.0)
}

// However well halving seems to go, a longer study may be what's missing.
const halvings_per_round = 6

fn Portion.halve(edit self, dimension: Size) -> Portion {
  @halvings += 1
  @was_halved = true
  if @has_stalled or @halvings % halvings_per_round == 0 { @lengthen() }

  var other = copy self
  (@ranges[dimension], other.ranges[dimension]) = @ranges[dimension].halves()
  other
}

fn Portion.lengthen(edit self) { @rounds = min(@rounds + 1, max_rounds) }
