// A description's dimensions, and the numbers that are worked out from them.

import scan { Position }
import unicode
import ./amount { Amount, Doubt }
import ./interval { Interval }
import ./problem { Problem }

// A number that a slider can set, from `min` to `max`.
pub data Dimension { name: Text, initial: F64, min: F64, max: F64 }

pub data Setting { name: Text, value: F64 }

// Every value of a dimension from `low` to `high`, including both.
pub data Range { name: Text, low: F64, high: F64 }

pub type Operator = add | subtract | multiply | divide

// The position of a formula in its Numbers, and of its value in what `evaluate` returns.
pub type Slot = Size

pub type Formula = literal(F64) | dimension(Size) | arithmetic(Operator, Slot, Slot, Position)

pub type Numbers {
  pub readonly dimensions: List<Dimension> = [],
  pub readonly formulas: List<Formula> = [],
}
  // A formula only refers to those before it.
  claim every slot, formula in @formulas { formula.refers_below(slot, @dimensions.size) }
  claim every dimension in @dimensions { dimension.min <= dimension.initial <= dimension.max }

spec fn Formula.refers_below(self, slots: Int, dimensions: Int) -> Bool {
  match self {
    :literal(_) => true
    :dimension(at) => at < dimensions
    :arithmetic(_, a, b, _) => a < slots and b < slots
  }
}

pub fn Numbers.new() -> Numbers { Numbers {} }

pub fn Numbers.add(edit self, formula: Formula) -> Slot {
  proved require formula.refers_below(@formulas.size, @dimensions.size)

  claim result == old @formulas.size and @formulas.size == result + 1

  @formulas.push(formula)
  @formulas.size - 1
}

pub fn Numbers.add_dimension(edit self, take dimension: Dimension) -> Slot {
  proved require dimension.min <= dimension.initial <= dimension.max

  claim result == old @formulas.size and @formulas.size == result + 1

  @dimensions.push(dimension)
  @add(:dimension(@dimensions.size - 1))
}

// Returns each formula's value. A dimension that has no setting keeps its initial value.
pub fn Numbers.evaluate(self, settings: [Setting]) -> List<F64> {
  claim if succeeds { result.size == @formulas.size }

  chosen = @intervals(settings, [])
  var values = List<F64>()
  for formula in @formulas {
    values.push(match formula {
      :literal(value) => value
      :dimension(at) => chosen[at].low
      :arithmetic(operator, a, b, position) => calculate(operator, values[a], values[b], position)
    })
  }

  values
}

// Only this many formulas get a cause of their own, or a long chain of products would take memory
// by the square of its length.
const max_causes = 256

// Bounds each formula's value, given an interval for each dimension.
pub fn Numbers.evaluate_over(self, ranges: [Interval]) -> List<Amount> fails Doubt {
  proved require ranges.size == @dimensions.size

  claim if succeeds { result.size == @formulas.size }

  var amounts = List<Amount>(), causes = 0
  for formula in @formulas {
    match formula {
      :literal(value) => amounts.push(amount.fixed(value))
      :dimension(at) => amounts.push(amount.of_dimension(at, ranges[at]))
      :arithmetic(operator, a, b, _) => {
        var bounds = operator.bound(amounts[a], amounts[b])
        culprit = amounts[b].main_dimension() else amounts[a].main_dimension()
        if not bounds.is_finite() { fail Doubt { dimension: culprit } }

        if operator.is_curved(amounts[a], amounts[b])
            and causes < max_causes
            and culprit is some(dimension) {
          bounds = bounds.with_cause(ranges.size + causes, dimension)
          causes += 1
        }

        amounts.push(bounds)
      }
    }
  }

  amounts
}

// Returns the values that each dimension may have, in the order they were declared.
pub fn Numbers.intervals(self, settings: [Setting], ranges: [Range]) -> List<Interval> {
  claim if succeeds { result.size == @dimensions.size }
  claim if succeeds {
    every range in result { range.low <= range.high }
  }

  var chosen = List<Interval?>.filled(@dimensions.size, none)
  for setting in settings {
    at = @find_unset(setting.name, chosen)
    Dimension { name, min: least, max: most, .. } = @dimensions[at]
    if not least <= setting.value <= most {
      fail bad_setting("`{name}` is {setting.value}, but must be from {least} to {most}")
    }

    chosen[at] = interval.only(setting.value)
  }

  for range in ranges {
    at = @find_unset(range.name, chosen)
    chosen[at] = @dimensions[at].part(range.low, range.high)
  }

  List.filled_by(chosen.size, at => chosen[at] else interval.only(@dimensions[at].initial))
}

// True if they set every dimension in turn, to a value that's in its interval.
pub spec fn Numbers.are_set_within(self, settings: [Setting], ranges: [Interval]) -> Bool {
  settings.size == ranges.size == @dimensions.size and every at, setting in settings {
    setting.name == @dimensions[at].name and ranges[at].has(setting.value)
  }
}

// Sets each dimension to the value that's a share of the way along its interval.
pub fn Numbers.settings_at(self, ranges: [Interval], shares: [F64]) -> List<Setting> {
  proved require ranges.size == shares.size == @dimensions.size
  proved require every range in ranges { range.low <= range.high }

  claim @are_set_within(result, ranges)

  List.filled_by(ranges.size, at => Setting {
    name: @dimensions[at].name,
    value: ranges[at].at(shares[at]),
  })
}

// Sets each dimension to the high end of its interval, or else to the low one.
pub fn Numbers.settings_at_ends(self, ranges: [Interval], are_high: [Bool]) -> List<Setting> {
  proved require ranges.size == are_high.size == @dimensions.size
  proved require every range in ranges { range.low <= range.high }

  claim @are_set_within(result, ranges)
  claim every at, setting in result {
    setting.value == if are_high[at] { ranges[at].high } else { ranges[at].low }
  }

  List.filled_by(ranges.size, at => Setting {
    name: @dimensions[at].name,
    value: if are_high[at] { ranges[at].high } else { ranges[at].low },
  })
}

fn Numbers.find_unset(self, spelling: Str, chosen: [Interval?]) -> Size {
  proved require chosen.size == @dimensions.size

  name = unicode.nfc(spelling)
  at = @dimensions.find_where(dimension => dimension.name == name)
    else fail bad_setting("there's no dimension named `{name}`")

  if chosen[at] is not none { fail bad_setting("`{name}` is set twice") }
  at
}

fn Dimension.part(self, low: F64, high: F64) -> Interval {
  if @min <= low <= high <= @max { return Interval { low, high } }

  fault = if low > high { "which is reversed" } else { "but must be from {@min} to {@max}" }
  fail bad_setting("`{@name}` is from {low} to {high}, {fault}")
}

fn bad_setting(message: Str) -> Problem { Problem { kind: :bad_setting, message } }

fn calculate(operator: Operator, a: F64, b: F64, position: Position) -> F64 {
  value = operator.apply(a, b)
  if value.is_finite() { return value }
  message = if b == 0.0 { "this divides by zero" } else { "this number is too large" }
  fail Problem { kind: :bad_shape, message, position }
}

fn Operator.apply(self, a: F64, b: F64) -> F64 {
  match self {
    :add => a + b
    :subtract => a - b
    :multiply => a * b
    :divide => a / b
  }
}

fn Operator.bound(self, a: Amount, b: Amount) -> Amount {
  if a.is_fixed() and b.is_fixed() { return amount.fixed(@apply(a.values.low, b.values.low)) }

  match self {
    :add => a.plus(b)
    :subtract => a.minus(b)
    :multiply => a.times(b)
    :divide => a.over(b)
  }
}

// True if the result isn't a linear function of the operands that range.
fn Operator.is_curved(self, a: Amount, b: Amount) -> Bool {
  not b.is_fixed() and (self is :divide or (self is :multiply and not a.is_fixed()))
}
