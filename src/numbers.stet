// A description's dimensions, and the numbers that are worked out from them.

import scan { Position }
import unicode
import ./problem { Problem }

// A number that a slider can set, from `min` to `max`.
pub data Dimension { name: Text, initial: F64, min: F64, max: F64 }

pub data Setting { name: Text, value: F64 }

pub type Operator = add | subtract | multiply | divide

// The position of a formula in its Numbers, and of its value in what `evaluate` returns.
pub type Slot = Size

// A formula only refers to those before it.
pub type Formula = literal(F64) | dimension(Size) | arithmetic(Operator, Slot, Slot, Position)

pub data Numbers { dimensions: List<Dimension> = [], formulas: List<Formula> = [] }

pub fn Numbers.add(edit self, formula: Formula) -> Slot {
  @formulas.push(formula)
  @formulas.size - 1
}

// Returns each formula's value. A dimension that has no setting keeps its initial value.
pub fn Numbers.evaluate(self, settings: [Setting]) -> List<F64> {
  chosen = @chosen_values(settings)
  var values = List<F64>()
  for formula in @formulas {
    values.push(match formula {
      :literal(value) => value
      :dimension(at) => chosen[at] else @dimensions[at].initial
      :arithmetic(operator, a, b, position) => calculate(operator, values[a], values[b], position)
    })
  }

  values
}

fn Numbers.chosen_values(self, settings: [Setting]) -> List<F64?> {
  var chosen = List<F64?>.filled(@dimensions.size, none)
  for setting in settings {
    name = unicode.nfc(setting.name)
    at = @dimensions.find_where(dimension => dimension.name == name)
      else fail bad_setting("there's no dimension named `{name}`")

    range = @dimensions[at]
    if chosen[at] is not none { fail bad_setting("`{name}` is set twice") }
    if not range.min <= setting.value <= range.max {
      fail bad_setting("`{name}` is {setting.value}, but must be from {range.min} to {range.max}")
    }

    chosen[at] = setting.value
  }

  chosen
}

fn bad_setting(message: Str) -> Problem { Problem { kind: :bad_setting, message } }

fn calculate(operator: Operator, a: F64, b: F64, position: Position) -> F64 {
  value = match operator {
    :add => a + b
    :subtract => a - b
    :multiply => a * b
    :divide => a / b
  }

  if value.is_finite() { return value }
  message = if b == 0.0 { "this divides by zero" } else { "this number is too large" }
  fail Problem { kind: :bad_shape, message, position }
}
