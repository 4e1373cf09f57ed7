// A compiled description, which gives a shape for each set of dimensions.

import scan { Position }
import ./cut
import ./forms { Argument, Form, Label, Motion }
import ./grid { Block }
import ./numbers { Numbers, Setting, Slot }
import ./problem { Problem }
import ./shape { Shape }
import ./solid { Combination, Solid }

// The position of a part in its program.
pub type PartId = Size

// A solid whose sizes are still formulas.
pub type Part =
  | form(Form, List<Operand>)
  | placed(PartId, Motion, List<Operand>)
  | combined(Combination, PartId, PartId)

pub data Operand { label: Label, slot: Slot, position: Position }

// True if a part only refers to the first `parts` parts and `slots` formulas, and lacks no size.
pub spec fn Part.is_complete(self, parts: Int, slots: Int) -> Bool {
  match self {
    :form(form, operands) =>
      are_below(operands, slots) and has_each(operands, forms.labels_of(form))
    :placed(inner, _, operands) => inner < parts and are_below(operands, slots)
    :combined(_, a, b) => a < parts and b < parts
  }
}

pub spec fn are_below(operands: [Operand], slots: Int) -> Bool {
  every operand in operands { operand.slot < slots }
}

pub spec fn has_each(operands: [Operand], labels: [Label]) -> Bool {
  every label in labels {
    label.is_optional() or any operand in operands { operand.label == label }
  }
}

pub spec fn are_complete(parts: [Part], slots: Int) -> Bool {
  every id, part in parts { part.is_complete(id, slots) }
}

pub type Program {
  pub readonly numbers: Numbers,
  pub readonly parts: List<Part>,
  pub readonly body: PartId,
  pub readonly cavity: PartId,
  pub readonly fill_limit: Slot?,
}
  claim are_complete(@parts, @numbers.formulas.size), @body < @parts.size, @cavity < @parts.size
  claim if @fill_limit is some(slot) { slot < @numbers.formulas.size }

pub fn Program.new(
  take numbers: Numbers,
  take parts: List<Part>,
  body: PartId,
  cavity: PartId,
  fill_limit: Slot?,
) -> Program {
  proved require are_complete(parts, numbers.formulas.size), body < parts.size, cavity < parts.size
  proved require if fill_limit is some(slot) { slot < numbers.formulas.size }

  Program { numbers, parts, body, cavity, fill_limit }
}

pub fn Program.shape(self, settings: [Setting]) -> Shape {
  // So the proofs about one bottle suppose nothing of the geometry of ranges.
  claim if succeeds { result.family is none }

  // It has a fill limit just if the description does, and that's the one that these settings give.
  claim if succeeds { (result.fill_limit is none) == (@fill_limit is none) }
  claim if succeeds and @fill_limit is some(slot) and @numbers.evaluate(settings) returns known {
    result.fill_limit is some(limit) and cut.are_around(limit, known[slot])
  }

  claim never panics except [cut.field_is_broken, "deep recursion"]
  claim terminates

  values = @numbers.evaluate(settings)
  (body, cavity) = (@solid(@body, values), @solid(@cavity, values))
  Shape {
    body_grid: grid_for(body, "body"),
    cavity_grid: grid_for(cavity, "cavity"),
    body,
    cavity,
    fill_limit: @fill_limit.map(slot => cut.microns_around(values[slot])),
  }
}

fn Program.solid(self, id: PartId, values: [F64]) -> Solid {
  proved require id < @parts.size, values.size == @numbers.formulas.size
  decreases id

  claim terminates

  match @parts[id] {
    :form(form, operands) => :primitive(form.primitive(arguments(operands, values)))
    :placed(inner, motion, operands) => {
      var placed = @solid(inner, values)
      for placement in motion.placements(arguments(operands, values)) {
        placed = :placed(placed, placement)
      }

      placed
    }
    :combined(combination, a, b) => :combined(combination, @solid(a, values), @solid(b, values))
  }
}

pub fn arguments(operands: [Operand], values: [F64]) -> List<Argument> {
  proved require are_below(operands, values.size)

  claim every operand in operands {
    any argument in result { argument.label == operand.label }
  }

  operands.map(operand => Argument {
    label: operand.label,
    value: values[operand.slot],
    position: operand.position,
  })
}

// Without a limit, stretches of stretches could make a field overflow.
pub const max_distortion = 1e12

fn grid_for(whole: Solid, name: Str) -> Block {
  if whole.distortion() > max_distortion {
    fail bad_shape("`{name}` is stretched too far to be measured")
  }

  extent = whole.extent() else fail bad_shape("`{name}` is empty")
  cut.grid_around(extent) else fail bad_shape("`{name}` must stay within 1000 mm of the origin")
}

fn bad_shape(message: Str) -> Problem { Problem { kind: :bad_shape, message } }
