// A compiled description, which gives a shape for each set of dimensions.

import scan { Position }
import ./cut
import ./forms { Argument, Form, Label, Motion }
import ./grid { Block }
import ./numbers { Numbers, Setting, Slot }
import ./problem { Problem }
import ./solid { Combination, Solid }
import ./study { Shape }

// The position of a part in its program.
pub type PartId = Size

// A solid whose sizes are still formulas. It only refers to the parts before it.
pub type Part =
  | form(Form, List<Operand>)
  | placed(PartId, Motion, List<Operand>)
  | combined(Combination, PartId, PartId)

pub data Operand { label: Label, slot: Slot, position: Position }

pub data Program { numbers: Numbers, parts: List<Part>, body: PartId, cavity: PartId }

pub fn Program.shape(self, settings: [Setting]) -> Shape {
  values = @numbers.evaluate(settings)
  (body, cavity) = (@solid(@body, values), @solid(@cavity, values))
  Shape { body_grid: grid_for(body, "body"), cavity_grid: grid_for(cavity, "cavity"), body, cavity }
}

fn Program.solid(self, id: PartId, values: [F64]) -> Solid {
  match @parts[id] {
    :form(form, operands) => :primitive(form.primitive(arguments(operands, values)))
    :placed(inner, motion, operands) => {
      var placed = @solid(inner, values)
      for placement in motion.placements(arguments(operands, values)) {
        placed = :placed(placed, placement)
      }

      placed
    }
    :combined(combination, a, b) => :combined(combination, @solid(a, values), @solid(b, values))
  }
}

fn arguments(operands: [Operand], values: [F64]) -> List<Argument> {
  operands.map(operand => Argument {
    label: operand.label,
    value: values[operand.slot],
    position: operand.position,
  })
}

// Without a limit, stretches of stretches could make a field overflow.
const max_distortion = 1e12

fn grid_for(whole: Solid, name: Str) -> Block {
  if whole.distortion() > max_distortion {
    fail bad_shape("`{name}` is stretched too far to be measured")
  }

  extent = whole.extent() else fail bad_shape("`{name}` is empty")
  cut.grid_around(extent) else fail bad_shape("`{name}` must stay within 1000 mm of the origin")
}

fn bad_shape(message: Str) -> Problem { Problem { kind: :bad_shape, message } }
