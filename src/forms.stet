// The solids and motions that a description can name, and the arguments that each accepts.

import scan { Position }
import vectors { vec3 }
import ./primitive { Cone, Cuboid, Cylinder, Primitive, Sphere, Torus }
import ./problem { Problem }
import ./region { Placement, Turn }

pub type Form = sphere | box | cylinder | cone | torus
pub type Motion = move | stretch | turn

pub type Label = diameter | width | depth | height | rounding | bottom | top | thickness | x | y | z

pub table labels_of(form: Form) -> List<Label> {
  :sphere   => [:diameter]
  :box      => [:width, :depth, :height, :rounding]
  :cylinder => [:diameter, :height, :rounding]
  :cone     => [:bottom, :top, :height]
  :torus    => [:diameter, :thickness]
}

pub const motion_labels: List<Label> = [:x, :y, :z]

pub fn Label.is_optional(self) -> Bool { self is :rounding | :x | :y | :z }

pub data Argument { label: Label, value: F64, position: Position }

// Sizes from a cell to a kilometer keep every later calculation far from overflow and underflow.
const min_size = 0.001
const max_size = 1e6

pub fn Form.primitive(self, arguments: [Argument]) -> Primitive {
  proved require every label in labels_of(self) {
    label.is_optional() or any argument in arguments { argument.label == label }
  }

  match self {
    :sphere => :sphere(Sphere { radius: size(arguments, :diameter) / 2.0 })
    :box => {
      sides = vec3(size(arguments, :width), size(arguments, :depth), size(arguments, :height))
      :box(Cuboid {
        size: sides,
        rounding: rounding(arguments, min(sides.x, min(sides.y, sides.z))),
      })
    }
    :cylinder => {
      (diameter, height) = (size(arguments, :diameter), size(arguments, :height))
      :cylinder(Cylinder {
        radius: diameter / 2.0,
        height,
        rounding: rounding(arguments, min(diameter, height)),
      })
    }
    :cone => :cone(Cone {
      bottom_radius: size(arguments, :bottom, low: 0.0) / 2.0,
      top_radius: size(arguments, :top, low: 0.0) / 2.0,
      height: size(arguments, :height),
    })
    :torus => {
      diameter = size(arguments, :diameter)
      thickness = size(arguments, :thickness, high: diameter)
      :torus(Torus { ring_radius: (diameter - thickness) / 2.0, tube_radius: thickness / 2.0 })
    }
  }
}

// Returns the steps of a motion, in order.
pub fn Motion.placements(self, arguments: [Argument]) -> List<Placement> {
  (low, neutral) = if self is :stretch { (1.0 / max_size, 1.0) } else { (-max_size, 0.0) }
  by = motion_labels.map(label => in_range(arguments, label, low, max_size) else neutral)
  match self {
    :move => [:move(vec3(by[0], by[1], by[2]))]
    :stretch => [:stretch(vec3(by[0], by[1], by[2]))]
    :turn =>
      [0, 1, 2].filter(axis => by[axis] != 0.0).map(axis => Placement.turn(Turn(axis, by[axis])))
  }
}

fn size(arguments: [Argument], label: Label, low: F64 = min_size, high: F64 = max_size) -> F64 {
  in_range(arguments, label, low, high) else panic("the compiler demands each size")
}

fn rounding(arguments: [Argument], shortest_side: F64) -> F64 {
  in_range(arguments, :rounding, 0.0, shortest_side / 2.0) else 0.0
}

// A formula that's meant to reach the end of a range may come out a hair beyond it. This is the
// last place that a message shows, so a value that's refused never looks as if it's in range.
const hair = 1e-9

// Returns an argument's value, or none if it was left out.
fn in_range(arguments: [Argument], label: Label, low: F64, high: F64) -> F64? {
  Argument { value, position, .. } = try arguments.first_where(argument => argument.label == label)
  if low - hair <= value <= high + hair { return value }

  message = "`{label.name}` is {value.round_to(9)}, but must be from {low} to {high.round_to(9)}"
  fail Problem { kind: :bad_shape, message, position }
}
