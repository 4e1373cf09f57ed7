// The solids and motions that a description can name, and the arguments that each accepts.

import scan { Position }
import vectors { vec3 }
import ./amount { Amount, Doubt, fixed }
import ./envelope { Profile }
import ./frame { Step, Vector }
import ./primitive { Cone, Cuboid, Cylinder, Primitive, Sphere, Torus }
import ./problem { Problem }
import ./region { Placement, Turn }

pub type Form = sphere | box | cylinder | cone | torus
pub type Motion = move | stretch | turn

pub type Label = diameter | width | depth | height | rounding | bottom | top | thickness | x | y | z

pub table labels_of(form: Form) -> List<Label> {
  :sphere   => [:diameter]
  :box      => [:width, :depth, :height, :rounding]
  :cylinder => [:diameter, :height, :rounding]
  :cone     => [:bottom, :top, :height]
  :torus    => [:diameter, :thickness]
}

pub const motion_labels: List<Label> = [:x, :y, :z]

pub fn Label.is_optional(self) -> Bool { self is :rounding | :x | :y | :z }

pub data Argument { label: Label, value: F64, position: Position }

// Sizes from a cell to a kilometer keep every later calculation far from overflow and underflow.
const min_size = 0.001
const max_size = 1e6

pub fn Form.primitive(self, arguments: [Argument]) -> Primitive {
  proved require every label in labels_of(self) {
    label.is_optional() or any argument in arguments { argument.label == label }
  }

  match self {
    :sphere => :sphere(Sphere { radius: size(arguments, :diameter) / 2.0 })
    :box => {
      sides = vec3(size(arguments, :width), size(arguments, :depth), size(arguments, :height))
      :box(Cuboid {
        size: sides,
        rounding: rounding(arguments, min(sides.x, min(sides.y, sides.z))),
      })
    }
    :cylinder => {
      (diameter, height) = (size(arguments, :diameter), size(arguments, :height))
      :cylinder(Cylinder {
        radius: diameter / 2.0,
        height,
        rounding: rounding(arguments, min(diameter, height)),
      })
    }
    :cone => :cone(Cone {
      bottom_radius: size(arguments, :bottom, low: 0.0) / 2.0,
      top_radius: size(arguments, :top, low: 0.0) / 2.0,
      height: size(arguments, :height),
    })
    :torus => {
      diameter = size(arguments, :diameter)
      thickness = size(arguments, :thickness, high: diameter)
      :torus(Torus { ring_radius: (diameter - thickness) / 2.0, tube_radius: thickness / 2.0 })
    }
  }
}

// Returns the steps of a motion, in order.
pub fn Motion.placements(self, arguments: [Argument]) -> List<Placement> {
  (low, neutral) = @least_and_neutral()
  by = motion_labels.map(label => in_range(arguments, label, low, max_size) else neutral)
  match self {
    :move => [:move(vec3(by[0], by[1], by[2]))]
    :stretch => [:stretch(vec3(by[0], by[1], by[2]))]
    :turn =>
      [0, 1, 2].filter(axis => by[axis] != 0.0).map(axis => Placement.turn(Turn(axis, by[axis])))
  }
}

fn Motion.least_and_neutral(self) -> (F64, F64) {
  if self is :stretch { (1.0 / max_size, 1.0) } else { (-max_size, 0.0) }
}

fn size(arguments: [Argument], label: Label, low: F64 = min_size, high: F64 = max_size) -> F64 {
  in_range(arguments, label, low, high) else panic("the compiler demands each size")
}

fn rounding(arguments: [Argument], shortest_side: F64) -> F64 {
  in_range(arguments, :rounding, 0.0, shortest_side / 2.0) else 0.0
}

// A formula that's meant to reach the end of a range may come out a hair beyond it. This is the
// last place that a message shows, so a value that's refused never looks as if it's in range.
const hair = 1e-9

// Returns an argument's value, or none if it was left out.
fn in_range(arguments: [Argument], label: Label, low: F64, high: F64) -> F64? {
  Argument { value, position, .. } = try arguments.first_where(argument => argument.label == label)
  if low - hair <= value <= high + hair { return value }

  message = "`{label.name}` is {value.round_to(9)}, but must be from {low} to {high.round_to(9)}"
  fail Problem { kind: :bad_shape, message, position }
}

// The rest is for arguments that range. Each function fails unless it's sure that its counterpart
// above accepts all of their values.
pub data Ranged { label: Label, amount: Amount }

pub fn Form.profile(self, arguments: [Ranged]) -> Profile fails Doubt {
  proved require every label in labels_of(self) {
    label.is_optional() or any argument in arguments { argument.label == label }
  }

  match self {
    :sphere => :sphere(sizes(arguments, :diameter).half())
    :box => {
      (x, y, z) = (sizes(arguments, :width), sizes(arguments, :depth), sizes(arguments, :height))
      :box(envelope.Cuboid { rounding: roundings(arguments, [x, y, z]), size: Vector { x, y, z } })
    }
    :cylinder => {
      (diameter, height) = (sizes(arguments, :diameter), sizes(arguments, :height))
      :cylinder(envelope.Cylinder {
        radius: diameter.half(),
        rounding: roundings(arguments, [diameter, height]),
        height,
      })
    }
    :cone => :cone(envelope.Cone {
      bottom_radius: sizes(arguments, :bottom, low: 0.0).half(),
      top_radius: sizes(arguments, :top, low: 0.0).half(),
      height: sizes(arguments, :height),
    })
    :torus => {
      (diameter, thickness) = (sizes(arguments, :diameter), sizes(arguments, :thickness))
      demand_order(thickness, diameter)
      :torus(envelope.Torus {
        ring_radius: diameter.minus(thickness).half(),
        tube_radius: thickness.half(),
      })
    }
  }
}

pub fn Motion.steps(self, arguments: [Ranged]) -> List<Step> fails Doubt {
  (low, neutral) = @least_and_neutral()
  by = motion_labels.map(label => all_in_range(arguments, label, low) else fixed(neutral))
  match self {
    :move => [:move(Vector { x: by[0], y: by[1], z: by[2] })]
    :stretch => [:stretch(Vector { x: by[0], y: by[1], z: by[2] })]
    :turn => [0, 1, 2].filter(axis => by[axis] != fixed(0.0)).map(axis => Step.turn(axis, by[axis]))
  }
}

fn sizes(arguments: [Ranged], label: Label, low: F64 = min_size) -> Amount {
  all_in_range(arguments, label, low) else panic("the compiler demands each size")
}

fn roundings(arguments: [Ranged], sides: [Amount]) -> Amount {
  radius = all_in_range(arguments, :rounding, 0.0) else return fixed(0.0)
  for side in sides { demand_order(radius, side.half()) }
  radius
}

fn all_in_range(arguments: [Ranged], label: Label, low: F64) -> Amount? {
  argument = try arguments.first_where(each => each.label == label)
  demand_order(fixed(low), argument.amount)
  demand_order(argument.amount, fixed(max_size))
  argument.amount
}

// The other half of the hair is for the rounding in `in_range`.
fn demand_order(lesser: Amount, greater: Amount) {
  if lesser.values.high - greater.values.low <= hair / 2.0 { return }

  // They may still be in order, if they rise and fall together.
  excess = lesser.minus(greater)
  if not excess.values.high <= hair / 2.0 { fail Doubt { dimension: excess.main_dimension() } }
}
