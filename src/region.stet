// Regions of space in millimeters, and the ways to place them.

import vectors { Axis, vec3 }
import ./linear { Linear, Triple, mix, sloping }

// A box whose sides are parallel to the axes.
pub data Extent { low: Triple, high: Triple }

// The coordinates of every point of a box, which may since have been placed.
pub data Region { x: Linear, y: Linear, z: Linear }

pub type Placement = move(Triple) | stretch(Triple) | turn(Turn)

// A turn is counterclockwise, as seen from the positive end of its axis.
pub data Turn { axis: Axis, cosine: F64, sine: F64 }

pub fn Turn.new(axis: Axis, degrees: F64) -> Turn {
  angle = (degrees % 360.0).to_radians()
  Turn { axis, cosine: angle.cos(), sine: angle.sin() }
}

pub fn Extent.joined(self, other: Extent) -> Extent {
  Extent { low: @low.min(other.low), high: @high.max(other.high) }
}

pub fn Extent.shared_with(self, other: Extent) -> Extent? {
  (low, high) = (@low.max(other.low), @high.min(other.high))
  if low.x < high.x and low.y < high.y and low.z < high.z { Extent { low, high } } else { none }
}

pub fn Extent.region(self) -> Region {
  (middle, half) = ((@low + @high) / 2.0, (@high - @low) / 2.0)
  Region {
    x: sloping(middle.x, vec3(half.x, 0.0, 0.0)),
    y: sloping(middle.y, vec3(0.0, half.y, 0.0)),
    z: sloping(middle.z, vec3(0.0, 0.0, half.z)),
  }
}

pub fn Region.extent(self) -> Extent {
  Extent { low: vec3(@x.low(), @y.low(), @z.low()), high: vec3(@x.high(), @y.high(), @z.high()) }
}

pub fn Region.placed(self, placement: Placement) -> Region {
  match placement {
    :move(offset) => Region { x: @x.plus(offset.x), y: @y.plus(offset.y), z: @z.plus(offset.z) }
    :stretch(factor) => Region {
      x: @x.times(factor.x),
      y: @y.times(factor.y),
      z: @z.times(factor.z),
    }
    :turn(Turn { axis, cosine, sine }) => match axis {
      0 => Region { ..self, y: mix(@y, cosine, @z, -sine), z: mix(@y, sine, @z, cosine) }
      1 => Region { ..self, z: mix(@z, cosine, @x, -sine), x: mix(@z, sine, @x, cosine) }
      else => Region { ..self, x: mix(@x, cosine, @y, -sine), y: mix(@x, sine, @y, cosine) }
    }
  }
}

pub fn Placement.inverse(self) -> Placement {
  match self {
    :move(offset) => :move(-offset)
    :stretch(factor) => :stretch(vec3(1.0, 1.0, 1.0) / factor)
    :turn(turn) => :turn(Turn { ..turn, sine: -turn.sine })
  }
}

// Returns the most that it multiplies any distance by.
pub fn Placement.most_stretch(self) -> F64 {
  if self is :stretch(by) { max(by.x, max(by.y, by.z)) } else { 1.0 }
}
