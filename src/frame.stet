// Where a part is, and how it's stretched and turned, when its motions' arguments range.

import vectors { Axis, vec3 }
import ./amount { Amount, fixed }
import ./linear { Triple }

pub data Vector { x: Amount, y: Amount, z: Amount }

pub fn Vector.of(point: Triple) -> Vector {
  Vector { x: fixed(point.x), y: fixed(point.y), z: fixed(point.z) }
}

pub fn Vector.map(self, f: fn(Amount) -> F64) -> Triple { vec3(f(@x), f(@y), f(@z)) }

// Returns just its part along one axis.
pub fn Vector.along(self, axis: Axis) -> Vector {
  zero = Vector.of(Triple.zero())
  match axis {
    0 => Vector { ..zero, x: @x }
    1 => Vector { ..zero, y: @y }
    else => Vector { ..zero, z: @z }
  }
}

pub fn Vector.plus(self, other: Vector) -> Vector {
  Vector { x: @x.plus(other.x), y: @y.plus(other.y), z: @z.plus(other.z) }
}

pub fn Vector.times(self, factor: Amount) -> Vector {
  Vector { x: @x.times(factor), y: @y.times(factor), z: @z.times(factor) }
}

pub fn Vector.dot(self, other: Vector) -> Amount {
  @x.times(other.x).plus(@y.times(other.y)).plus(@z.times(other.z))
}

// A placement whose arguments range. A turn is in degrees.
pub type Step = move(Vector) | stretch(Vector) | turn(Axis, Amount)

// A vector for each of a part's own axes.
data Basis { x: Vector, y: Vector, z: Vector }

fn Basis.scaled(self, by: Vector) -> Basis {
  Basis { x: @x.times(by.x), y: @y.times(by.y), z: @z.times(by.z) }
}

fn Basis.turned(self, axis: Axis, degrees: Amount) -> Basis {
  (cosine, sine) = degrees.cosine_and_sine()
  back = sine.negated()
  match axis {
    0 => Basis { ..self, y: mix(@y, cosine, @z, sine), z: mix(@y, back, @z, cosine) }
    1 => Basis { ..self, z: mix(@z, cosine, @x, sine), x: mix(@z, back, @x, cosine) }
    else => Basis { ..self, x: mix(@x, cosine, @y, sine), y: mix(@x, back, @y, cosine) }
  }
}

fn mix(a: Vector, a_weight: Amount, b: Vector, b_weight: Amount) -> Vector {
  a.times(a_weight).plus(b.times(b_weight))
}

// A point's own coordinates are the weights of the axes that lead to it from the origin. Each is
// also the product of that way with a normal.
pub type Frame {
  origin: Vector,
  axes: Basis,
  normals: Basis,

  // The most that it multiplies any distance by.
  pub readonly most_stretch: F64 = 1.0,
}

pub fn Frame.new() -> Frame {
  axes = Basis {
    x: Vector.of(vec3(1.0, 0.0, 0.0)),
    y: Vector.of(vec3(0.0, 1.0, 0.0)),
    z: Vector.of(vec3(0.0, 0.0, 1.0)),
  }

  Frame { origin: Vector.of(Triple.zero()), normals: axes, axes }
}

// Returns the frame of a part that's placed by the step, within this one.
pub fn Frame.inside(self, step: Step) -> Frame {
  match step {
    :move(offset) => Frame { ..self, origin: @point(offset) }
    :stretch(by) => {
      one = fixed(1.0)
      inverse = Vector { x: one.over(by.x), y: one.over(by.y), z: one.over(by.z) }
      most_stretch = @most_stretch * by.map(factor => factor.values.high).max_abs_component()
      Frame { ..self, axes: @axes.scaled(by), normals: @normals.scaled(inverse), most_stretch }
    }
    :turn(axis, degrees) => Frame {
      ..self,
      axes: @axes.turned(axis, degrees),
      normals: @normals.turned(axis, degrees),
    }
  }
}

// Returns where a point is, given the part's own coordinates for it.
pub fn Frame.point(self, own: Vector) -> Vector {
  Basis { x, y, z } = @axes.scaled(own)
  @origin.plus(x).plus(y).plus(z)
}

pub fn Frame.normal(self, axis: Axis) -> read Vector {
  if axis == 0 { @normals.x } else if axis == 1 { @normals.y } else { @normals.z }
}
