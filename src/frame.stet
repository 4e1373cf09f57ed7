// Where a part is, and how it's stretched and turned, when its motions' arguments range.

import vectors { Axis, vec3 }
import ./amount { Amount, fixed }
import ./interval { Side }
import ./linear { Triple }
import ./region { Extent }

pub data Vector { x: Amount, y: Amount, z: Amount }

pub fn Vector.of(point: Triple) -> Vector {
  Vector { x: fixed(point.x), y: fixed(point.y), z: fixed(point.z) }
}

pub fn Vector.map(self, f: fn(Amount) -> F64) -> Triple { vec3(f(@x), f(@y), f(@z)) }

fn Vector.largest(self) -> F64 { max(@x.values.high, max(@y.values.high, @z.values.high)) }

// Returns just its part along one axis.
pub fn Vector.along(self, axis: Axis) -> Vector {
  zero = Vector.of(Triple.zero())
  match axis {
    0 => Vector { ..zero, x: @x }
    1 => Vector { ..zero, y: @y }
    else => Vector { ..zero, z: @z }
  }
}

pub fn Vector.plus(self, other: Vector) -> Vector {
  Vector { x: @x.plus(other.x), y: @y.plus(other.y), z: @z.plus(other.z) }
}

pub fn Vector.times(self, factor: Amount) -> Vector {
  Vector { x: @x.times(factor), y: @y.times(factor), z: @z.times(factor) }
}

pub fn Vector.dot(self, other: Vector) -> Amount {
  @x.times(other.x).plus(@y.times(other.y)).plus(@z.times(other.z))
}

// A placement whose arguments range. A turn is in degrees.
pub type Step = move(Vector) | stretch(Vector) | turn(Axis, Amount)

// A vector for each of a part's own axes.
data Basis { x: Vector, y: Vector, z: Vector }

fn Basis.scaled(self, by: Vector) -> Basis {
  Basis { x: @x.times(by.x), y: @y.times(by.y), z: @z.times(by.z) }
}

fn Basis.turn(edit self, axis: Axis, degrees: Amount) {
  match axis {
    0 => (@y, @z) = turned(@y, @z, degrees)
    1 => (@z, @x) = turned(@z, @x, degrees)
    else => (@x, @y) = turned(@x, @y, degrees)
  }
}

fn turned(a: Vector, b: Vector, degrees: Amount) -> (Vector, Vector) {
  (cosine, sine) = degrees.cosine_and_sine()
  (a.times(cosine).plus(b.times(sine)), a.times(sine.negated()).plus(b.times(cosine)))
}

// A point's own coordinates are the weights of the axes that lead to it from the origin. Each is
// also the product of that way with a normal.
pub type Frame {
  origin: Vector,
  axes: Basis,
  normals: Basis,

  // The most that it multiplies any distance by.
  pub readonly most_stretch: F64 = 1.0,

  // At least what `Solid.distortion` gives, though that multiplies in the other order.
  pub readonly distortion: F64 = 1.0 + 1e-12,
}

pub fn Frame.new() -> Frame {
  axes = Basis {
    x: Vector.of(vec3(1.0, 0.0, 0.0)),
    y: Vector.of(vec3(0.0, 1.0, 0.0)),
    z: Vector.of(vec3(0.0, 0.0, 1.0)),
  }

  Frame { origin: Vector.of(Triple.zero()), normals: axes, axes }
}

// Becomes the frame of a part that's placed by the step. So the outermost step is entered first.
pub fn Frame.enter(edit self, step: Step) {
  match step {
    :move(offset) => @origin = @point(offset)
    :stretch(by) => {
      one = fixed(1.0)
      inverse = Vector { x: one.over(by.x), y: one.over(by.y), z: one.over(by.z) }
      (@axes, @normals) = (@axes.scaled(by), @normals.scaled(inverse))
      @most_stretch *= by.largest()
      @distortion *= max(by.largest(), inverse.largest())
    }
    :turn(axis, degrees) => {
      @axes.turn(axis, degrees)
      @normals.turn(axis, degrees)
    }
  }
}

// Returns where a point is, given the part's own coordinates for it.
pub fn Frame.point(self, own: Vector) -> Vector {
  Basis { x, y, z } = @axes.scaled(own)
  @origin.plus(x).plus(y).plus(z)
}

pub fn Frame.normal(self, axis: Axis) -> read Vector {
  if axis == 0 { @normals.x } else if axis == 1 { @normals.y } else { @normals.z }
}

// Returns an extent that's within a box's own wherever it's placed, or one that's around it. The
// inner one's ends cross if the box moves by more than its size.
pub fn Frame.extent(self, middle: Vector, half: Vector, side: Side) -> Extent {
  (center, edges) = (@point(middle), @axes.scaled(half))
  reach = edges.x.lengths(side) + edges.y.lengths(side) + edges.z.lengths(side)
  Extent {
    low: center.map(each => side.opposite().pick(each.values)) - reach,
    high: center.map(each => side.pick(each.values)) + reach,
  }
}

fn Vector.lengths(self, side: Side) -> Triple { @map(each => side.pick(each.values.abs())) }
