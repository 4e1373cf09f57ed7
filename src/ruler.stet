// Measures from a plane that the ranges may move, tilt or stretch.

import vectors { Axis, vec3 }
import ./amount { Amount, fixed }
import ./frame { Frame, Vector }
import ./interval { Interval, Side }
import ./linear { Linear, Triple, mix }
import ./region { Region }

// In the part's own units, a point p is `scale * (normal.dot(p) - offset)` past the plane. The
// bracket is only right to within `tilt.dot((p - pivot).abs())`. Each bottle's own offset is within
// `play` of `travel`.
pub type Ruler {
  normal: Triple,
  offset: Interval,
  scale: Interval,
  tilt: Triple,
  pivot: Triple,
  travel: Amount,
  play: F64,
}

// How far a point is past a plane that moves: `reading` follows the point across a region, and
// `travel`, which is taken from it, follows the ranges.
pub data Plane { reading: Linear, travel: Amount }

pub fn Plane.times(self, factor: F64) -> Plane {
  Plane { reading: @reading.times(factor), travel: @travel.times(fixed(factor)) }
}

// True if the two are sure to be within `gap` of each other and to face the same way, in each
// bottle, however far they move together.
pub fn Plane.moves_with(self, other: Plane, gap: F64) -> Bool {
  factor = @reading.rise() / other.reading.rise()
  lead = @reading.minus(other.reading.times(factor))
  if not lead.reach() < gap { return false }

  lag = @travel.minus(other.travel.times(fixed(factor))).values
  lead.high() - lag.low < gap and lag.high - lead.low() < gap
}

// Measures along one of a part's own axes, from a point in its own coordinates.
pub fn Ruler.new(frame: Frame, axis: Axis, from: Vector) -> Ruler {
  (direction, scale) = factored(frame.normal(axis))
  (normal, pivot) = (direction.map(each => each.values.middle()), frame.point(from))
  tilt = direction.map(each => each.values.radius())
  travel = Vector.of(normal).dot(pivot)
  play = tilt.dot(pivot.map(each => each.values.radius()))
  Ruler {
    normal,
    offset: Interval { low: travel.values.low - play, high: travel.values.high + play },
    scale,
    tilt,
    pivot: pivot.map(each => each.values.middle()),
    travel,
    play,
  }
}

// A stretch changes the length of a level or upright plane's normal, but not its direction. If the
// length were left in, it would count as a tilt, and hide a joint on a face that never moves.
fn factored(normal: Vector) -> (Vector, Interval) {
  middle = normal.map(each => each.values.middle())
  unit = (middle / middle.max_abs_component()).map(share => share.trunc())
  length = normal.dot(Vector.of(unit))
  if not middle.length() < middle.max_abs_component() * (1.0 + 1e-12) or length.values.low <= 0.0 {
    return (normal, interval.only(1.0))
  }

  direction = Vector {
    x: share_of(normal.x, unit.x, length),
    y: share_of(normal.y, unit.y, length),
    z: share_of(normal.z, unit.z, length),
  }

  (direction, length.values)
}

fn share_of(component: Amount, unit: F64, length: Amount) -> Amount {
  if unit == 0.0 { component.over(length) } else { amount.fixed(unit) }
}

// True if its readings are far from overflow. Bounds grow quickly over a chain of turns that range.
pub fn Ruler.is_tame(self) -> Bool {
  sizes = vec3(@offset.low, @offset.high, @scale.high).length()
  sizes + @normal.length() + @tilt.length() + @pivot.length() < 1e20
}

pub fn Ruler.reversed(self) -> Ruler {
  Ruler {
    ..self,
    normal: -@normal,
    offset: Interval { low: -@offset.high, high: -@offset.low },
    travel: @travel.negated(),
  }
}

// Bounds the distance past one version of a face. Behind it, that's the least deep that a point may
// be for the inner version, and the deepest for the outer one.
pub fn Ruler.past(self, at: Region, side: Side) -> Linear {
  @with_tilt(@along(at).plus(-side.pick(@offset)), at, side).times(side.pick(@scale))
}

// Bounds the distance from the plane: the most that it may be for the inner version, and the least
// for the outer one.
pub fn Ruler.distance(self, at: Region, side: Side) -> Linear {
  play = if side is :inner { @offset.radius() } else { -@offset.radius() }
  unscaled = @along(at).plus(-@offset.middle()).abs().plus(play)
  @with_tilt(unscaled, at, side).times(side.opposite().pick(@scale))
}

// Its units are the part's own, or smaller ones.
pub fn Ruler.plane(self, at: Region) -> Plane {
  (along, doubt) = (@along(at), @with_tilt(linear.constant(@play), at, :inner).high())
  Plane { reading: Linear { ..along, slack: along.slack + doubt }, travel: @travel }.times(
    @scale.high
  )
}

fn Ruler.along(self, at: Region) -> Linear { linear.weighted_sum(at.x, at.y, at.z, @normal) }

fn Ruler.with_tilt(self, reading: Linear, at: Region, side: Side) -> Linear {
  if @tilt == Triple.zero() { return reading }

  Region { x, y, z } = at.placed(:move(-@pivot))
  error = linear.weighted_sum(x.abs(), y.abs(), z.abs(), @tilt)
  mix(reading, 1.0, error, if side is :inner { 1.0 } else { -1.0 })
}
