// A simple solid whose sizes or motions range. Its surface is always between those of an inner and
// an outer version, so one field can hold for every value of the ranges.

import vectors { Axis }
import ./amount { Amount, fixed }
import ./frame { Frame, Vector }
import ./interval { Side }
import ./linear { Linear, larger, mix, past_corner }
import ./region { Extent, Region }
import ./ruler { Plane, Ruler }

// These are the solids of primitive.stet, with sizes that range.
pub type Profile = sphere(Amount) | box(Cuboid) | cylinder(Cylinder) | cone(Cone) | torus(Torus)

pub data Cuboid { size: Vector, rounding: Amount }
pub data Cylinder { radius: Amount, height: Amount, rounding: Amount }
pub data Cone { bottom_radius: Amount, top_radius: Amount, height: Amount }
pub data Torus { ring_radius: Amount, tube_radius: Amount }

// Returns half of each side of the box that it stands in.
fn Profile.half_size(self) -> Vector {
  match self {
    :sphere(radius) => round(radius, radius)
    :box(Cuboid { size, .. }) => size.times(fixed(0.5))
    :cylinder(Cylinder { radius, height, .. }) => round(radius, height.half())
    :cone(Cone { bottom_radius, top_radius, height }) =>
      round(amount.larger(bottom_radius, top_radius), height.half())
    :torus(Torus { ring_radius, tube_radius }) => round(ring_radius.plus(tube_radius), tube_radius)
  }
}

fn round(radius: Amount, half_height: Amount) -> Vector {
  Vector { x: radius, y: radius, z: half_height }
}

pub fn Profile.extent(self, frame: Frame, side: Side) -> Extent {
  half = @half_size()
  frame.extent(half.along(2), half, side)
}

// Returns some lengths that vary about as much as its surface moves.
pub fn Profile.landmarks(self, frame: Frame) -> List<Amount> {
  radii: List<Amount> = match self {
    :box(Cuboid { rounding, .. }) | :cylinder(Cylinder { rounding, .. }) => [rounding]
    :cone(Cone { bottom_radius, top_radius, .. }) => [bottom_radius, top_radius]
    :sphere(_) | :torus(_) => []
  }

  radii.map(radius => radius.times(fixed(frame.most_stretch)))
    + @corners(frame).flat_map(corner => [corner.x, corner.y, corner.z])
}

// Returns the corners of the box that it stands in.
pub fn Profile.corners(self, frame: Frame) -> List<Vector> {
  half = @half_size()
  List.filled_by(8, at => frame.point(Vector {
    x: half.x.times(fixed(F64(at % 2 * 2 - 1))),
    y: half.y.times(fixed(F64(at / 2 % 2 * 2 - 1))),
    z: half.z.times(fixed(F64(at / 4 * 2))),
  }))
}

// Returns the point that's a share of the way up its axis.
pub fn Profile.on_axis(self, frame: Frame, share: F64) -> Vector {
  frame.point(@half_size().along(2).times(fixed(2.0 * share)))
}

// The planes across one of a solid's own axes: its box's two faces, and the one between them.
data Planes { first: Ruler, middle: Ruler, last: Ruler }

fn Planes.new(frame: Frame, axis: Axis, half: Vector) -> Planes {
  (middle, reach) = (half.along(2), half.along(axis))
  Planes {
    first: Ruler(frame, axis, middle.plus(reach.times(fixed(-1.0)))).reversed(),
    middle: Ruler(frame, axis, middle),
    last: Ruler(frame, axis, middle.plus(reach)),
  }
}

fn Planes.is_tame(self) -> Bool { @first.is_tame() and @middle.is_tame() and @last.is_tame() }

fn Planes.past_ends(self, at: Region, side: Side) -> Linear {
  larger(@first.past(at, side), @last.past(at, side))
}

pub type Envelope {
  profile: Profile,
  x: Planes,
  y: Planes,
  z: Planes,
  pub readonly extent: Extent,

  // These are its frame's.
  most_stretch: F64,
  pub readonly distortion: F64,

  // If this is set, it stands for just that version.
  only: Side? = none,
}

// Returns none if the frame's bounds are too loose to work with.
pub fn Envelope.of(take profile: Profile, frame: Frame) -> Envelope? {
  half = profile.half_size()
  (x, y, z) = (Planes(frame, 0, half), Planes(frame, 1, half), Planes(frame, 2, half))
  if not (x.is_tame() and y.is_tame() and z.is_tame()) { return none }
  extent = profile.extent(frame, :outer)
  Envelope {
    profile,
    x,
    y,
    z,
    extent,
    most_stretch: frame.most_stretch,
    distortion: frame.distortion,
  }
}

pub fn Envelope.keep_version(edit self, side: Side) { @only = side }

// For every value of the ranges, bounds a function that's negative inside the solid and positive
// outside it.
pub fn Envelope.field(self, at: Region) -> Linear { @blended(side => @field_of(at, side)) }

// Returns one version's field. A point is the further out the larger each reading and the rounding
// are, and the smaller each radius is, so a version takes one end of each.
fn Envelope.field_of(self, at: Region, side: Side) -> Linear {
  match @profile {
    :sphere(radius) => {
      past_corner(@from_axis(at, side), @z.middle.distance(at, side))
        .plus(-side.pick(radius.values))
    }
    :box(Cuboid { rounding, .. }) => {
      edge = side.opposite().pick(rounding.values)
      upright = past_corner(@x.past_ends(at, side).plus(edge), @y.past_ends(at, side).plus(edge))
      past_corner(upright, @z.past_ends(at, side).plus(edge)).plus(-edge)
    }
    :cylinder(Cylinder { radius, rounding, .. }) => {
      edge = side.opposite().pick(rounding.values)
      past_corner(@past_wall(at, side, radius).plus(edge), @z.past_ends(at, side).plus(edge))
        .plus(-edge)
    }
    :cone(cone) => larger(@past_slope(at, side, cone), @z.past_ends(at, side))
    :torus(Torus { ring_radius, tube_radius }) => {
      within = @past_wall(at, side.opposite(), ring_radius).negated()
      from_ring = larger(@past_wall(at, side, ring_radius), within)
      past_corner(from_ring, @z.middle.distance(at, side)).plus(-side.pick(tube_radius.values))
    }
  }
}

fn Envelope.from_axis(self, at: Region, side: Side) -> Linear {
  past_corner(@x.middle.distance(at, side), @y.middle.distance(at, side))
}

fn Envelope.past_wall(self, at: Region, side: Side, radius: Amount) -> Linear {
  @from_axis(at, side).plus(-side.pick(radius.values))
}

fn Envelope.past_slope(self, at: Region, side: Side, cone: Cone) -> Linear {
  flare = side.pick(cone.top_radius.values) - side.pick(cone.bottom_radius.values)

  // If it widens upward, it's narrowest at a point when it's tall and its foot is near.
  foot = if flare > 0.0 { side } else { side.opposite() }
  height = foot.opposite().pick(cone.height.values)
  slant = (flare * flare + height * height).sqrt()
  wall = @past_wall(at, side, cone.bottom_radius)
  mix(wall, height / slant, @z.first.past(at, foot), flare / slant)
}

// A smooth part of a surface. A flat one that may cross the region also has its plane, since its
// field only says where it may be, and not which other faces move with it.
pub data Face { field: Linear, plane: Plane? = none }

pub fn Face.times(self, factor: F64) -> Face {
  Face { field: @field.times(factor), plane: @plane?.times(factor) }
}

pub fn Face.negated(self) -> Face { Face { field: @field.negated(), plane: @plane?.times(-1.0) } }

// Returns each smooth part of the surface, as `Primitive.faces` does.
pub fn Envelope.faces(self, at: Region) -> List<Face> {
  match @profile {
    :box(Cuboid { rounding, .. }) if @is_sharp_box(at, rounding) =>
      @ends(@x, at) + @ends(@y, at) + @ends(@z, at)
    :cylinder(Cylinder { radius, rounding, .. }) if @is_sharp_drum(at, radius, rounding) =>
      @ends(@z, at) + [Face { field: @blended(side => @past_wall(at, side, radius)) }]
    :cone(cone) => @ends(@z, at) + [Face { field: @blended(side => @past_slope(at, side, cone)) }]
    else => [Face { field: @field(at) }]
  }
}

// True if no rounded edge is in the region, so that the faces there are those of a sharp solid.
fn Envelope.is_sharp_box(self, at: Region, rounding: Amount) -> Bool {
  edge = rounding.values.high
  if edge <= 0.0 { return true }
  depths = [@x.past_ends(at, :inner), @y.past_ends(at, :inner), @z.past_ends(at, :inner)]
  depths.count(past => past.high() < -edge) >= 2
}

fn Envelope.is_sharp_drum(self, at: Region, radius: Amount, rounding: Amount) -> Bool {
  edge = rounding.values.high
  edge <= 0.0 or @past_wall(at, :inner, radius).high() < -edge
}

fn Envelope.ends(self, planes: Planes, at: Region) -> List<Face> {
  [@flat_face(planes.first, at), @flat_face(planes.last, at)]
}

// One version's faces don't move.
fn Envelope.flat_face(self, ruler: Ruler, at: Region) -> Face {
  field = @blended(side => ruler.past(at, side))
  if @only is not none or not field.may_be_zero() { return Face { field } }
  Face { field, plane: ruler.plane(at).times(@most_stretch) }
}

fn Envelope.blended(self, of_side: fn(Side) -> Linear) -> Linear {
  own = if @only is some(side) { of_side(side) } else { between(of_side(:inner), of_side(:outer)) }
  own.times(@most_stretch)
}

// Returns a field that's only sure to be negative where the inner one is, and only sure to be
// positive where the outer one is. It slopes like whichever of their surfaces cross the region.
fn between(inner: Linear, outer: Linear) -> Linear {
  match (inner.may_be_zero(), outer.may_be_zero()) {
    (false, false) => linear.spanning(outer, inner, linear.constant(0.0))
    (true, false) => linear.spanning(outer, inner, inner)
    (false, true) => linear.spanning(outer, inner, outer)
    (true, true) => {
      // Two fields for one plane have to be as steep as each other, or their slack would hide it.
      most = max(inner.reach(), outer.reach())
      (low, high) = (outer.times(most / outer.reach()), inner.times(most / inner.reach()))
      linear.spanning(low, high, mix(low, 0.5, high, 0.5))
    }
  }
}
