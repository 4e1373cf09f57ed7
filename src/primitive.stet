// The simple solids. Each stands on the plane z = 0, centered on the z axis. Sizes are in
// millimeters.

import vectors { vec3 }
import ./linear { Linear, Triple, larger, length, mix, past_corner }
import ./region { Extent, Region }

pub type Primitive = sphere(Sphere) | box(Cuboid) | cylinder(Cylinder) | cone(Cone) | torus(Torus)

pub data Sphere { radius: F64 }

// `rounding` is the radius of the edges.
pub data Cuboid { size: Triple, rounding: F64 }
pub data Cylinder { radius: F64, height: F64, rounding: F64 }

pub data Cone { bottom_radius: F64, top_radius: F64, height: F64 }
pub data Torus { ring_radius: F64, tube_radius: F64 }

// Bounds a function that's negative inside the solid and positive outside it. Apart from beyond a
// cone's edges, it's the distance to the surface.
pub fn Primitive.field(self, at: Region) -> Linear {
  match self {
    :sphere(Sphere { radius }) => length(length(at.x, at.y), at.z.plus(-radius)).plus(-radius)
    :box(Cuboid { size, rounding }) => {
      x = at.x.abs().plus(-size.x / 2.0).plus(rounding)
      y = at.y.abs().plus(-size.y / 2.0).plus(rounding)
      past_corner(past_corner(x, y), past_ends(at, size.z).plus(rounding)).plus(-rounding)
    }
    :cylinder(Cylinder { radius, height, rounding }) => {
      side = length(at.x, at.y).plus(rounding - radius)
      past_corner(side, past_ends(at, height).plus(rounding)).plus(-rounding)
    }
    :cone(cone) => larger(past_slope(at, cone), past_ends(at, cone.height))
    :torus(Torus { ring_radius, tube_radius }) => {
      length(length(at.x, at.y).plus(-ring_radius), at.z.plus(-tube_radius)).plus(-tube_radius)
    }
  }
}

// Returns the distance below 0 or above `height`, which is negative between them.
fn past_ends(at: Region, height: F64) -> Linear {
  at.z.plus(-height / 2.0).abs().plus(-height / 2.0)
}

fn past_slope(at: Region, cone: Cone) -> Linear {
  Cone { bottom_radius, top_radius, height } = cone
  taper = bottom_radius - top_radius
  slant = (taper * taper + height * height).sqrt()
  mix(length(at.x, at.y).plus(-bottom_radius), height / slant, at.z, taper / slant)
}

// Returns a field for each smooth part of the surface. The solid is where all of them are negative.
pub fn Primitive.faces(self, at: Region) -> List<Linear> {
  match self {
    :box(Cuboid { size, rounding }) if rounding <= 0.0 => {
      (x, y) = (at.x.plus(size.x / 2.0), at.y.plus(size.y / 2.0))
      ends(x, size.x) + ends(y, size.y) + ends(at.z, size.z)
    }
    :cylinder(Cylinder { radius, height, rounding }) if rounding <= 0.0 => {
      ends(at.z, height) + [length(at.x, at.y).plus(-radius)]
    }
    :cone(cone) => ends(at.z, cone.height) + [past_slope(at, cone)]
    else => [@field(at)]
  }
}

// Returns the two planes where a coordinate is 0 and `size`.
fn ends(coordinate: Linear, size: F64) -> List<Linear> {
  [coordinate.negated(), coordinate.plus(-size)]
}

pub fn Primitive.extent(self) -> Extent {
  match self {
    :sphere(Sphere { radius }) => standing(radius, radius, 2.0 * radius)
    :box(Cuboid { size, .. }) => standing(size.x / 2.0, size.y / 2.0, size.z)
    :cylinder(Cylinder { radius, height, .. }) => standing(radius, radius, height)
    :cone(Cone { bottom_radius, top_radius, height }) => {
      radius = max(bottom_radius, top_radius)
      standing(radius, radius, height)
    }
    :torus(Torus { ring_radius, tube_radius }) => {
      radius = linear.constant(ring_radius + tube_radius).high()
      standing(radius, radius, 2.0 * tube_radius)
    }
  }
}

fn standing(half_width: F64, half_depth: F64, height: F64) -> Extent {
  Extent { low: vec3(-half_width, -half_depth, 0.0), high: vec3(half_width, half_depth, height) }
}
