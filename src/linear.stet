// Affine arithmetic: bounds on a quantity over a whole block of space, as a linear function of the
// position, give or take some slack. Halving a block quarters the slack of a smooth quantity, where
// it would only halve the width of an interval.
//
// Each operation encloses the exact result for all values that its operands enclose. It adds its
// own rounding errors to the slack.

import vectors { Vec3 }

pub type Triple = Vec3<F64>

// At a position t, whose coordinates go from -1 to 1 across the block, the quantity is within
// `slack` of `center + slope.dot(t)`.
// `blame` estimates how much of the slack comes from the block's length along each axis. It
// guides where to split and tells a flat face from a curved one, but no bound here depends on it.
pub data Linear { center: F64, slope: Triple, slack: F64, blame: Triple }

// This is 90 times the relative error of one rounding, and no operation here rounds nearly so
// often.
const relative_error = 1e-14

// This covers underflow, and keeps squares and divisors away from zero.
const absolute_error = 1e-100

pub fn constant(value: F64) -> Linear { sloping(value, Triple.zero()) }

// Returns a linear function whose coefficients may have been rounded.
pub fn sloping(center: F64, slope: Triple) -> Linear {
  exact = Linear { center, slope, slack: 0.0, blame: Triple.zero() }
  exact.with_rounding(exact.magnitude())
}

// Returns how far its slope alone takes the quantity from its center.
pub fn Linear.rise(self) -> F64 { @slope.x.abs() + @slope.y.abs() + @slope.z.abs() }

// Returns how far the quantity may be from its center.
pub fn Linear.reach(self) -> F64 { @rise() + @slack }

// True if its slack only comes from rounding. A curve with a radius of five meters has more blame
// than this, even across a single cell.
pub fn Linear.is_flat(self) -> Bool { @blame.x + @blame.y + @blame.z < 1e-11 }

pub fn Linear.low(self) -> F64 { @center - @reach() }
pub fn Linear.high(self) -> F64 { @center + @reach() }

pub fn Linear.may_be_zero(self) -> Bool { @low() <= 0.0 <= @high() }

fn Linear.magnitude(self) -> F64 { @center.abs() + @reach() }

// Allows for the rounding in a calculation on numbers up to `magnitude`.
fn Linear.with_rounding(self, magnitude: F64) -> Linear {
  Linear { ..self, slack: @slack + (magnitude * relative_error + absolute_error) }
}

// Allows for the quantity to be larger by anything from 0 to `excess`, as `cause` varies.
fn Linear.with_excess(self, excess: F64, cause: Linear) -> Linear {
  half = excess / 2.0
  blame = @blame + (cause.slope.map(rise => rise.abs()) + cause.blame) * (half / cause.reach())
  raised = Linear { ..self, center: @center + half, slack: @slack + half, blame }
  raised.with_rounding(@magnitude() + excess)
}

// Returns the bounds over the middle of the block, which takes up a `share` of each side.
pub fn Linear.over_middle(self, share: Triple) -> Linear {
  Linear { ..self, slope: @slope * share }.with_rounding(@magnitude())
}

pub fn Linear.negated(self) -> Linear { Linear { ..self, center: -@center, slope: -@slope } }

pub fn Linear.plus(self, amount: F64) -> Linear {
  Linear { ..self, center: @center + amount }.with_rounding(@magnitude() + amount.abs())
}

pub fn Linear.times(self, factor: F64) -> Linear {
  product = Linear {
    center: @center * factor,
    slope: @slope * factor,
    slack: @slack * factor.abs(),
    blame: @blame * factor.abs(),
  }

  product.with_rounding(product.magnitude())
}

pub fn Linear.minus(self, other: Linear) -> Linear { mix(self, 1.0, other, -1.0) }

// Returns a weighted sum. The weights are from -1 to 1, and may be off by a few roundings, as a
// computed sine is.
pub fn mix(a: Linear, a_weight: F64, b: Linear, b_weight: F64) -> Linear {
  sum = Linear {
    center: a.center * a_weight + b.center * b_weight,
    slope: a.slope * a_weight + b.slope * b_weight,
    slack: a.slack * a_weight.abs() + b.slack * b_weight.abs(),
    blame: a.blame * a_weight.abs() + b.blame * b_weight.abs(),
  }

  sum.with_rounding(a.magnitude() + b.magnitude())
}

// Returns a sum whose weights may be of any size, and may have been rounded.
pub fn weighted_sum(x: Linear, y: Linear, z: Linear, weights: Triple) -> Linear {
  sizes = weights.abs()
  sum = Linear {
    center: x.center * weights.x + y.center * weights.y + z.center * weights.z,
    slope: x.slope * weights.x + y.slope * weights.y + z.slope * weights.z,
    slack: x.slack * sizes.x + y.slack * sizes.y + z.slack * sizes.z,
    blame: x.blame * sizes.x + y.blame * sizes.y + z.blame * sizes.z,
  }

  sum.with_rounding(x.magnitude() * sizes.x + y.magnitude() * sizes.y + z.magnitude() * sizes.z)
}

// Encloses everything from one quantity's lower bound to another's upper bound, with the slope of
// a third.
pub fn spanning(lower: Linear, upper: Linear, guide: Linear) -> Linear {
  (below, above) = (lower.slope - guide.slope, upper.slope - guide.slope)
  (low, high) = (Linear { ..lower, slope: below }.low(), Linear { ..upper, slope: above }.high())

  // A bound that stays clear of zero says the same however loose it is.
  lower_blame = if lower.may_be_zero() { below.abs() + lower.blame } else { Triple.zero() }
  upper_blame = if upper.may_be_zero() { above.abs() + upper.blame } else { Triple.zero() }
  span = Linear {
    center: (low + high) / 2.0,
    slope: guide.slope,
    slack: (high - low).abs() / 2.0,
    blame: lower_blame + upper_blame,
  }

  span.with_rounding(lower.magnitude() + upper.magnitude() + guide.magnitude())
}

pub fn Linear.abs(self) -> Linear {
  if @low() >= 0.0 { self } else if @high() <= 0.0 { @negated() } else { larger(self, @negated()) }
}

pub fn larger(a: Linear, b: Linear) -> Linear {
  lead = a.minus(b)
  (behind, ahead) = (-lead.low(), lead.high())
  if behind <= 0.0 { return a }
  if ahead <= 0.0 { return b }

  // The larger is never below a weighted mean, and is furthest above it at the ends of the lead.
  weight = ahead / (ahead + behind)
  mix(a, weight, b, 1.0 - weight).with_excess(weight * behind, lead)
}

// Returns the length of the vector (a, b).
pub fn length(a: Linear, b: Linear) -> Linear { length_toward(a, b, a.center, b.center) }

// Returns the distance from (a, b) to the quadrant where both are negative. Inside the quadrant,
// it's the larger of the two.
pub fn past_corner(a: Linear, b: Linear) -> Linear {
  if a.high() <= 0.0 or b.high() <= 0.0 { return larger(a, b) }

  // The distance is at most the vector's length, and at least its component in any direction that
  // has no negative part.
  length_toward(a, b, a.high() + max(a.low(), 0.0), b.high() + max(b.low(), 0.0))
}

// Encloses everything from the component of (a, b) in the direction (x, y) up to its full length.
fn length_toward(a: Linear, b: Linear, x: F64, y: F64) -> Linear {
  norm = (x * x + y * y).sqrt()
  (cosine, sine) = if norm > absolute_error { (x / norm, y / norm) } else { (1.0, 0.0) }
  along = mix(a, cosine, b, sine)
  across = mix(a, -sine, b, cosine)

  // The length exceeds `along` by most where that's least and `across` is largest.
  (least, widest) = (along.low(), across.magnitude())
  along.with_excess((least * least + widest * widest).sqrt() - least, across)
}
