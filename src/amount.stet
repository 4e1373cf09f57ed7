// Bounds on a number whose dimensions range. Where linear.stet follows a quantity across a block,
// this follows one across the ranges, so that `base + (height - base)` doesn't vary with `base`.
//
// Each operation encloses both its exact result and the one that doubles give.

import ./interval { Interval }

// Each cause goes from -1 to 1 across the ranges, and the number is within `slack` of `center` plus
// each term's weight times its cause. It's also within `values`, which is closer for a product.
pub type Amount { pub readonly values: Interval, center: F64, terms: List<Term>, slack: F64 }

// Terms are in the order of their causes. A cause is a dimension, or else the slack of a formula,
// and then `dimension` is one that's to blame for it.
data Term { cause: Int, dimension: Size, weight: F64 }

// Some values within the ranges may give no bottle. A narrower range of `dimension` may settle it.
pub data Doubt { dimension: Size? = none }

// These have the same jobs as in linear.stet.
const relative_error = 1e-14
const absolute_error = 1e-100

pub fn fixed(value: F64) -> Amount {
  Amount { values: interval.only(value), center: value, terms: [], slack: 0.0 }
}

pub fn of_dimension(dimension: Size, values: Interval) -> Amount {
  if values.is_single() { return fixed(values.low) }

  term = Term { cause: dimension, dimension, weight: values.radius() }
  slack = rounding_error(max(values.low.abs(), values.high.abs()))
  Amount { values, center: values.middle(), terms: [term], slack }
}

fn rounding_error(magnitude: F64) -> F64 { magnitude * relative_error + absolute_error }

pub fn Amount.is_fixed(self) -> Bool { @values.is_single() }
pub fn Amount.is_finite(self) -> Bool { @magnitude().is_finite() and @values.radius().is_finite() }

fn Amount.reach(self) -> F64 { @terms.sum(term => term.weight.abs()) + @slack }
fn Amount.magnitude(self) -> F64 { @center.abs() + @reach() }

// Estimates how far one dimension takes it from its center. No bound depends on this.
pub fn Amount.sway(self, dimension: Int) -> F64 {
  @terms.sum(term => if term.dimension == dimension { term.weight.abs() } else { 0.0 })
}

// The part of that which isn't linear, and so may make its bounds wider than its true values.
pub fn Amount.bend(self, dimension: Int) -> F64 {
  @terms
    .filter(term => term.dimension == dimension and term.cause != dimension)
    .sum(term => term.weight.abs())
}

pub fn Amount.main_dimension(self) -> Size? { @terms.max_by(term => term.weight.abs())?.dimension }

// Allows for the rounding in a calculation on numbers up to `magnitude`.
fn Amount.with_rounding(take self, magnitude: F64) -> Amount {
  @slack += rounding_error(magnitude)
  Interval { low, high } = @values
  @values = Interval {
    low: max(low - low.abs() * relative_error, @center - @reach()),
    high: min(high + high.abs() * relative_error, @center + @reach()),
  }

  self
}

// Makes its slack a cause, which can then cancel. That has to come after all of its other causes.
pub fn Amount.with_cause(take self, cause: Int, dimension: Size) -> Amount {
  @terms.push(Term { cause, dimension, weight: @slack })
  @slack = 0.0
  self
}

pub fn Amount.negated(self) -> Amount {
  Amount {
    values: Interval { low: -@values.high, high: -@values.low },
    center: -@center,
    terms: scaled(@terms, -1.0),
    slack: @slack,
  }
}

pub fn Amount.plus(self, other: Amount) -> Amount {
  sum = Amount {
    values: Interval {
      low: @values.low + other.values.low,
      high: @values.high + other.values.high,
    },
    center: @center + other.center,
    terms: collected(@terms + other.terms),
    slack: @slack + other.slack,
  }

  sum.with_rounding(@magnitude() + other.magnitude())
}

pub fn Amount.minus(self, other: Amount) -> Amount { @plus(other.negated()) }

pub fn Amount.times(self, other: Amount) -> Amount {
  (a, b) = (@values.low * other.values.low, @values.low * other.values.high)
  (c, d) = (@values.high * other.values.low, @values.high * other.values.high)
  product = Amount {
    values: Interval { low: min(min(a, b), min(c, d)), high: max(max(a, b), max(c, d)) },
    center: @center * other.center,
    terms: collected(scaled(@terms, other.center) + scaled(other.terms, @center)),
    slack: @slack * other.center.abs() + other.slack * @center.abs() + @reach() * other.reach(),
  }

  product.with_rounding(@magnitude() * other.magnitude())
}

pub fn Amount.half(self) -> Amount { @times(fixed(0.5)) }

pub fn larger(a: Amount, b: Amount) -> Amount {
  values = Interval {
    low: max(a.values.low, b.values.low),
    high: max(a.values.high, b.values.high),
  }

  loose = Amount { values, center: values.middle(), terms: [], slack: values.radius() }
  loose.with_rounding(loose.magnitude())
}

// It isn't finite if the divisor may be zero.
pub fn Amount.over(self, divisor: Amount) -> Amount { @times(divisor.reciprocal()) }

fn Amount.reciprocal(self) -> Amount {
  if @values.has(0.0) { return fixed(F64.nan()) }

  // 1 / x differs from its tangent at c by (x - c)² / (c² x).
  (slope, share) = (-1.0 / @center / @center, @reach() / @center)
  inverse = Amount {
    values: Interval { low: 1.0 / @values.high, high: 1.0 / @values.low },
    center: 1.0 / @center,
    terms: scaled(@terms, slope),
    slack: @slack * slope.abs() + share * share / min(@values.low.abs(), @values.high.abs()),
  }

  inverse.with_rounding(inverse.magnitude())
}

// Returns the cosine and the sine of an angle in degrees.
pub fn Amount.cosine_and_sine(self) -> (Amount, Amount) {
  angle = (@center % 360.0).to_radians()
  (@wave(angle.cos(), -angle.sin()), @wave(angle.sin(), angle.cos()))
}

// A cosine or a sine differs from its tangent by at most half the square of the radians between.
fn Amount.wave(self, center: F64, slope: F64) -> Amount {
  swing = @reach().to_radians()
  tangent = Amount {
    values: Interval { low: -1.0, high: 1.0 },
    center,
    terms: scaled(@terms, slope.to_radians()),
    slack: @slack.to_radians() + swing * swing / 2.0,
  }

  tangent.with_rounding(1.0 + tangent.magnitude())
}

fn scaled(terms: [Term], factor: F64) -> List<Term> {
  terms.map(term => Term { ..term, weight: term.weight * factor })
}

// Adds up the terms that have the same cause.
fn collected(take terms: List<Term>) -> List<Term> {
  terms.sort_by(term => term.cause)
  var sums = List<Term>()
  for term in terms {
    if sums.last()?.cause == term.cause {
      sums[sums.size - 1].weight += term.weight
    } else {
      sums.push(term)
    }
  }

  sums
}
