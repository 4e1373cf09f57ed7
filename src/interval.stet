// The values that a dimension, or a number that's worked out from it, may have.

// It includes both ends.
pub data Interval { low: F64, high: F64 }

pub fn only(value: F64) -> Interval { Interval { low: value, high: value } }

pub fn Interval.has(self, value: F64) -> Bool { @low <= value <= @high }
pub fn Interval.is_single(self) -> Bool { @low == @high }

pub spec fn have(ranges: [Interval], values: [F64]) -> Bool {
  ranges.size == values.size and every at, range in ranges { range.has(values[at]) }
}

pub spec fn are_within(ranges: [Interval], wider: [Interval]) -> Bool {
  ranges.size == wider.size
    and every at, range in ranges { wider[at].low <= range.low <= range.high <= wider[at].high }
}

// True if it picks an end of each range, and the low one of a single value.
pub spec fn is_corner(are_high: [Bool], ranges: [Interval]) -> Bool {
  are_high.size == ranges.size
    and every at, range in ranges { not (are_high[at] and range.is_single()) }
}

// Returns the value that's a share of the way from the low end to the high one.
pub fn Interval.at(self, share: F64) -> F64 {
  claim if @low <= @high { @has(result) }

  // Rounding could take it a hair beyond an end.
  value = @low * (1.0 - share) + @high * share
  if @has(value) { value } else if value > @high { @high } else { @low }
}

pub fn Interval.middle(self) -> F64 { @at(0.5) }
pub fn Interval.radius(self) -> F64 { @high / 2.0 - @low / 2.0 }

pub fn Interval.abs(self) -> Interval {
  Interval { low: max(max(@low, -@high), 0.0), high: max(-@low, @high) }
}

pub fn Interval.halves(self) -> (Interval, Interval) {
  middle = @middle()
  (Interval { low: @low, high: middle }, Interval { low: middle, high: @high })
}

// A part's inner version is within the part whatever the values, and its outer one is around it.
pub type Side = inner | outer

pub fn Side.opposite(self) -> Side {
  if self is :inner { :outer } else { :inner }
}

// Returns the value that a size has in this version.
pub fn Side.pick(self, size: Interval) -> F64 {
  if self is :inner { size.low } else { size.high }
}
