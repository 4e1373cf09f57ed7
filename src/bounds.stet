// Whole numbers that enclose a measure.

// The true value is from `low` to `high`, including both.
pub data Bounds { low: Int, high: Int } where low <= high

pub spec fn Bounds.is_within(self, wider: Bounds) -> Bool {
  wider.low <= @low and @high <= wider.high
}

pub fn Bounds.width(self) -> i128 { i128(@high) - @low }

pub fn Bounds.overlaps(self, other: Bounds) -> Bool { @low <= other.high and other.low <= @high }

// Combines two bounds on one value.
pub fn Bounds.narrowed(self, other: Bounds) -> Bounds {
  require @overlaps(other)

  Bounds { low: max(@low, other.low), high: min(@high, other.high) }
}
