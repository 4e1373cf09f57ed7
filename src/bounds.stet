// Whole numbers that enclose a measure.

// The true value is from `low` to `high`, including both.
pub data Bounds { low: Int, high: Int } where low <= high

pub spec fn Bounds.is_within(self, wider: Bounds) -> Bool {
  wider.low <= @low and @high <= wider.high
}

// Combines two bounds on one value. If they have nothing in common, one is wrong, and this panics.
pub fn Bounds.narrowed(self, other: Bounds) -> Bounds {
  Bounds { low: max(@low, other.low), high: min(@high, other.high) }
}
