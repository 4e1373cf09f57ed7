// Whole numbers that enclose a measure.

// The true value is from `low` to `high`, including both.
pub data Bounds { low: Int, high: Int } where low <= high

pub spec fn Bounds.is_within(self, wider: Bounds) -> Bool {
  wider.low <= @low and @high <= wider.high
}

pub fn Bounds.width(self) -> i128 { i128(@high) - @low }

pub fn Bounds.overlaps(self, other: Bounds) -> Bool { @low <= other.high and other.low <= @high }

// Combines two bounds on one value.
pub fn Bounds.narrowed(self, other: Bounds) -> Bounds {
  require @overlaps(other)

  Bounds { low: max(@low, other.low), high: min(@high, other.high) }
}

// Returns bounds that hold for either value.
pub fn Bounds.widened(self, other: Bounds) -> Bounds {
  Bounds { low: min(@low, other.low), high: max(@high, other.high) }
}

// Returns bounds on the lesser of the two values.
pub fn Bounds.lesser(self, other: Bounds) -> Bounds {
  Bounds { low: min(@low, other.low), high: min(@high, other.high) }
}

pub fn Bounds.reaches_an_end_of(self, other: Bounds) -> Bool {
  @low <= other.low or other.high <= @high
}
