// A true value is from `low` to `high`, including both.
pub data Bounds { low: Int, high: Int } where low <= high

pub fn Bounds.is_within(self, wider: Bounds) -> Bool { wider.low <= @low and @high <= wider.high }
