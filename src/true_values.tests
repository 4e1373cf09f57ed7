// Compares bounds with true values, which tests work out without the library.

import ./bounds { Bounds }

pub fn has(bounds: Bounds?, value: F64) -> Bool { spans(bounds, value, value) }

pub fn spans(bounds: Bounds?, least: F64, most: F64) -> Bool {
  bounds is some(Bounds { low, high }) and F64(low) <= least and most <= F64(high)
}

pub fn spans_closely(bounds: Bounds, least: F64, most: F64) -> Bool {
  spans(bounds, least, most) and 0.97 * least < F64(bounds.low) and F64(bounds.high) < 1.03 * most
}
