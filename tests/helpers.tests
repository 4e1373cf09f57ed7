// Measures descriptions through the library's interface, for the tests of whole reports.

import ../bottle { Contents, Design, RangeReport, Report }
import ../src/numbers { Range, Setting }

pub const fifty_ml = Contents { perfume_ul: 50_000, air_ul: 3000 }

const flacon_file: [u8] = embed "../examples/flacon.bottle"
pub const flacon = flacon_file.utf8_lossy()

pub fn measure_one(
  description: Str,
  perfume_ul: Int = fifty_ml.perfume_ul,
  air_ul: Int = fifty_ml.air_ul,
  budget: Int = 262_144,
  settings: [Setting] = [],
) -> Report {
  Design.compile(description).measure(settings, Contents { perfume_ul, air_ul }, budget)
}

// It also expects the capacity's bounds to be within 30 microliters of each other.
pub fn measure_closely(description: Str, settings: [Setting] = []) -> Report {
  report = measure_one(description, settings: settings)
  expect report.capacity_ul.width() <= 30
  report
}

// Whenever a bottle is named, it's expected to be within the ranges, and too small by itself.
pub fn measure_ranges(
  description: Str,
  ends: [(Str, F64, F64)],
  budget: Int = 65_536,
) -> RangeReport {
  design = Design.compile(description)
  ranges = ends.map(((name, low, high)) => Range { name, low, high })
  report = design.measure_ranges([], ranges, fifty_ml, budget)
  if report.verdict is :too_small {
    expect design.measure(report.small_bottle, fifty_ml, budget).verdict == :too_small
    expect ranges.all(range => range.low <= named(report, range.name) <= range.high)
  }

  report
}

pub fn named(report: RangeReport, name: Str) -> F64 {
  report.small_bottle.first_where(setting => setting.name == name)?.value else F64.nan()
}
