// Bounds a shape's brim. A family's bottles each have their own, and one search never gets past the
// lowest of those, so a second looks for the highest.

import ./bounds { Bounds }
import ./brim { BrimSearch }
import ./shape { Shape }

pub data Brims { lowest: BrimSearch, highest: BrimSearch? }

pub spec fn Brims.are_of(self, shape: Shape) -> Bool {
  identical(@lowest.body, shape.body)
    and identical(@lowest.cavity, shape.cavity)
    and @lowest.grid == shape.cavity_grid
    and if @highest is some(search) {
      shape.family is some(common)
        and identical(search.body, common.outer_body)
        and identical(search.cavity, common.inner_cavity)
        and search.grid.z.high == shape.cavity_grid.z.high
    }
}

pub fn Brims.new(shape: Shape) -> Brims {
  claim result.are_of(shape) and result.work() == 0

  Brims {
    lowest: BrimSearch(shape.body, shape.cavity, shape.cavity_grid),
    highest: shape.family.map(
      common => BrimSearch(common.outer_body, common.inner_cavity, shape.cavity_grid)
    ),
  }
}

pub fn Brims.work(self) -> Int { @lowest.work + (@highest?.work else 0) }

// Spends its share of the work that's available, or less if it can learn no more.
pub fn Brims.refine(edit self, available: Size) {
  proved require @work() + available <= 1 << 56

  claim @work() <= (old self).work() + available
  claim every shape: Shape {
    if (old self).are_of(shape) { @are_of(shape) }
  }

  max_work = @work() + available

  // The brim, the glass and the cavity start with a third each.
  @lowest.refine(@lowest.work + available / 3)

  // The highest brim only closes upper bounds, on which no approval waits, and its search skips all
  // that's below the lowest. So it gets a small share.
  left = max_work - @work()
  if edit @highest is some(search) {
    search.skip_to(@lowest.height().low)
    search.refine(search.work + left / 8)
  }
}

// In microns.
pub fn Brims.height(self) -> Bounds {
  height = @lowest.height()
  if @highest is some(search) and height.low <= search.height().high < height.high {
    Bounds { ..height, high: search.height().high }
  } else {
    height
  }
}

// No bottle has an opening below this.
pub fn Brims.floor(self) -> Int { @lowest.height().low }
