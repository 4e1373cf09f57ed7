// Works out volumes in microliters from tiles, and the level at which they hold the perfume.

import ./bounds { Bounds }
import ./cut
import ./figure { Figure }
import ./grid { Microns, cells_per_microliter, max_microns }
import ./survey { Survey }
import ./tiling { Tiling }

// In microliters.
pub fn volume_of(whole: Survey) -> Bounds {
  claim every figure: Figure {
    if cut.is_figure_of(figure, whole.solid, whole.grid) {
      figure.has_at_least(result.low * 1_000_000_000, max_microns)
        and figure.has_at_most(result.high * 1_000_000_000, max_microns)
    }
  } by {
    survey.tiles_are_true(whole.tiles(), whole.solid, whole.grid, figure)
    tiling.bounds_are_true(
      whole.tiles(),
      figure,
      max_microns,
      result.low * 1_000_000_000,
      result.high * 1_000_000_000,
    )
  }

  in_microliters(Tiling(whole.tiles()).volume_below(max_microns))
}

pub fn volume_up_to(tiled: Tiling, top: Bounds) -> Bounds {
  claim result.low == tiling.least_below(tiled.tiles, top.low)
    and result.high == tiling.most_below(tiled.tiles, top.high)

  proof tiling.sums_are_ordered(tiled.tiles, top.low, top.high)
  Bounds { low: tiled.volume_below(top.low).low, high: tiled.volume_below(top.high).high }
}

// The perfume rises past any height that can't hold it, and not past one that surely does.
pub fn level_within(tiled: Tiling, perfume: Int, known: Bounds) -> Bounds {
  proved require -max_microns <= known.low, known.high <= max_microns

  claim result.is_within(known)
  claim result.low == known.low
    or tiling.most_below(tiled.tiles, result.low) < perfume * 1_000_000_000
  claim result.high == known.high
    or tiling.least_below(tiled.tiles, result.high) >= perfume * 1_000_000_000

  holds =
    first_height(known.low, known.high, height => covers(tiled.volume_below(height).low, perfume))
  may_hold =
    first_height(known.low, holds, height => covers(tiled.volume_below(height).high, perfume))
  Bounds { low: max(may_hold - 1, known.low), high: holds }
}

fn covers(cells: Int, microliters: Int) -> Bool { cells / cells_per_microliter >= microliters }

// Returns the first height from `from` to `to` that's enough, or `to` if none is.
fn first_height(from: Microns, to: Microns, is_enough: fn(Int) -> Bool) -> Microns {
  require from <= to

  claim from <= result <= to
  claim result == to or is_enough(result)
  claim result == from or not is_enough(result - 1)

  var low = from, high = to
  while low < high {
    // Each end was tried as it moved, so the claims don't need `is_enough` to be monotonic.
    invariant high == to or is_enough(high)
    invariant low == from or not is_enough(low - 1)

    middle = low + (high - low) / 2
    if is_enough(middle) { high = middle } else { low = middle + 1 }
  }

  low
}

pub fn in_microliters(cells: Bounds) -> Bounds {
  // Rounding never claims more than was found.
  claim result.low * 1_000_000_000 <= cells.low and cells.high <= result.high * 1_000_000_000

  Bounds {
    low: cells.low.floor_div(cells_per_microliter),
    high: cells.high.ceil_div(cells_per_microliter),
  }
}
