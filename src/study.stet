// Measures a bottle in rounds, each of which doubles the work. A round never depends on how many
// will follow, and keeps the best bounds so far, so more rounds can only narrow them.

part proofs/study

import ./bounds { Bounds }
import ./brim { BrimSearch }
import ./cut
import ./figure { Figure }
import ./grid { Block, Cube, Microns, Span, cells_per_microliter, max_microns }
import ./openings { OpeningSearch }
import ./room { Found, Room }
import ./solid { Solid }
import ./survey { Survey }
import ./tiling { Tiling }
import ./vents { VentSearch }

// The glass is the body without the cavity. Each grid covers its solid.
pub data Shape {
  body: Solid,
  body_grid: Block,
  cavity: Solid,
  cavity_grid: Block,

  // The height of the stopper's underside, in microns. Room above it isn't capacity.
  fill_limit: Bounds? = none,

  // Only a family has these. Its mouths are those that are known without a search.
  thickest: Walls? = none,
  mouths: List<Block> = [],
}

// A body that's around each of a family's, and a cavity that's within each. Wherever these are
// open, every one of its bottles is.
pub data Walls { body: Solid, cavity: Solid }

fn Shape.glass(self) -> Solid { :combined(:difference, @body, @cavity) }

// A bottle as it really is. Its brim is in the cell `opening`, or else at the top of the cavity's
// grid, so `opening.z` is the brim's height rounded down. `brim_ceiling` is that height rounded up.
// `fill_limit` is its own, if it has one, rounded down and up in the same way.
pub spec data Truth {
  cavity: Figure,
  room: Room,
  glass: Figure,
  opening: Cube,
  brim_ceiling: Microns,
  fill_limit: Bounds?,
}

// The capacity ends at the brim or the fill limit, whichever is lower. This is rounded down.
pub spec fn Truth.top_floor(self) -> Int {
  if @fill_limit is some(limit) { min(@opening.z, limit.low) } else { @opening.z }
}

// The same height, rounded up.
pub spec fn Truth.top_ceiling(self) -> Int {
  if @fill_limit is some(limit) { min(@brim_ceiling, limit.high) } else { @brim_ceiling }
}

// True if the floating-point geometry is right about this bottle in each single block, and
// about which neighbors are joined. It's tested that it is, and all that's proved about true values
// starts from here.
pub spec fn Truth.is_of(self, shape: Shape) -> Bool {
  around = shape.cavity_grid
  is_open = around.has(@opening) and brim.is_never_sealed(@opening, shape.body, shape.cavity)
  cut.is_figure_of(@cavity, shape.cavity, around)
    and @room.is_of(@cavity, shape.body, shape.cavity, around)
    and @room.is_poured_from_open_doors(shape.body, shape.body_grid, shape.cavity)
    and @room.has_mouths(shape.mouths, shape.cavity)
    and cut.is_figure_of(@glass, :combined(:difference, shape.body, shape.cavity), shape.body_grid)
    and (is_open or @opening.z == around.z.high)
    and @opening.z <= @brim_ceiling <= around.z.high
    and brim.is_never_open_below(@brim_ceiling, shape.body, shape.cavity)
    and @has_fill_limit(shape.fill_limit)
    and if shape.thickest is some(walls) {
      brim.is_never_open_below(@brim_ceiling, walls.body, walls.cavity)
    }
}

spec fn Truth.has_fill_limit(self, microns: Bounds?) -> Bool {
  wide = microns else return @fill_limit is none
  @fill_limit is some(own) and own.is_within(wide)
}

// The capacity is the room's volume below both the brim and the fill limit, so the low end counts
// nothing above the lowest opening or the stopper's underside.
pub spec fn Truth.has_capacity(self, microliters: Bounds) -> Bool {
  @room.figure.has_at_least(microliters.low * 1_000_000_000, @top_floor())
    and @room.figure.has_at_most(microliters.high * 1_000_000_000, @top_ceiling())
}

pub spec fn Truth.has_glass(self, microliters: Bounds) -> Bool {
  @glass.has_at_least(microliters.low * 1_000_000_000, max_microns)
    and @glass.has_at_most(microliters.high * 1_000_000_000, max_microns)
}

pub spec fn Truth.has_brim(self, microns: Bounds) -> Bool {
  microns.low <= @opening.z and @brim_ceiling <= microns.high
}

pub spec fn Truth.holds_below(self, height: Int, microliters: Int) -> Bool {
  @room.figure.has_at_least(microliters * 1_000_000_000, height)
}

pub spec fn Truth.falls_short_below(self, height: Int, microliters: Int) -> Bool {
  @room.figure.has_at_most(microliters * 1_000_000_000 - 1, height)
}

// An end that's still at the end of the grid says nothing.
pub spec fn Truth.has_level(self, level: Bounds, heights: Span, perfume: Int) -> Bool {
  (level.low == heights.low or @falls_short_below(level.low, perfume))
    and (level.high == heights.high or @holds_below(level.high, perfume))
}

// True if the specks are small enough to tell each volume to within a microliter.
spec fn Truth.is_sharp(self) -> Bool {
  @room.figure.touched_below(@top_floor()) - @room.figure.filled_below(@top_ceiling())
      < 1_000_000_000 * @room.figure.specks_per_cell()
    and @glass.touched_below(max_microns) - @glass.filled_below(max_microns)
      < 1_000_000_000 * @glass.specks_per_cell()
}

pub const max_rounds = 24

pub type Rounds = Int where 0 <= it <= max_rounds

pub fn rounds_within(budget: Int) -> Rounds {
  require 1 <= budget <= 1 << max_rounds

  claim 1 << result <= budget < 2 << result

  var rounds = 0
  while 2 << rounds <= budget { rounds += 1 }
  rounds
}

// Volumes are in microliters and heights in microns. `level` is where the perfume would reach if
// nothing spilled, or the top of the cavity's grid if that's lower.
pub data Findings { capacity: Bounds, glass: Bounds, brim: Bounds, level: Bounds }

pub spec fn Findings.is_within(self, wider: Findings) -> Bool {
  @capacity.is_within(wider.capacity)
    and @glass.is_within(wider.glass)
    and @brim.is_within(wider.brim)
    and @level.is_within(wider.level)
}

pub spec fn Findings.enclose(self, truth: Truth, heights: Span, perfume: Int) -> Bool {
  truth.has_capacity(@capacity)
    and truth.has_glass(@glass)
    and truth.has_brim(@brim)
    and truth.has_level(@level, heights, perfume)
}

// The same, for bounds that aren't tied to one grid.
pub spec fn Findings.hold_for(self, truth: Truth, perfume: Int) -> Bool {
  truth.room.figure.fineness >= 1
    and truth.glass.fineness >= 1
    and truth.opening.z <= max_microns
    and truth.has_capacity(@capacity)
    and truth.has_glass(@glass)
    and truth.has_brim(@brim)
    and truth.falls_short_below(@level.low, perfume)
    and (@level.high >= max_microns or truth.holds_below(@level.high, perfume))
}

pub data Searches {
  cavity: Survey,
  glass: Survey,
  brim: BrimSearch,
  openings: OpeningSearch,
  vents: VentSearch,

  // In a family, `brim` never gets past the lowest bottle's brim, so this looks for the highest.
  highest_brim: BrimSearch?,
}

// `bottlenecks` are what the last round left for the next to look into.
pub data Study { searches: Searches, findings: Findings, bottlenecks: Set<Block>? }

spec fn Searches.are_of(self, shape: Shape) -> Bool {
  identical(@cavity.solid, shape.cavity)
    and identical(@glass.solid, shape.glass())
    and identical(@brim.body, shape.body)
    and identical(@brim.cavity, shape.cavity)
    and identical(@openings.body, shape.body)
    and identical(@openings.cavity, shape.cavity)
    and identical(@vents.air.body, shape.body)
    and @cavity.grid == shape.cavity_grid
    and @glass.grid == shape.body_grid
    and @brim.grid == shape.cavity_grid
    and @openings.grid == shape.cavity_grid
    and @vents.air.grid == shape.body_grid
    and if @highest_brim is some(search) {
      shape.thickest is some(walls)
        and identical(search.body, walls.body)
        and identical(search.cavity, walls.cavity)
        and search.grid.z.high == shape.cavity_grid.z.high
    }
}

pub spec fn Study.is_sound(self, shape: Shape, perfume: Int) -> Bool {
  heights = shape.cavity_grid.z
  @searches.are_of(shape)
    and heights.low <= @findings.level.low
    and @findings.level.high <= heights.high
    and every truth: Truth {
      if truth.is_of(shape) { @findings.enclose(truth, heights, perfume) }
    }
}

pub fn Study.after(shape: Shape, perfume: Int, rounds: Rounds) -> Study {
  claim result.searches.work() <= 1 << rounds
  claim result.searches.cavity.grid == shape.cavity_grid
  claim result.searches.glass.grid == shape.body_grid
  claim result.is_sound(shape, perfume)
  claim never panics except [cut.field_is_broken, geometry_contradicts_itself, "deep recursion"]
  claim terminates

  if rounds == 0 { return Study.new(shape, perfume) }
  Study.after(shape, perfume, rounds - 1).refined(shape, perfume, 1 << rounds)
}

pub proof fn more_rounds_only_narrow(shape: Shape, perfume: Int, fewer: Rounds, more: Rounds) {
  require fewer <= more
  decreases more

  claim if Study.after(shape, perfume, fewer) returns rough
      and Study.after(shape, perfume, more) returns fine {
    fine.findings.is_within(rough.findings)
  }

  if fewer < more { more_rounds_only_narrow(shape, perfume, fewer, more - 1) }
}

fn Study.new(shape: Shape, perfume: Int) -> Study {
  claim result.is_sound(shape, perfume) and result.searches.work() == 0

  searches = Searches {
    cavity: Survey(shape.cavity, shape.cavity_grid),
    glass: Survey(shape.glass(), shape.body_grid),
    brim: BrimSearch(shape.body, shape.cavity, shape.cavity_grid),
    openings: OpeningSearch(shape.body, shape.cavity, shape.cavity_grid),
    vents: VentSearch(shape.body, shape.body_grid),
    highest_brim: shape.thickest.map(
      walls => BrimSearch(walls.body, walls.cavity, shape.cavity_grid)
    ),
  }

  any_level = Bounds { low: shape.cavity_grid.z.low, high: shape.cavity_grid.z.high }
  Found { tiling: tiled, bottlenecks } = searches.room(shape)
  Study { findings: searches.findings(shape, tiled, perfume, any_level), searches, bottlenecks }
}

fn Study.refined(take self, shape: Shape, perfume: Int, max_work: Size) -> Study {
  proved require @is_sound(shape, perfume), @searches.work() <= max_work

  claim result.findings.is_within((old self).findings)
  claim result.is_sound(shape, perfume) and result.searches.work() <= max_work

  @searches.refine(shape, @bottlenecks, max_work)
  Found { tiling: tiled, bottlenecks } = @searches.room(shape)
  @bottlenecks = bottlenecks
  latest = @searches.findings(shape, tiled, perfume, @findings.level)
  prove every truth: Truth {
    if truth.is_of(shape) and truth.is_sharp() { @findings.overlap(latest) }
  } by {
    true_findings_overlap(@findings, latest, truth, shape, perfume)
  }

  if not @findings.overlap(latest) { geometry_contradicts_itself(shape) }
  @findings = @findings.narrowed(latest)
  self
}

// Every call checks that its rounds agree.
pub fn geometry_contradicts_itself(_shape: Shape) -> never {
  // They always do, unless the geometry is wrong about some block.
  proved require every truth: Truth { not (truth.is_of(_shape) and truth.is_sharp()) }

  panic("two bounds on one measure have nothing in common")
}

pub fn Findings.overlap(self, other: Findings) -> Bool {
  @capacity.overlaps(other.capacity)
    and @glass.overlaps(other.glass)
    and @brim.overlaps(other.brim)
    and @level.overlaps(other.level)
}

pub fn Findings.narrowed(self, other: Findings) -> Findings {
  proved require @overlap(other)

  Findings {
    capacity: @capacity.narrowed(other.capacity),
    glass: @glass.narrowed(other.glass),
    brim: @brim.narrowed(other.brim),
    level: @level.narrowed(other.level),
  }
}

pub fn Findings.widened(self, other: Findings) -> Findings {
  claim @is_within(result) and other.is_within(result)

  Findings {
    capacity: @capacity.widened(other.capacity),
    glass: @glass.widened(other.glass),
    brim: @brim.widened(other.brim),
    level: @level.widened(other.level),
  }
}

pub fn Searches.work(self) -> Int {
  @cavity.work
    + @glass.work
    + @brim.work
    + @openings.work
    + @vents.work
    + (@highest_brim?.work else 0)
}

// Shares out the work that's left. The brim is often found early, and the others then get its part.
fn Searches.refine(edit self, _shape: Shape, bottlenecks: Set<Block>?, max_work: Size) {
  proved require @are_of(_shape), @work() <= max_work

  claim @are_of(_shape) and @work() <= max_work

  @brim.refine(@brim.work + (max_work - @work()) / 3)
  left = max_work - @work()
  if edit @highest_brim is some(search) {
    search.skip_to(@brim.height().low)
    search.refine(search.work + left / 8)
  }

  // Where a large part of the cavity is unsettled, an opening, a vent or a passage is in doubt. The
  // vents borrow from the glass, on which no verdict waits.
  half = (max_work - @work()) / 2
  outer_work = @glass.work + @vents.work + half
  if bottlenecks is not none {
    @openings.refine(@openings.work + half / 3, @brim.height().low)
    @vents.refine(@openings.doors(), @vents.work + half * 2 / 3)
  }

  @glass.refine(outer_work - @vents.work)
  if bottlenecks is some(wanted) {
    @cavity.refine_where(wanted, @cavity.work + (max_work - @work()) / 2)
  }

  @cavity.refine(@cavity.work + (max_work - @work()))
}

fn Searches.room(self, shape: Shape) -> Found {
  proved require @are_of(shape)

  claim every truth: Truth {
    if truth.is_of(shape) { tiling.are_true_of(result.tiling.tiles, truth.room.figure) }
  }

  room.find(@cavity, @openings, @vents.air, shape.mouths, @brim.height().low)
}

// `tiled` is the room, and `level` is what's already known of the perfume's level.
fn Searches.findings(self, shape: Shape, tiled: Tiling, perfume: Int, level: Bounds) -> Findings {
  spec heights = shape.cavity_grid.z

  proved require @are_of(shape), heights.low <= level.low, level.high <= heights.high
  proved require every truth: Truth {
    if truth.is_of(shape) {
      tiling.are_true_of(tiled.tiles, truth.room.figure)
        and truth.has_level(level, heights, perfume)
    }
  }

  claim result.level.is_within(level)
  claim every truth: Truth {
    if truth.is_of(shape) { result.enclose(truth, heights, perfume) }
  }

  glass = volume_of(@glass)
  brim = @brim_height()

  top = if shape.fill_limit is some(limit) { brim.lesser(limit) } else { brim }
  capacity = in_microliters(volume_up_to(tiled, top))
  prove every truth: Truth {
    if truth.is_of(shape) { truth.has_capacity(capacity) }
  } by {
    capacity_is_true(tiled, truth, top, capacity)
  }

  closer = level_within(tiled, perfume, level)
  prove every truth: Truth {
    if truth.is_of(shape) { truth.has_level(closer, heights, perfume) }
  } by {
    level_is_true(tiled, truth, perfume, closer)
  }

  Findings { capacity, glass, brim, level: closer }
}

fn Searches.brim_height(self) -> Bounds {
  height = @brim.height()
  if @highest_brim is some(search) and height.low <= search.height().high < height.high {
    Bounds { ..height, high: search.height().high }
  } else {
    height
  }
}

// In microliters.
fn volume_of(whole: Survey) -> Bounds {
  claim every figure: Figure {
    if cut.is_figure_of(figure, whole.solid, whole.grid) {
      figure.has_at_least(result.low * 1_000_000_000, max_microns)
        and figure.has_at_most(result.high * 1_000_000_000, max_microns)
    }
  } by {
    survey.tiles_are_true(whole.tiles(), whole.solid, whole.grid, figure)
    tiling.bounds_are_true(
      whole.tiles(),
      figure,
      max_microns,
      result.low * 1_000_000_000,
      result.high * 1_000_000_000,
    )
  }

  in_microliters(Tiling(whole.tiles()).volume_below(max_microns))
}

fn volume_up_to(tiled: Tiling, top: Bounds) -> Bounds {
  claim result.low == tiling.least_below(tiled.tiles, top.low)
    and result.high == tiling.most_below(tiled.tiles, top.high)

  proof tiling.sums_are_ordered(tiled.tiles, top.low, top.high)
  Bounds { low: tiled.volume_below(top.low).low, high: tiled.volume_below(top.high).high }
}

// The perfume rises past any height that can't hold it, and not past one that surely does.
fn level_within(tiled: Tiling, perfume: Int, known: Bounds) -> Bounds {
  proved require -max_microns <= known.low, known.high <= max_microns

  claim result.is_within(known)
  claim result.low == known.low
    or tiling.most_below(tiled.tiles, result.low) < perfume * 1_000_000_000
  claim result.high == known.high
    or tiling.least_below(tiled.tiles, result.high) >= perfume * 1_000_000_000

  holds =
    first_height(known.low, known.high, height => covers(tiled.volume_below(height).low, perfume))
  may_hold =
    first_height(known.low, holds, height => covers(tiled.volume_below(height).high, perfume))
  Bounds { low: max(may_hold - 1, known.low), high: holds }
}

fn covers(cells: Int, microliters: Int) -> Bool { cells / cells_per_microliter >= microliters }

// Returns the first height from `from` to `to` that's enough, or `to` if none is.
fn first_height(from: Microns, to: Microns, is_enough: fn(Int) -> Bool) -> Microns {
  require from <= to

  claim from <= result <= to
  claim result == to or is_enough(result)
  claim result == from or not is_enough(result - 1)

  var low = from, high = to
  while low < high {
    // Each end was tried as it moved, so the claims don't need `is_enough` to be monotonic.
    invariant high == to or is_enough(high)
    invariant low == from or not is_enough(low - 1)

    middle = low + (high - low) / 2
    if is_enough(middle) { high = middle } else { low = middle + 1 }
  }

  low
}

fn in_microliters(cells: Bounds) -> Bounds {
  // Rounding never claims more than was found.
  claim result.low * 1_000_000_000 <= cells.low and cells.high <= result.high * 1_000_000_000

  Bounds {
    low: cells.low.floor_div(cells_per_microliter),
    high: cells.high.ceil_div(cells_per_microliter),
  }
}
