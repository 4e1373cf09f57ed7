// All the bottles whose dimensions are within some intervals, as one shape. Each of its fields
// holds for every one of them, so whatever a study finds out about that shape does too.

import ./amount { Amount, Doubt, fixed }
import ./bounds { Bounds }
import ./cut
import ./envelope { Envelope, Profile }
import ./findings { Findings, level_is_true_if_it_fits }
import ./forms { Motion, Ranged }
import ./frame { Frame, Vector }
import ./grid { Block, Cube, Microns, max_microns, microns_per_mm }
import ./interval { Interval, Side }
import ./program { Operand, PartId, Program }
import ./region { Extent }
import ./shape { CommonOpenings, Shape }
import ./solid { Solid }
import ./study { Rounds, Study }
import ./truth { Truth, no_room_has_no_volume }

pub data Family {
  // Its grids cover each bottle's own.
  shape: Shape,

  // No bottle's own grid for its cavity ends below this.
  lowest_top: Microns,

  // The dimension whose range moves some surface, or bends the fill limit, the furthest. This only
  // guides the work.
  main_dimension: Size?,
}

// True if the geometry is right about this bottle in each of the family's blocks. If its cavity has
// no opening, a study of the family takes its brim to be at the top of the family's grid.
pub spec fn Family.stands_for(self, truth: Truth) -> Bool {
  truth.is_of(@shape)
    or (truth.room.cells.size == 0
      and @lowest_top <= truth.opening.z <= truth.brim_ceiling <= @shape.cavity_grid.z.high
      and @with_its_top(truth).is_of(@shape))
}

spec fn Family.with_its_top(self, truth: Truth) -> Truth {
  top = @shape.cavity_grid.z.high
  Truth { ..truth, opening: Cube { x: 0, y: 0, z: top }, brim_ceiling: top }
}

// Fails unless it's sure that `Program.shape` accepts all of the values.
pub fn Family.of(source: Program, ranges: [Interval]) -> Family fails Doubt {
  proved require ranges.size == source.numbers.dimensions.size

  claim never panics except [cut.field_is_broken, "deep recursion"]
  claim terminates

  amounts = source.numbers.evaluate_over(ranges)
  parts = Parts { source, values: amounts.map(each => each.values.low), amounts }
  var sways = List.filled(ranges.size, 0.0)
  body = parts.solid(source.body, none, 1.0, edit sways)
  cavity = parts.solid(source.cavity, none, 1.0, edit sways)
  if max(body.distortion(), cavity.distortion()) > program.max_distortion { fail Doubt {} }

  (body_grid, _) = parts.grid_and_lowest_top(source.body) else fail Doubt {}
  (cavity_grid, lowest_top) = parts.grid_and_lowest_top(source.cavity) else fail Doubt {}
  common = CommonOpenings {
    mouths: parts.mouths(source.cavity, none, parts.tops(source.body, none)),
    outer_body: body.version(:outer),
    inner_cavity: cavity.version(:inner),
  }

  fill_limit = source.fill_limit.map(slot => {
    Interval { low, high } = parts.amounts[slot].values
    cut.microns_around(low).widened(cut.microns_around(high))
  })

  if source.fill_limit is some(slot) {
    // A linear limit's bounds are already close, so halving for its sake would only cost work.
    for at in 0..sways.size { sways[at] = max(sways[at], parts.amounts[slot].bend(at)) }
  }

  Family {
    shape: Shape { body, body_grid, cavity, cavity_grid, fill_limit, family: common },
    lowest_top,
    main_dimension: if sways.any(sway => sway > 0.0) {
      sways.find_max_by(sway => sway)
    } else {
      none
    },
  }
}

// Bounds the measures of each of its bottles. Unless the perfume is sure to fit, its level may be
// as high as any grid goes.
pub fn Family.findings(self, perfume: Int, rounds: Rounds) -> Findings {
  proved require perfume > 0

  claim every truth: Truth {
    if @stands_for(truth) { result.hold_for(truth, perfume) }
  }

  found = Study.after(@shape, perfume, rounds).findings
  top = if found.capacity.low >= perfume { found.level.high } else { max_microns }
  open = Findings { ..found, level: Bounds { ..found.level, high: top } }
  prove every truth: Truth {
    if truth.is_of(@shape) { open.hold_for(truth, perfume) }
  } by {
    level_is_true_if_it_fits(found, truth, @shape, perfume)
  }

  // A cavity with no opening has its brim at the top of its own grid, and not of the family's.
  all = Findings { ..open, brim: Bounds { ..open.brim, low: min(open.brim.low, @lowest_top) } }
  prove every truth: Truth {
    if @stands_for(truth) and not truth.is_of(@shape) { all.hold_for(truth, perfume) }
  } by {
    no_room_has_no_volume(@with_its_top(truth), @shape)
  }

  all
}

// A program's parts, with bounds on its formulas. `values` are those of the ones that are fixed.
type Parts { source: read Program, amounts: List<Amount>, values: List<F64> }
  claim @amounts.size == @values.size == @source.numbers.formulas.size

// A part that no range reaches is built as it is for one bottle, so its joints are still seen.
// `within` has the motions around the part, from the outermost one that ranges, and `lever` is the
// most that those beyond it lengthen a distance.
fn Parts.solid(self, id: PartId, within: Box<Frame>?, lever: F64, edit sways: [F64]) -> Solid
    fails Doubt {
  proved require id < @source.parts.size
  decreases id

  claim terminates

  match @source.parts[id] {
    :form(form, operands) if within is none and @are_fixed(operands) =>
      :primitive(form.primitive(program.arguments(operands, @values)) catch _ { fail Doubt {} })
    :form(form, operands) => enveloped(form.profile(@ranged(operands)), within, lever, edit sways)
    :placed(inner, motion, operands) if within is none and @are_fixed(operands) => {
      placements = motion.placements(program.arguments(operands, @values)) catch _ { fail Doubt {} }
      longer = lever * (placements.first()?.most_stretch() else 1.0)
      var placed = @solid(inner, none, longer, edit sways)
      for placement in placements { placed = :placed(placed, placement) }
      placed
    }
    :placed(inner, motion, operands) =>
      @solid(inner, moved(within, motion, @ranged(operands)), lever, edit sways)
    :combined(how, a, b) =>
      :combined(how, @solid(a, within, lever, edit sways), @solid(b, within, lever, edit sways))
  }
}

fn Parts.are_fixed(self, operands: [Operand]) -> Bool {
  proved require program.are_below(operands, @amounts.size)

  operands.all(operand => @amounts[operand.slot].is_fixed())
}

fn Parts.ranged(self, operands: [Operand]) -> List<Ranged> {
  proved require program.are_below(operands, @amounts.size)

  claim every operand in operands {
    any argument in result { argument.label == operand.label }
  }

  operands.map(operand => Ranged { label: operand.label, amount: @amounts[operand.slot] })
}

// A frame is boxed to keep it off the stack of the recursion.
fn moved(within: Box<Frame>?, motion: Motion, arguments: [Ranged]) -> Box<Frame> {
  var inner = unboxed(within)
  steps = motion.steps(arguments)
  for step in reverse steps { inner.enter(step) }
  Box.of(inner)
}

fn unboxed(within: Box<Frame>?) -> Frame { within?.value else Frame() }

fn enveloped(take profile: Profile, within: Box<Frame>?, lever: F64, edit sways: [F64]) -> Solid {
  placed = unboxed(within)
  for landmark in profile.landmarks(placed) {
    for at in 0..sways.size { sways[at] = max(sways[at], lever * landmark.sway(at)) }
  }

  :enveloped(Box.of(Envelope.of(profile, placed) else fail Doubt {}))
}

// In millimeters. It's well over the rounding in one bottle's own extent, and well under a cell.
const margin = 1e-4

// Returns none if some bottle's extent may be empty, or too far from the origin.
fn Parts.grid_and_lowest_top(self, id: PartId) -> (Block, Microns)? {
  proved require id < @source.parts.size

  (inner, outer) = (try @extent(id, none, :inner), try @extent(id, none, :outer))
  around = try cut.grid_around(Extent { low: outer.low - margin, high: outer.high + margin })
  (around, try (inner.high.z * microns_per_mm).floor().to_int(-max_microns, max_microns))
}

// Returns a box that's within what `Solid.extent` gives for each bottle, or one that's around it.
fn Parts.extent(self, id: PartId, within: Box<Frame>?, side: Side) -> Extent? fails Doubt {
  proved require id < @source.parts.size
  decreases id

  claim terminates

  match @source.parts[id] {
    :form(form, operands) => form.profile(@ranged(operands)).extent(unboxed(within), side)
    :placed(inner, motion, operands) =>
      @extent(inner, moved(within, motion, @ranged(operands)), side)
    :combined(:union, a, b) => {
      first = @extent(a, within, side)
      second = @extent(b, within, side) else return first
      first?.joined(second) else second
    }
    :combined(:difference, a, _) => @extent(a, within, side)
    :combined(:intersection, a, b) => {
      Extent { low, high } =
        try (try @extent(a, none, side)).shared_with(try @extent(b, none, side))
      unboxed(within).extent(Vector.of((low + high) / 2.0), Vector.of((high - low) / 2.0), side)
    }
  }
}

// Returns some heights such that no point of the part is above all of them.
fn Parts.tops(self, id: PartId, within: Box<Frame>?) -> List<Amount> fails Doubt {
  proved require id < @source.parts.size
  decreases id

  claim terminates

  match @source.parts[id] {
    :form(form, operands) =>
      form.profile(@ranged(operands)).corners(unboxed(within)).map(corner => corner.z)
    :placed(inner, motion, operands) => @tops(inner, moved(within, motion, @ranged(operands)))
    :combined(:union, a, b) => @tops(a, within) + @tops(b, within)
    :combined(:difference | :intersection, a, _) => @tops(a, within)
  }
}

// If the ranges move a mouth by more than the cavity sticks out of it, no one block is sure to be
// open. But if all of a simple solid is cavity, and it always rises above the body, then all of it
// is joined to the open air. This returns a few cells that are always within such a solid.
fn Parts.mouths(self, id: PartId, within: Box<Frame>?, body_tops: [Amount]) -> List<Block>
    fails Doubt {
  proved require id < @source.parts.size
  decreases id

  claim terminates

  match @source.parts[id] {
    :form(form, operands) => mouths_in(form.profile(@ranged(operands)), within, body_tops)
    :placed(inner, motion, operands) =>
      @mouths(inner, moved(within, motion, @ranged(operands)), body_tops)
    :combined(:union, a, b) => @mouths(a, within, body_tops) + @mouths(b, within, body_tops)
    :combined(:difference | :intersection, _, _) => []
  }
}

fn mouths_in(profile: Profile, within: Box<Frame>?, body_tops: [Amount]) -> List<Block> {
  placed = unboxed(within)
  tip = profile.on_axis(placed, 1.0).z
  if profile is :torus(_) or not body_tops.all(top => tip.minus(top).values.low > margin) {
    return []
  }

  around = Envelope.of(profile, placed) else return []
  [0.05, 0.25, 0.5, 0.75].filter_map(share => {
    point = profile.on_axis(placed, share).map(each => each.values.middle())
    cell = (try cut.grid_around(Extent { low: point, high: point })).middle_cell()
    if around.field(cut.region_of(cell)).high() < 0.0 { cell } else { none }
  })
}
