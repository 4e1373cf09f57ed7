// Searches for a way from each door to the open air, through cubes that shrink to fit a narrow vent
// and grow again beyond it. This only guides the work, since air.stet checks each step.

import ./air { Air }
import ./bounds { Bounds }
import ./cut
import ./doors { Door }
import ./grid { Block, Microns, Span, max_microns }
import ./passage
import ./solid { Solid }
import ./tiling { Tile }

// A cube's side is a power of two, and its corners are at multiples of that.
type CubeSide = Int where 1 <= it <= max_microns

// The cubes of one size that overlap an area may be joined to the tile at `from`. `width` is that
// of the widest way that they may turn up. In a split, the area is a cube that left some doubt.
type Lead { from: Size, area: Block, side: CubeSide, width: Int, is_split: Bool = false }

pub type VentSearch {
  pub readonly air: Air,
  leads: Heap<Lead> = Heap(),

  // The tiles that it has set out from.
  reached: Set<Size> = Set(),

  // How many blocks it has examined.
  pub readonly work: Size = 0,
}
  claim every lead in @leads.items() { lead.from < @air.size() }

// The grid has to cover the body.
pub fn VentSearch.new(take body: Solid, grid: Block) -> VentSearch {
  claim result.work == 0 and result.air.grid == grid and identical(result.air.body, old body)

  VentSearch { air: Air(body, grid) }
}

// Follows the widest leads until its work in all would pass `max_work`, or it can learn no more.
pub fn VentSearch.refine(edit self, all: [Door], max_work: Size) {
  claim old @work <= @work <= max(old @work, max_work) and @air.extends(old @air)
  claim never panics except [cut.field_is_broken, "deep recursion"]
  claim terminates

  for Door { porch, .. } in all {
    if @work < max_work and porch.is_inside(@air.grid) and @air.find(porch) is none {
      @work += 1
      from = @air.place(porch)
      @set_out(from)
    }
  }

  while @leads.peek() is some(Lead { from, area, side, is_split, .. }) {
    decreases (max_work - @work, @leads.size)

    cubes = if @air.is_open(from) { [] } else { cubes_over(area, side) }
    if cubes.size > max_work - @work { return }

    _ = @leads.pop(is_wider)
    @follow(from, cubes, side, is_split)
  }
}

// Of two that are as wide, the later one is further along its vent.
fn is_wider(a: Lead, b: Lead) -> Bool { (a.width, a.from) > (b.width, b.from) }

// Leaves leads to the cubes beside a tile, and to the larger one that it's in.
fn VentSearch.set_out(edit self, from: Size) {
  proved require from < @air.size()

  if not @reached.add(from) { return }

  block = @air.tile(from).block
  side = side_of(block)
  @leads.push(Lead { from, area: block.grown(), side, width: side }, is_wider)
  if CubeSide.of(2 * side) is some(larger) {
    @leads.push(Lead { from, area: block.middle_cell(), side: larger, width: larger }, is_wider)
  }
}

fn VentSearch.follow(edit self, from: Size, cubes: [Block], side: CubeSide, is_split: Bool) {
  proved require from < @air.size(), @work + cubes.size <= 1 << 56

  claim old @work <= @work <= old @work + cubes.size and @air.extends(old @air)
  claim @work > old @work or @leads.size == old @leads.size

  start = @air.tile(from)
  for cube in cubes {
    if not passage.are_joined(start, tiling.whole(cube)) { continue }
    if cube != start.block and @join_known(from, cube, side, is_split) { continue }

    @work += 1
    to = @air.place(cube)
    if @air.join(from, to) { @set_out(to) }

    // A cube that's larger than the start isn't split, since those beside the start are its parts.
    found = @air.tile(to)
    if 1 < side <= side_of(start.block)
        and passage.may_be_joined(start, found)
        and hidden_width(found) is some(width) {
      @leads.push(Lead { from, area: cube, side: side / 2, width, is_split: true }, is_wider)
    }
  }
}

// Tries to join a tile to the cube, if that's been reached, or to a larger one that hides nothing
// of its size. Otherwise the small cubes from a vent would fill all of the hollow at its end.
fn VentSearch.join_known(
  edit self,
  from: Size,
  cube: Block,
  side: CubeSide,
  is_split: Bool,
) -> Bool {
  proved require from < @air.size()

  claim @work == old @work and @leads.size == old @leads.size and @air.extends(old @air)

  var larger = side
  loop {
    decreases max_microns - larger

    if @air.find(cube_around(cube, larger)) is some(at)
        and @reached.has(at)
        and (larger == side or (hidden_width(@air.tile(at)) else 0) < side)
        and @air.join(from, at) {
      return true
    }

    if is_split { return false }
    larger = CubeSide.of(2 * larger) else return false
  }
}

// Estimates the width of a way that could lie between the tile's planes, unless they're the same.
fn hidden_width(tile: Tile) -> Int? {
  Bounds { low, high } = tile.volume_below(max_microns)
  side = side_of(tile.block)
  if low < high { (high - low) / side / side / 2 } else { none }
}

// Returns the largest side that isn't longer than the block.
fn side_of(block: Block) -> CubeSide {
  var side = 1
  while 2 * side <= min(block.span(block.longest_axis()).length(), max_microns) { side *= 2 }
  side
}

fn cubes_over(area: Block, side: CubeSide) -> List<Block> {
  var cubes = List<Block>()
  for x in spans_over(area.x, side) {
    for y in spans_over(area.y, side) {
      for z in spans_over(area.z, side) { cubes.push(Block { x, y, z }) }
    }
  }

  cubes
}

fn spans_over(span: Span, side: CubeSide) -> List<Span> {
  var spans = List<Span>(), next = span.low
  while next < span.high {
    decreases span.high - next

    each = span_at(next, side)
    spans.push(each)
    next = each.high
  }

  spans
}

fn cube_around(smaller: Block, side: CubeSide) -> Block {
  Block { x, y, z } = smaller
  Block { x: span_at(x.low, side), y: span_at(y.low, side), z: span_at(z.low, side) }
}

// A cube is cut short where the cells that can be counted end.
fn span_at(cell: Microns, side: CubeSide) -> Span {
  proved require cell < max_microns

  claim result.low <= cell < result.high

  low = cell - cell.floor_mod(side)
  Span { low: max(low, -max_microns), high: min(low + side, max_microns) }
}
