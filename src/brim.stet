// Searches for the brim: the lowest height at which the cavity reaches the outside of the body. In
// a sound bottle that's the mouth, and otherwise it's the lowest leak.

import ./bounds { Bounds }
import ./cut { Cut }
import ./grid { Block, Span }
import ./linear { Linear }
import ./solid { Solid }

// A block that may have an opening, though not below `lowest`.
type Suspect { block: Block, lowest: Int }

pub type BrimSearch {
  body: Solid,
  cavity: Solid,
  suspects: Heap<Suspect>,

  // The lowest opening that's certain, or the top of the grid until one is found.
  highest: Int,

  // How many blocks it has examined, apart from the whole grid.
  pub readonly work: Size = 0,
}

// The grid has to cover the cavity.
pub fn BrimSearch.new(take body: Solid, take cavity: Solid, grid: Block) -> BrimSearch {
  claim result.work == 0

  var search = BrimSearch { body, cavity, suspects: Heap(), highest: grid.z.high }
  search.examine(grid, grid.z.low)
  search
}

// Bounds the brim's height, in microns.
pub fn BrimSearch.height(self) -> Bounds {
  Bounds { low: min(@suspects.peek()?.lowest else @highest, @highest), high: @highest }
}

// Each end of the bounds is rounded outward to a micron, so they needn't get closer than this.
const resolution = 2

// Splits the lowest suspects until its work in all would pass `max_work`, or it can learn no more.
pub fn BrimSearch.refine(edit self, max_work: Size) {
  claim @work <= max(old @work, max_work)

  while @work + 3 <= max_work {
    Suspect { block, lowest } = @suspects.peek() else return
    if @highest - lowest <= resolution or block.cells() == 1 { return }

    @suspects.pop(comes_first)
    (first, second) = block.halves(block.longest_axis())
    @examine(first, lowest)
    @examine(second, lowest)
    @probe(block, lowest)
    @work += 3
  }
}

// A level mouth has many ties. Taking the largest first finds its open middle sooner than its edge.
fn comes_first(a: Suspect, b: Suspect) -> Bool {
  a.lowest < b.lowest or (a.lowest == b.lowest and a.block.cells() > b.block.cells())
}

fn BrimSearch.examine(edit self, block: Block, sealed_below: Int) {
  hollow = cut.field_with_faces(@cavity, block)
  hollow_from = lowest_possible(hollow, block) else return
  exposed = cut.field_with_faces(@body, block).negated()
  nearly_exposed = exposed.plus(-solid.contact)
  exposed_from = lowest_possible(nearly_exposed, block) else return

  // Where both are negative, so is their sum. The two faces of a wall cancel in it, so it can show
  // that a block is sealed even if the block is thicker than the wall.
  both_from = lowest_possible(linear.mix(hollow, 1.0, nearly_exposed, 1.0), block) else return

  lowest = max(max(sealed_below, both_from), max(hollow_from, exposed_from))
  if lowest < @highest { @suspects.push(Suspect { block, lowest }, comes_first) }
  if certain_opening(hollow, exposed, block) is some(height) { @highest = min(@highest, height) }
}

// Looks for an opening in a thin column through the middle of a suspect. The column ends just above
// the block, since a mouth that's level with the block's top can't be seen from within it.
fn BrimSearch.probe(edit self, block: Block, lowest: Int) {
  top = min(block.z.high + resolution, @highest)
  if top <= lowest { return }

  column = Block {
    x: middle_cell(block.x),
    y: middle_cell(block.y),
    z: Span { low: lowest, high: top },
  }

  region = cut.region_of(column)
  opening = certain_opening(@cavity.field(region), @body.field(region).negated(), column)
  if opening is some(height) { @highest = height }
}

fn middle_cell(span: Span) -> Span {
  low = span.low + span.length() / 2
  Span { low, high: low + 1 }
}

// Returns a height at or below which the block is sure to have an opening, if it knows one.
fn certain_opening(hollow: Linear, exposed: Linear, block: Block) -> Int? {
  has_no_wall = linear.mix(hollow, 1.0, exposed, 1.0).high() < solid.contact / 2.0
  if has_no_wall and lowest_certain(hollow.negated(), block) is some(beyond) {
    // The cavity's surface is open here, and passes between a point inside it and one beyond it.
    return max(beyond, try lowest_certain(hollow, block))
  }

  lowest_certain(solid.overlap(hollow, solid.contact, () => exposed), block)
}

// Returns a height below which the field is positive, or none if it's positive in all of the block.
fn lowest_possible(field: Linear, block: Block) -> Int? {
  match Cut.of(field, block) {
    :inside => block.z.low
    :outside => none
    :undecided(slab) => slab.maybe_inside().lowest(block, :floor)
  }
}

// Returns a height at or below which the field is sure to be negative somewhere, if it knows one.
fn lowest_certain(field: Linear, block: Block) -> Int? {
  match Cut.of(field, block) {
    :inside => block.z.low
    :outside => none
    :undecided(slab) => slab.surely_inside().lowest(block, :ceiling)
  }
}
