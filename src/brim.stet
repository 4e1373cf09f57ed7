// Searches for the brim: the lowest height at which the cavity reaches the outside of the body. In
// a sound bottle that's the mouth, and otherwise it's the lowest leak.

import ./bounds { Bounds }
import ./cut { Cut }
import ./grid { Block, Cube, Microns, Span }
import ./linear { Linear }
import ./solid { Solid }

// A block that may have an opening, though not below `lowest`.
type Suspect { block: Block, lowest: Microns }

// What the geometry says of one block: that it has no opening below `lowest`, and perhaps that it
// has one at or below `certain`.
data Sighting { lowest: Microns, certain: Microns? }

// `highest` is the lowest opening that's certain, or the top of the grid until one is found.
type Leads { suspects: Heap<Suspect>, highest: Microns }

pub type BrimSearch {
  pub readonly body: Solid,
  pub readonly cavity: Solid,
  pub readonly grid: Block,
  leads: Leads,

  // How many blocks it has examined, apart from the whole grid.
  pub readonly work: Size = 0,
}
  claim @leads.are_sound(@body, @cavity, @grid)

  // No opening is ever lost from sight.
  claim every cell: Cube {
    if @grid.has(cell) and is_never_sealed(cell, @body, @cavity) { @leads.account_for(cell) }
  }

// True if the geometry calls the cell sealed in none of the blocks that have it. If the geometry is
// right about each single block, that's so of the cell that has the lowest opening.
pub spec fn is_never_sealed(cell: Cube, body: Solid, cavity: Solid) -> Bool {
  opaque

  every block: Block {
    if block.has(cell) and look_at(body, cavity, block) returns seen {
      seen is some(sighting) and sighting.lowest <= cell.z
    }
  }
}

// True if the geometry is sure of no opening below the height, in any block. If it's right about
// each single block, that's so of the true brim, rounded up.
pub spec fn is_never_open_below(height: Int, body: Solid, cavity: Solid) -> Bool {
  opaque

  (every block: Block {
    if look_at(body, cavity, block) returns seen { (seen?.certain else height) >= height }
  })
    and every column: Block {
      if opening_in(body, cavity, column) returns seen { (seen else height) >= height }
    }
}

spec fn Leads.are_sound(self, body: Solid, cavity: Solid, grid: Block) -> Bool {
  is_heap(@suspects.items(), comes_first)
    and grid.z.low <= @highest <= grid.z.high
    and (every suspect in @suspects.items() {
      grid.z.low <= suspect.lowest and grid.z.low <= suspect.block.z.low
    })
    and every height: Microns {
      if height <= grid.z.high and is_never_open_below(height, body, cavity) { height <= @highest }
    }
}

spec fn Leads.account_for(self, cell: Cube) -> Bool {
  @highest <= cell.z
    or any suspect in @suspects.items() { suspect.block.has(cell) and suspect.lowest <= cell.z }
}

// The grid has to cover the cavity.
pub fn BrimSearch.new(take body: Solid, take cavity: Solid, grid: Block) -> BrimSearch {
  claim result.work == 0 and result.grid == grid
  claim identical(result.body, old body) and identical(result.cavity, old cavity)

  var leads = Leads { suspects: Heap(), highest: grid.z.high }
  leads.examine(body, cavity, grid, Suspect { block: grid, lowest: grid.z.low })
  BrimSearch { body, cavity, grid, leads }
}

// From now on, it only searches the part of its grid that's above the floor.
pub fn BrimSearch.skip_to(edit self, floor: Int) {
  claim @work == old @work and @grid.z.high == old @grid.z.high
  claim identical(@body, old @body) and identical(@cavity, old @cavity)

  if floor <= @height().low { return }
  rest = @grid.above(floor) else return
  self = BrimSearch { ..BrimSearch(@body, @cavity, rest), work: @work }
}

// Bounds the brim's height, in microns.
pub fn BrimSearch.height(self) -> Bounds {
  claim never panics
  claim @grid.z.low <= result.low and result.high <= @grid.z.high
  claim every cell: Cube {
    if @grid.has(cell) and is_never_sealed(cell, @body, @cavity) { result.low <= cell.z }
  }

  claim every height: Microns {
    if height <= @grid.z.high and is_never_open_below(height, @body, @cavity) {
      height <= result.high
    }
  }

  highest = @leads.highest
  Bounds { low: min(@leads.suspects.peek()?.lowest else highest, highest), high: highest }
}

// Each end of the bounds is rounded outward to a micron, so they needn't get closer than this.
const resolution = 2

// Splits the lowest suspects until its work in all would pass `max_work`, or it can learn no more.
pub fn BrimSearch.refine(edit self, max_work: Size) {
  claim @work <= max(old @work, max_work)
  claim @grid == old @grid and identical(@body, old @body) and identical(@cavity, old @cavity)
  claim never panics except [cut.field_is_broken, "deep recursion"]
  claim terminates

  while @work + 3 <= max_work {
    Suspect { block, lowest } = @leads.suspects.peek() else return
    if @leads.highest - lowest <= resolution or block.cells() == 1 { return }

    @leads.split_lowest(@body, @cavity, @grid)
    @work += 3
  }
}

// A level mouth has many ties. Taking the largest first finds its open middle sooner than its edge.
fn comes_first(a: Suspect, b: Suspect) -> Bool {
  a.lowest < b.lowest or (a.lowest == b.lowest and a.block.cells() > b.block.cells())
}

fn Leads.split_lowest(edit self, body: Solid, cavity: Solid, grid: Block) {
  proved require @are_sound(body, cavity, grid)
  proved require @suspects.size > 0, @suspects.items()[0].block.cells() > 1

  claim @are_sound(body, cavity, grid)
  claim every cell: Cube {
    if (old self).account_for(cell) and is_never_sealed(cell, body, cavity) { @account_for(cell) }
  }

  Suspect { block, lowest } = @suspects.pop(comes_first) else panic("there's a suspect")

  (first, second) = block.halves(block.longest_axis())
  @examine(body, cavity, grid, Suspect { block: first, lowest })
  @examine(body, cavity, grid, Suspect { block: second, lowest })
  @probe(body, cavity, grid, Suspect { block, lowest })
}

fn Leads.examine(edit self, body: Solid, cavity: Solid, _grid: Block, suspect: Suspect) {
  proved require @are_sound(body, cavity, _grid)
  proved require _grid.z.low <= suspect.lowest, _grid.z.low <= suspect.block.z.low

  claim @are_sound(body, cavity, _grid)
  claim every cell: Cube {
    if (old self).account_for(cell) { @account_for(cell) }
  }

  claim every cell: Cube {
    if suspect.block.has(cell)
        and suspect.lowest <= cell.z
        and is_never_sealed(cell, body, cavity) {
      @account_for(cell)
    }
  }

  seen = look_at(body, cavity, suspect.block) else return
  closer = Suspect { ..suspect, lowest: max(suspect.lowest, seen.lowest) }
  if closer.lowest < @highest { @suspects.push(closer, comes_first) }
  if seen.certain is some(height) { @highest = min(@highest, height) }
}

// Looks for an opening in a thin column through the middle of a suspect. The column ends just above
// the block, since a mouth that's level with the block's top can't be seen from within it.
fn Leads.probe(edit self, body: Solid, cavity: Solid, _grid: Block, suspect: Suspect) {
  proved require @are_sound(body, cavity, _grid), _grid.z.low <= suspect.lowest

  claim @are_sound(body, cavity, _grid)
  claim every cell: Cube {
    if (old self).account_for(cell) { @account_for(cell) }
  }

  Suspect { block, lowest } = suspect
  top = min(block.z.high + resolution, @highest)
  if top <= lowest { return }

  column = Block { ..block.middle_cell(), z: Span { low: lowest, high: top } }
  if opening_in(body, cavity, column) is some(height) { @highest = height }
}

pub fn is_sealed(body: Solid, cavity: Solid, block: Block) -> Bool {
  claim every cell: Cube {
    if result and block.has(cell) { not is_never_sealed(cell, body, cavity) }
  }

  look_at(body, cavity, block) is none
}

// Returns none if the block is sealed.
fn look_at(body: Solid, cavity: Solid, block: Block) -> Sighting? {
  claim is_level_with(result?.certain, block)

  hollow = cut.field_with_faces(cavity, block)
  hollow_from = try lowest_possible(hollow, block)
  exposed = cut.field_with_faces(body, block).negated()
  nearly_exposed = exposed.plus(-solid.contact)
  exposed_from = try lowest_possible(nearly_exposed, block)

  // This can show that a block is sealed even if the block is thicker than the wall.
  both_from = try lowest_possible(wall_between(hollow, nearly_exposed), block)
  Sighting {
    lowest: max(both_from, max(hollow_from, exposed_from)),
    certain: certain_opening(hollow, exposed, block),
  }
}

// Returns a sum that's negative where both fields are, and equals `exposed` on the cavity's
// surface. A stretch makes a field steeper, so they're matched first, and a wall's two faces then
// cancel.
fn wall_between(hollow: Linear, exposed: Linear) -> Linear {
  linear.mix(hollow.times(exposed.reach() / hollow.reach()), 1.0, exposed, 1.0)
}

// True if all of the cavity's surface in the region is open.
pub fn has_no_wall(hollow: Linear, exposed: Linear) -> Bool {
  wall_between(hollow, exposed).high() < solid.contact / 2.0
}

fn opening_in(body: Solid, cavity: Solid, column: Block) -> Microns? {
  claim is_level_with(result, column)

  region = cut.region_of(column)
  certain_opening(cavity.field(region), body.field(region).negated(), column)
}

spec fn is_level_with(height: Microns?, block: Block) -> Bool {
  if height is some(z) { block.z.low <= z <= block.z.high } else { true }
}

// Returns a height at or below which the block is sure to have an opening, if it knows one.
fn certain_opening(hollow: Linear, exposed: Linear, block: Block) -> Microns? {
  claim is_level_with(result, block)

  if has_no_wall(hollow, exposed) and lowest_certain(hollow.negated(), block) is some(beyond) {
    // The cavity's surface is open here, and passes between a point inside it and one beyond it.
    return max(beyond, try lowest_certain(hollow, block))
  }

  lowest_certain(solid.overlap(hollow, solid.contact, () => exposed), block)
}

// Returns a height below which the field is positive, or none if it's positive in all of the block.
fn lowest_possible(field: Linear, block: Block) -> Microns? {
  claim is_level_with(result, block)

  match Cut.of(field, block) {
    :inside => block.z.low
    :outside => none
    :undecided(slab) => slab.maybe_inside().lowest(block, :floor)
  }
}

// Returns a height at or below which the field is sure to be negative somewhere, if it knows one.
fn lowest_certain(field: Linear, block: Block) -> Microns? {
  claim is_level_with(result, block)

  match Cut.of(field, block) {
    :inside => block.z.low
    :outside => none
    :undecided(slab) => slab.surely_inside().lowest(block, :ceiling)
  }
}
