// Searches for all of the cavity's openings, where the brim's search only needs the lowest. Each
// separate part of the cavity has to be shown to have one, or to have none.

import ./brim
import ./cut
import ./doors { Door }
import ./grid { Block, Cube }
import ./solid { Solid }

// A suspect is a block that may have an opening, and isn't a door.
type Leads { suspects: Heap<Block>, doors: List<Door> }

pub type OpeningSearch {
  pub readonly body: Solid,
  pub readonly cavity: Solid,
  pub readonly grid: Block,
  leads: Leads,

  // How many blocks it has examined, apart from the whole grid.
  pub readonly work: Size = 0,
}
  claim @leads.are_sound(@body, @cavity)

  // No opening is ever lost from sight.
  claim every cell: Cube {
    if @grid.has(cell) and brim.is_never_sealed(cell, @body, @cavity) { @leads.have(cell) }
  }

spec fn Leads.are_sound(self, body: Solid, cavity: Solid) -> Bool {
  every door in @doors { doors.is_found(door, body, cavity) }
}

spec fn Leads.have(self, cell: Cube) -> Bool {
  (any block in @suspects.items() { block.has(cell) })
    or any door in @doors { door.block.has(cell) }
}

// True if the geometry sees no opening below the height.
pub spec fn OpeningSearch.is_sealed_below(self, height: Int) -> Bool {
  every cell: Cube {
    if @grid.has(cell) and brim.is_never_sealed(cell, @body, @cavity) { height <= cell.z }
  }
}

// The grid has to cover the cavity.
pub fn OpeningSearch.new(take body: Solid, take cavity: Solid, grid: Block) -> OpeningSearch {
  claim result.work == 0 and result.grid == grid
  claim identical(result.body, old body) and identical(result.cavity, old cavity)

  var leads = Leads { suspects: Heap(), doors: [] }
  leads.examine(body, cavity, grid)
  OpeningSearch { body, cavity, grid, leads }
}

// Returns the doors that it has found, whether or not they lead to the open air.
pub fn OpeningSearch.doors(self) -> [Door] {
  claim every door in result { doors.is_found(door, @body, @cavity) }

  @leads.doors
}

// Returns blocks that have every opening between them. There's known to be none below `floor`.
pub fn OpeningSearch.possible(self, floor: Int) -> List<Block> {
  proved require @is_sealed_below(floor)

  claim every cell: Cube {
    if @grid.has(cell) and brim.is_never_sealed(cell, @body, @cavity) {
      any block in result { block.has(cell) }
    }
  }

  (@leads.suspects.unordered() + @leads.doors.map(door => door.block)).filter_map(
    block => block.above(floor)
  )
}

// Splits the largest suspects until its work in all would pass `max_work`, or it can learn no more.
// It spends nothing on those below `floor`, which the brim's search has already shown to be sealed.
pub fn OpeningSearch.refine(edit self, max_work: Size, floor: Int) {
  proved require @is_sealed_below(floor)

  claim @work <= max(old @work, max_work)
  claim @grid == old @grid and identical(@body, old @body) and identical(@cavity, old @cavity)
  claim never panics except [cut.field_is_broken, "deep recursion"]
  claim terminates

  while @work + 3 <= max_work {
    decreases (max_work - @work, @leads.suspects.size)

    if (@leads.suspects.peek() else return).cells() == 1 { return }
    block = @leads.suspects.pop(is_larger) else panic("there's a suspect")
    if block.z.high > floor {
      @leads.split(@body, @cavity, block)
      @work += 3
    }
  }
}

fn is_larger(a: Block, b: Block) -> Bool { a.cells() > b.cells() }

fn Leads.split(edit self, body: Solid, cavity: Solid, block: Block) {
  proved require @are_sound(body, cavity), block.cells() > 1

  claim @are_sound(body, cavity)
  claim every cell: Cube {
    if (old self).have(cell) or (block.has(cell) and brim.is_never_sealed(cell, body, cavity)) {
      @have(cell)
    }
  }

  (first, second) = block.halves(block.longest_axis())
  @examine(body, cavity, first)
  @examine(body, cavity, second)
  if doors.probe(body, cavity, block) is some(door) { @doors.push(door) }
}

fn Leads.examine(edit self, body: Solid, cavity: Solid, block: Block) {
  proved require @are_sound(body, cavity)

  claim @are_sound(body, cavity)
  claim every cell: Cube {
    if (old self).have(cell) or (block.has(cell) and brim.is_never_sealed(cell, body, cavity)) {
      @have(cell)
    }
  }

  if brim.is_sealed(body, cavity, block) { return }
  if doors.look_at(body, cavity, block) is some(door) {
    @doors.push(door)
  } else {
    @suspects.push(block, is_larger)
  }
}
