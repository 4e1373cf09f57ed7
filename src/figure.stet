// What the claims mean by a solid's true volume. None of this is run.
//
// Cut each cell into equal cubes, called specks. A solid's volume is at least that of the specks
// that it fills, and at most that of the specks that it touches, and both close in on it as the
// specks shrink. So a bound that holds for specks of every size holds for the volume itself.

import ./grid { Block, Cube }

// A solid, as it's seen with `fineness` specks to a micron. A speck's coordinates count specks.
pub spec data Figure { fineness: Int, touched: List<Cube>, filled: List<Cube> }

pub spec fn Figure.is_well_formed(self) -> Bool {
  @fineness >= 1 and every speck: Cube { @filled.count_of(speck) <= 1 }
}

pub spec fn Figure.specks_per_cell(self) -> Int { @fineness * @fineness * @fineness }

pub spec fn Figure.cell_of(self, speck: Cube) -> Cube {
  Cube {
    x: speck.x.floor_div(max(@fineness, 1)),
    y: speck.y.floor_div(max(@fineness, 1)),
    z: speck.z.floor_div(max(@fineness, 1)),
  }
}

pub spec fn Figure.touched_in(self, block: Block) -> Int {
  @touched.count(speck => block.has(@cell_of(speck)))
}

pub spec fn Figure.filled_in(self, block: Block) -> Int {
  @filled.count(speck => block.has(@cell_of(speck)))
}

// True if the solid has all of the block.
pub spec fn Figure.fills(self, block: Block) -> Bool {
  every speck: Cube {
    if block.has(@cell_of(speck)) { @touched.has(speck) }
  }
}

pub spec fn Figure.touched_below(self, height: Int) -> Int {
  @touched.count(speck => @cell_of(speck).z < height)
}

pub spec fn Figure.filled_below(self, height: Int) -> Int {
  @filled.count(speck => @cell_of(speck).z < height)
}

// True if the volume below a height in microns is at least this many cells.
pub spec fn Figure.has_at_least(self, cells: Int, height: Int) -> Bool {
  cells * @specks_per_cell() <= @touched_below(height)
}

// True if the volume below a height in microns is at most this many cells.
pub spec fn Figure.has_at_most(self, cells: Int, height: Int) -> Bool {
  @filled_below(height) <= cells * @specks_per_cell()
}
