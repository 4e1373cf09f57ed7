part of tiling

proof fn tile_is_ordered(tile: Tile, lower: Int, upper: Int) {
  require lower <= upper

  claim tile.least_below(lower) <= tile.most_below(upper)

  if tile.block.below(upper) is some(tall) {
    if tile.block.below(lower) is some(short) {
      mul_monotonic(short.z.length(), tall.z.length(), tall.x.length() * tall.y.length())
      if tile.cut is :undecided(slab) {
        half_space.volume_grows(slab.surely_inside(), short, slab.maybe_inside(), tall)
      }
    }
  }
}

// Counts the specks that are in a block and below a height.
spec fn share(specks: [Cube], figure: Figure, block: Block, height: Int) -> Int {
  specks.count(speck => block.has(figure.cell_of(speck)) and figure.cell_of(speck).z < height)
}

// No speck is in two tiles, so their shares add up to the whole if each speck is in one.
proof fn shares_add_up(tiles: [Tile], specks: [Cube], figure: Figure, height: Int) {
  require are_apart(tiles)
  decreases specks.size

  spec shares = tiles.sum(tile => share(specks, figure, tile.block, height))
  spec all = specks.count(speck => figure.cell_of(speck).z < height)

  claim shares <= all
  claim if every speck in specks { covers(tiles, figure.cell_of(speck)) } { shares == all }

  if specks.last() is some(last) {
    shares_add_up(tiles, specks[..specks.size - 1], figure, height)
    one_more_speck(tiles, specks, figure, height)
  }
}

proof fn one_more_speck(tiles: [Tile], specks: [Cube], figure: Figure, height: Int) {
  require specks.size > 0

  spec cell = figure.cell_of(specks[specks.size - 1])

  claim tiles.sum(tile => share(specks, figure, tile.block, height))
    == tiles.sum(tile => share(specks[..specks.size - 1], figure, tile.block, height))
      + if cell.z < height { tiles.count(tile => tile.block.has(cell)) } else { 0 }

  if tiles.size > 0 {
    one_more_speck(tiles[..tiles.size - 1], specks, figure, height)
  }
}

proof fn tile_is_right(figure: Figure, tile: Tile, height: Int) {
  require figure.is_well_formed(), tile.cut.is_true_of(figure, tile.block)

  claim figure.specks_per_cell() * tile.least_below(height)
    <= share(figure.touched, figure, tile.block, height)
  claim share(figure.filled, figure, tile.block, height)
    <= figure.specks_per_cell() * tile.most_below(height)

  if tile.block.below(height) is some(part) {
    match tile.cut {
      :inside => half_space.whole_block(part, figure)
      :outside => {}
      :undecided(slab) => {
        half_space.rounded_down_is_touched(slab.surely_inside(), part, figure)
        half_space.rounded_up_is_enough(slab.maybe_inside(), part, figure)
      }
    }
  }
}

proof fn scaled_sum_is_less<T: Exact>(items: [T], factor: Int, f: fn(T) -> Int, g: fn(T) -> Int) {
  require every item in items { factor * f(item) <= g(item) }

  claim factor * items.sum(f) <= items.sum(g)
}

proof fn scaled_sum_is_more<T: Exact>(items: [T], factor: Int, f: fn(T) -> Int, g: fn(T) -> Int) {
  require every item in items { g(item) <= factor * f(item) }

  claim items.sum(g) <= factor * items.sum(f)
}

proof fn least_is_touched(tiles: [Tile], figure: Figure, height: Int) {
  require are_true_of(tiles, figure)

  claim figure.has_at_least(least_below(tiles, height), height)

  (per_cell, specks) = (figure.specks_per_cell(), figure.touched)
  prove every tile in tiles {
    per_cell * tile.least_below(height) <= share(specks, figure, tile.block, height)
  } by {
    tile_is_right(figure, tile, height)
  }

  scaled_sum_is_less(
    tiles,
    per_cell,
    tile => tile.least_below(height),
    tile => share(specks, figure, tile.block, height),
  )
  shares_add_up(tiles, specks, figure, height)
}

proof fn most_is_enough(tiles: [Tile], figure: Figure, height: Int) {
  require are_true_of(tiles, figure)

  claim figure.has_at_most(most_below(tiles, height), height)

  (per_cell, specks) = (figure.specks_per_cell(), figure.filled)
  prove every tile in tiles {
    share(specks, figure, tile.block, height) <= per_cell * tile.most_below(height)
  } by {
    tile_is_right(figure, tile, height)
  }

  scaled_sum_is_more(
    tiles,
    per_cell,
    tile => tile.most_below(height),
    tile => share(specks, figure, tile.block, height),
  )
  shares_add_up(tiles, specks, figure, height)
}
