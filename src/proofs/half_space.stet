part of half_space

// The formula adds up over the parts of a box, and is right for a speck that's all on one side of
// the plane. So by induction, it's between the specks that are under the plane and those that reach
// it.

spec fn cubed(depth: Int) -> Int {
  opaque

  if depth > 0 { depth * depth * depth } else { 0 }
}

// Six times the volume of the points of an x by y by z box whose coordinates add up to at most d.
spec fn corner_sum(d: Int, x: Int, y: Int, z: Int) -> Int {
  added = cubed(d) + cubed(d - x - y) + cubed(d - x - z) + cubed(d - y - z)
  added - cubed(d - x) - cubed(d - y) - cubed(d - z) - cubed(d - x - y - z)
}

proof fn corner_sum_at_ends(d: Int, x: Int, y: Int, z: Int) {
  require x >= 0, y >= 0, z >= 0

  claim if d <= 0 { corner_sum(d, x, y, z) == 0 }
  claim if d >= x + y + z { corner_sum(d, x, y, z) == 6 * x * y * z }
}

proof fn corner_sum_grows(d: Int, e: Int, x: Int, y: Int, z: Int) {
  require d <= e, x >= 1, y >= 1, z >= 1
  decreases x + y + z

  claim corner_sum(d, x, y, z) <= corner_sum(e, x, y, z)

  if x > 1 {
    corner_sum_grows(d, e, 1, y, z)
    corner_sum_grows(d - 1, e - 1, x - 1, y, z)
  } else if y > 1 {
    corner_sum_grows(d, e, x, 1, z)
    corner_sum_grows(d - 1, e - 1, x, y - 1, z)
  } else if z > 1 {
    corner_sum_grows(d, e, x, y, 1)
    corner_sum_grows(d - 1, e - 1, x, y, z - 1)
  } else {
    corner_sum_at_ends(d, 1, 1, 1)
    corner_sum_at_ends(e, 1, 1, 1)
  }
}

proof fn corner_sum_is_within_box(d: Int, x: Int, y: Int, z: Int) {
  require x >= 1, y >= 1, z >= 1

  claim 0 <= corner_sum(d, x, y, z) <= 6 * x * y * z

  corner_sum_grows(min(d, 0), d, x, y, z)
  corner_sum_at_ends(max(d, x + y + z), x, y, z)
  corner_sum_grows(d, max(d, x + y + z), x, y, z)
}

proof fn cubed_scales(n: Int, depth: Int) {
  require n >= 1

  claim cubed(n * depth) == n * n * n * cubed(depth)
}

proof fn corner_sum_scales(n: Int, d: Int, x: Int, y: Int, z: Int) {
  require n >= 1

  claim corner_sum(n * d, n * x, n * y, n * z) == n * n * n * corner_sum(d, x, y, z)

  cubed_scales(n, d)
  cubed_scales(n, d - x)  // Either this one or the next is needed.
  cubed_scales(n, d - y)  // The prover could find this one, but the list would have a gap.
  cubed_scales(n, d - z)  // There's one of these for each of the box's corners.
  cubed_scales(n, d - x - y)
  cubed_scales(n, d - x - z)
  cubed_scales(n, d - y - z)
  cubed_scales(n, d - x - y - z)
}

// The specks from `low` up to `high`.
spec data Box { low: Cube, high: Cube }

spec fn Box.has(self, speck: Cube) -> Bool {
  @low.x <= speck.x < @high.x and @low.y <= speck.y < @high.y and @low.z <= speck.z < @high.z
}

spec fn Box.is_solid(self) -> Bool { @low.x < @high.x and @low.y < @high.y and @low.z < @high.z }
spec fn Box.girth(self) -> Int { @high.x - @low.x + @high.y - @low.y + @high.z - @low.z }

// Splits off one layer. The box has more than one speck.
spec fn Box.parts(self) -> (Box, Box) {
  Box { low, high } = self
  if high.x - low.x > 1 {
    (
      Box { low, high: Cube { ..high, x: low.x + 1 } },
      Box { low: Cube { ..low, x: low.x + 1 }, high },
    )
  } else if high.y - low.y > 1 {
    (
      Box { low, high: Cube { ..high, y: low.y + 1 } },
      Box { low: Cube { ..low, y: low.y + 1 }, high },
    )
  } else {
    (
      Box { low, high: Cube { ..high, z: low.z + 1 } },
      Box { low: Cube { ..low, z: low.z + 1 }, high },
    )
  }
}

spec fn specks_of(block: Block, fineness: Int) -> Box {
  Box {
    low: Cube { x: fineness * block.x.low, y: fineness * block.y.low, z: fineness * block.z.low },
    high: Cube {
      x: fineness * block.x.high,
      y: fineness * block.y.high,
      z: fineness * block.z.high,
    },
  }
}

spec fn least_over(slope: Int, low: Int, high: Int) -> Int {
  if slope > 0 { slope * low } else { slope * high }
}

spec fn rise_over(slope: Int, low: Int, high: Int) -> Int { slope.abs() * (high - low) }

spec fn Box.depth(self, normal: Normal, limit: Int) -> Int {
  limit
    - least_over(normal.x, @low.x, @high.x)
    - least_over(normal.y, @low.y, @high.y)
    - least_over(normal.z, @low.z, @high.z)
}

// The formula's volume, in specks, times the normal's `scale`.
spec fn Box.under(self, normal: Normal, limit: Int) -> Int {
  corner_sum(
    @depth(normal, limit),
    rise_over(normal.x, @low.x, @high.x),
    rise_over(normal.y, @low.y, @high.y),
    rise_over(normal.z, @low.z, @high.z),
  )
}

proof fn parts_add_up(box: Box, normal: Normal, limit: Int) {
  claim box.parts().0.under(normal, limit) + box.parts().1.under(normal, limit)
    == box.under(normal, limit)
}

proof fn one_speck(box: Box, side: HalfSpace, fineness: Int) {
  require box.is_solid(), box.girth() == 3

  spec under = box.under(side.normal, fineness * side.limit)

  claim 0 <= under <= side.normal.scale()
  claim if not side.reaches(box.low, fineness) { under == 0 }
  claim if side.covers(box.low, fineness) { under == side.normal.scale() }

  Normal { x, y, z } = side.normal
  depth = box.depth(side.normal, fineness * side.limit)
  prove under == corner_sum(depth, x.abs(), y.abs(), z.abs())
  corner_sum_is_within_box(depth, x.abs(), y.abs(), z.abs())
  corner_sum_at_ends(depth, x.abs(), y.abs(), z.abs())
}

proof fn parts_share_specks(box: Box, specks: [Cube]) {
  require box.is_solid(), box.girth() > 3

  claim specks.count(speck => box.has(speck))
    == specks.count(speck => box.parts().0.has(speck))
      + specks.count(speck => box.parts().1.has(speck))
}

proof fn at_most_reached(box: Box, side: HalfSpace, fineness: Int, specks: [Cube]) {
  require box.is_solid()
  require every speck: Cube {
    if box.has(speck) and side.reaches(speck, fineness) { specks.has(speck) }
  }

  decreases box.girth()

  claim box.under(side.normal, fineness * side.limit)
    <= side.normal.scale() * specks.count(speck => box.has(speck))

  if box.girth() == 3 {
    one_speck(box, side, fineness)
    prove if side.reaches(box.low, fineness) { specks.count(speck => box.has(speck)) >= 1 }
  } else {
    parts_add_up(box, side.normal, fineness * side.limit)
    parts_share_specks(box, specks)
    at_most_reached(box.parts().0, side, fineness, specks)
    at_most_reached(box.parts().1, side, fineness, specks)
  }
}

proof fn at_least_covered(box: Box, side: HalfSpace, fineness: Int, specks: [Cube]) {
  require box.is_solid(), every speck: Cube { specks.count_of(speck) <= 1 }
  require every speck in specks {
    if box.has(speck) { side.covers(speck, fineness) }
  }

  decreases box.girth()

  claim side.normal.scale() * specks.count(speck => box.has(speck))
    <= box.under(side.normal, fineness * side.limit)

  if box.girth() == 3 {
    one_speck(box, side, fineness)
    prove specks.count(speck => box.has(speck)) == specks.count_of(box.low)
    prove if not side.covers(box.low, fineness) { specks.count(speck => box.has(speck)) == 0 }
  } else {
    parts_add_up(box, side.normal, fineness * side.limit)
    parts_share_specks(box, specks)
    at_least_covered(box.parts().0, side, fineness, specks)
    at_least_covered(box.parts().1, side, fineness, specks)
  }
}

proof fn finer_specks_scale(block: Block, side: HalfSpace, n: Int) {
  require n >= 1

  claim specks_of(block, n).under(side.normal, n * side.limit)
    == n * n * n * side.exact_volume(block)

  Normal { x, y, z } = side.normal
  corner_sum_scales(
    n,
    specks_of(block, 1).depth(side.normal, side.limit),
    rise_over(x, block.x.low, block.x.high),
    rise_over(y, block.y.low, block.y.high),
    rise_over(z, block.z.low, block.z.high),
  )
}

proof fn specks_of_cells(block: Block, figure: Figure) {
  require figure.fineness >= 1

  claim specks_of(block, figure.fineness).is_solid()
  claim every speck: Cube {
    specks_of(block, figure.fineness).has(speck) == block.has(figure.cell_of(speck))
  }
}

proof fn rounding_is_outward(side: HalfSpace, block: Block) {
  spec scale = side.normal.scale()

  claim side.least_volume(block) * scale
    <= side.exact_volume(block)
    < (side.least_volume(block) + 1) * scale
  claim (side.most_volume(block) - 1) * scale
    < side.exact_volume(block)
    <= side.most_volume(block) * scale
}

proof fn rounding_is_unique(side: HalfSpace, block: Block, cells: Int) {
  spec scale = side.normal.scale()

  claim if cells * scale <= side.exact_volume(block) { cells <= side.least_volume(block) }
  claim if side.exact_volume(block) < (cells + 1) * scale { side.least_volume(block) <= cells }
  claim if (cells - 1) * scale < side.exact_volume(block) { cells <= side.most_volume(block) }
  claim if side.exact_volume(block) <= cells * scale { side.most_volume(block) <= cells }

  rounding_is_outward(side, block)
}

proof fn scaled_below(cells: Int, exact: Int, scale: Int, per_cell: Int, specks: Int) {
  require scale >= 1, per_cell >= 1, cells * scale <= exact, per_cell * exact <= scale * specks

  claim cells * per_cell <= specks
}

pub proof fn rounded_down_is_touched(side: HalfSpace, block: Block, figure: Figure) {
  require figure.is_well_formed(), side.is_within(figure, block)

  claim side.least_volume(block) * figure.specks_per_cell() <= figure.touched_in(block)

  box = specks_of(block, figure.fineness)
  specks_of_cells(block, figure)
  finer_specks_scale(block, side, figure.fineness)
  at_most_reached(box, side, figure.fineness, figure.touched)
  scaled_below(
    side.least_volume(block),
    side.exact_volume(block),
    side.normal.scale(),
    figure.specks_per_cell(),
    figure.touched_in(block),
  )
}

pub proof fn rounded_up_is_enough(side: HalfSpace, block: Block, figure: Figure) {
  require figure.is_well_formed(), side.encloses(figure, block)

  claim figure.filled_in(block) <= side.most_volume(block) * figure.specks_per_cell()

  box = specks_of(block, figure.fineness)
  specks_of_cells(block, figure)
  finer_specks_scale(block, side, figure.fineness)
  at_least_covered(box, side, figure.fineness, figure.filled)
  prove figure.filled.count(speck => box.has(speck)) == figure.filled_in(block)
  scaled_below(
    -side.most_volume(block),
    -side.exact_volume(block),
    side.normal.scale(),
    figure.specks_per_cell(),
    -figure.filled_in(block),
  )
}

pub proof fn volume_is_within_block(side: HalfSpace, block: Block) {
  claim 0 <= side.exact_volume(block) <= block.cells() * side.normal.scale()
  claim 0 <= side.least_volume(block) <= side.most_volume(block) <= block.cells()

  Normal { x, y, z } = side.normal
  (a, b, c) = (
    rise_over(x, block.x.low, block.x.high),
    rise_over(y, block.y.low, block.y.high),
    rise_over(z, block.z.low, block.z.high),
  )

  corner_sum_is_within_box(specks_of(block, 1).depth(side.normal, side.limit), a, b, c)
  prove 6 * a * b * c == block.cells() * side.normal.scale()
  rounding_is_outward(side, block)
}

// A higher plane, in a taller block, has no less under it.
pub proof fn volume_grows(inner: HalfSpace, short: Block, outer: HalfSpace, tall: Block) {
  require inner.normal == outer.normal, inner.limit <= outer.limit
  require short.x == tall.x,
    short.y == tall.y,
    short.z.low == tall.z.low,
    short.z.high <= tall.z.high

  claim inner.least_volume(short) <= outer.most_volume(tall)

  Normal { x, y, z } = inner.normal
  (a, b) = (rise_over(x, tall.x.low, tall.x.high), rise_over(y, tall.y.low, tall.y.high))
  box = specks_of(short, 1)
  corner_sum_grows(
    box.depth(inner.normal, inner.limit),
    box.depth(inner.normal, outer.limit),
    a,
    b,
    rise_over(z, short.z.low, short.z.high),
  )
  if short.z.high < tall.z.high {
    rest = Box {
      low: Cube { ..box.low, z: short.z.high },
      high: Cube { ..box.high, z: tall.z.high },
    }

    corner_sum_is_within_box(
      rest.depth(outer.normal, outer.limit),
      a,
      b,
      rise_over(z, short.z.high, tall.z.high),
    )
    prove outer.exact_volume(tall)
      == outer.exact_volume(short) + rest.under(outer.normal, outer.limit)
  }

  rounding_is_unique(inner, short, outer.most_volume(tall))
}

proof fn least_is_least(slope: Int, low: Int, high: Int, n: Int, at: Int) {
  require n * low <= at <= n * high

  claim n * least_over(slope, low, high) <= slope * at
}

proof fn depth_limits_point(side: HalfSpace, block: Block, point: Point) {
  require point.is_in(block), side.has(point)

  spec depth = specks_of(block, 1).depth(side.normal, side.limit)

  claim depth >= 0
  claim side.normal.z > 0
    or -side.normal.z * (point.fineness * block.z.high - point.at.z) <= point.fineness * depth

  least_is_least(side.normal.x, block.x.low, block.x.high, point.fineness, point.at.x)
  least_is_least(side.normal.y, block.y.low, block.y.high, point.fineness, point.at.y)
  least_is_least(side.normal.z, block.z.low, block.z.high, point.fineness, point.at.z)
  prove point.fineness * depth >= 0
}

proof fn fall_is_enough(slope: Int, depth: Int, fall: Int, n: Int, drop: Int) {
  require slope >= 1, n >= 1, fall * slope <= -depth, slope * drop <= n * depth

  claim fall * n <= -drop
}

// A plane far above a block has all of the block under it.
pub proof fn whole_block(block: Block, figure: Figure) {
  require figure.is_well_formed()

  claim figure.filled_in(block) <= block.cells() * figure.specks_per_cell()
  claim if figure.fills(block) {
    block.cells() * figure.specks_per_cell() <= figure.touched_in(block)
  }

  all = HalfSpace { normal: Normal { x: 1, y: 1, z: 1 }, limit: 3 * max_microns }
  corner_sum_at_ends(
    specks_of(block, 1).depth(all.normal, all.limit),
    block.x.length(),
    block.y.length(),
    block.z.length(),
  )
  rounding_is_unique(all, block, block.cells())
  specks_of_cells(block, figure)

  rounded_up_is_enough(all, block, figure)
  if figure.fills(block) { rounded_down_is_touched(all, block, figure) }
}
