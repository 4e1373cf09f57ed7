const block = Block {
  x: Span { low: -3, high: 0 },
  y: Span { low: 0, high: 2 },
  z: Span { low: 10, high: 15 },
}

test "an odd side is split at a whole cell" {
  (lower, upper) = block.halves(block.longest_axis())
  expect lower.z == Span { low: 10, high: 12 } and upper.z == Span { low: 12, high: 15 }
}

test "a block is cut off at a height" {
  expect block.below(10) is none
  expect block.below(11)?.cells() == 6
  expect block.below(99) == block
}

test "the largest grid can be counted" {
  all = Span { low: -max_microns, high: max_microns }
  expect Block { x: all, y: all, z: all }.cells() == 8_000_000_000_000_000_000
}

test "blocks border each other across a face, and not along an edge or across a gap" {
  (beside, above) = (Span { low: 0, high: 1 }, Span { low: 15, high: 16 })
  expect block.borders(block) and block.borders(Block { ..block, x: beside })
  expect not block.borders(Block { ..block, x: beside, z: above })
  expect not block.borders(Block { ..block, x: Span { low: 1, high: 2 } })
}
