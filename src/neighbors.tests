import random
import ./grid { Span }

fn any_span(edit rng: random.Rng) -> Span {
  low = rng.below(30) - 10
  Span { low, high: low + 1 + rng.below(20) }
}

fn any_block(edit rng: random.Rng) -> Block {
  Block { x: any_span(edit rng), y: any_span(edit rng), z: any_span(edit rng) }
}

// Halves the grid again and again, as a survey does, and leaves out some of the blocks.
fn any_tiles(edit rng: random.Rng, whole: Block) -> List<Tile> {
  var blocks: List<Block> = [whole]
  for _ in 0..300 {
    (at, axis) = (rng.below(blocks.size), rng.below(3))
    if blocks[at].span(axis).length() > 1 {
      (first, second) = blocks[at].halves(axis)
      blocks[at] = first
      blocks.push(second)
    }
  }

  blocks.first_items(250).map(block => Tile { block, cut: :inside })
}

fn largest_leaf(node: Node) -> Int {
  match node.contents {
    :few => node.size
    :fork(first, second) => max(largest_leaf(first), largest_leaf(second))
  }
}

test "the index finds the same tiles as trying them all does" (seed: u32) {
  var rng = random.new(seed)
  whole = any_block(edit rng)
  var tiles = any_tiles(edit rng, whole)
  index = Index(edit tiles, whole)
  expect largest_leaf(index.root) <= few

  (at, block) = (rng.below(tiles.size), any_block(edit rng))
  expect index.bordering(tiles, block).sorted() == bordering(tiles, block)
  expect (index.neighbors[at] + [at]).sorted() == bordering(tiles, tiles[at].block)
}

fn bordering(tiles: [Tile], block: Block) -> List<Size> {
  List<Size>.filled_by(tiles.size, at => at).filter(at => block.borders(tiles[at].block))
}
