import vectors { vec3 }
import ./cut { Cut }
import ./grid { Block, Span }
import ./linear { Linear }

// Each character of the row is a cell, which is cavity (o) or maybe cavity (?). The first is a
// mouth. It returns the row with a ! for each bottleneck.
fn marked(row: Str, volume: Int = 0) -> Text? {
  side = Span { low: 0, high: 3 }
  unknown = Linear { ..linear.sloping(0.0, vec3(0.1, 0.1, 0.1)), slack: 1.0 }
  in_order = List.filled_by(row.size, at => {
    block = Block { x: Span { low: 3 * at, high: 3 * at + 3 }, y: side, z: side }
    Tile { block, cut: if row[at] == 'o' { :inside } else { Cut.of(unknown, block) } }
  })

  var tiles = copy in_order
  index = Index(edit tiles, Block { x: Span { low: 0, high: 48 }, y: side, z: side })
  reach = flood.reach_of(tiles, index, [in_order[0].block.middle_cell()], [])
  blocks = try find(tiles, index, reach, volume)
  List
    .filled_by(row.size, at => if blocks.has(in_order[at].block) { '!' } else { row[at] })
    .utf8_lossy()
}

test "the whole way between two sure parts is marked, and a dead end isn't" {
  expect marked("oo???oo??") == "o!!!!!o??"
}

test "there are no bottlenecks unless a large enough tile is unsettled" {
  expect marked("ooo??") is none and marked("oo?oo", 27) is none
}
