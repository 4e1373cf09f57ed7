import vectors { vec3 }
import ./cut { Cut }
import ./grid { Span }
import ./linear

// Each character of a picture is a tile, which is cavity (o), maybe cavity (?) or glass (space).
// `M` is cavity with a mouth, and `S` is cavity with a suspect. It returns the picture with each
// tile marked as joined (o), unsettled (?) or cut off (x).
fn flooded(picture: [Str]) -> List<Text> {
  var tiles = List<Tile>(), mouths = List<Block>(), suspects = List<Block>()
  for z, row in picture {
    for x, mark in row.bytes {
      block = Block { x: span(3 * x, 3), y: span(0, 3), z: span(3 * z, 3) }
      unknown = linear.Linear { ..linear.sloping(0.0, vec3(0.1, 0.1, 0.1)), slack: 1.0 }
      if mark == 'M' { mouths.push(block.middle_cell()) }
      if mark == 'S' { suspects.push(block.middle_cell()) }
      if mark != ' ' {
        tiles.push(Tile { block, cut: if mark == '?' { Cut.of(unknown, block) } else { :inside } })
      }
    }
  }

  index = Index(edit tiles, Block { x: span(0, 48), y: span(0, 3), z: span(0, 48) })
  reach = reach_of(tiles, index, mouths, suspects)
  var rows = picture.map(row => List.filled(row.size, u8(' ')))
  for at, tile in tiles {
    rows[tile.block.z.low / 3][tile.block.x.low / 3] = "x?o".bytes[Int(reach[at])]
  }

  rows.map(row => row.utf8_lossy())
}

fn span(low: Int, length: Int) -> Span { Span { low, high: low + length } }

test "the flood follows a passage round its bends, and not across a corner" {
  expect flooded(["M ooo  ", "o o o  ", "ooo o  ", "     oo"])
    == ["o ooo  ", "o o o  ", "ooo o  ", "     xx"]
}

test "what's beyond a doubtful tile or a doubtful opening is unsettled" {
  expect flooded(["Moo?oo S o", "o      o ?"]) == ["ooo??? ? x", "o      ? x"]
}

test "a sure way round makes up for a doubtful one" {
  expect flooded(["M?oo", "o  o", "oooo"]) == ["o?oo", "o  o", "oooo"]
}

test "nothing is reached without an opening" { expect flooded(["oo?o"]) == ["xxxx"] }
