import ./helpers { Sketch, design_of, random_sketch }
import ./joints { repeats }

fn after_fit(text: Str) -> Text {
  var design = design_of(text)
  design.apply(:fit)
  design.to_code()
}

test "a tile that isn't in the plan stays as it is" {
  expect after_fit("bbbb-bbbb-RbrB/AB-BA") == "rBBr-bRRb-RbrB/AB-BA"
}

test "edges that are tied through others share a group" {
  expect after_fit("bbbb-bbbb-bbbb/AAB-ABC") == "bBBb-bBBb-bBBb/AAB-ABC"
}

test "the seventh group is a blue tab again" {
  expect after_fit("bbbb{"-bbbb".repeat(7)}/ABCD-EFGH")
    == "RBBB-GRRb-bGGr-rbbg-brrr-rggR-gBBG-BRRb/ABCD-EFGH"
}

test "a plan that isn't full can't be fitted" { expect after_fit("bbbb/Ax") == "bbbb/Ax" }

// A tile's letter, and which of its edges, going clockwise from 0 at the top.
type TileEdge = (u8, Int)

// A slow model, which works on a link's letters. It lists the ties, and follows them from each new
// edge.
fn model_fit(sketch: Sketch) -> Sketch {
  var words = sketch.words.map(word => word.bytes.list())
  for (near, far, dx, dy) in [(1, 3, 1, 0), (2, 0, 0, 1)] {
    var ties = List<(TileEdge, TileEdge)>()
    for y, row in sketch.rows {
      for x in 0..row.size {
        next_row = sketch.rows[(y + dy) % sketch.rows.size]
        ties.push(((row[x], near), (next_row[(x + dx) % row.size], far)))
      }
    }

    var painted = List<TileEdge>(), turn = 0
    for (start, _) in ties {
      if painted.has(start) { continue }
      for (letter, edge) in reached_from(start, ties) {
        words[letter - 'A'][edge] = if edge == near { "BRGbrg"[turn] } else { "brgBRG"[turn] }
        painted.push((letter, edge))
      }

      turn = (turn + 1) % 6
    }
  }

  Sketch { ..sketch, words: words.map(word => word.utf8_lossy()) }
}

fn reached_from(start: TileEdge, ties: [(TileEdge, TileEdge)]) -> List<TileEdge> {
  var group: List<TileEdge> = [start]
  while ties.first_where(((one, other)) => group.has(one) != group.has(other)) is some(tie) {
    group.push(if group.has(tie.0) { tie.1 } else { tie.0 })
  }

  group
}

test "a fit agrees with a model, repeats, and is left alone by another" (seed: u32) {
  sketch = random_sketch(seed, "BbRrGg", false)
  fitted_code = after_fit(sketch.to_code())
  expect fitted_code == model_fit(sketch).to_code()
  expect repeats(design_of(fitted_code)) and after_fit(fitted_code) == fitted_code
}
