import ./helpers { Sketch, design_of, random_sketch }

fn summary_of(code: Str) -> Text { summary(design_of(code)) }

test summary_of {
  "BRbg-GBgr-RGrb"             => "9 empty, 0 clashes"
  "BRbg-GBgr-RGrb/ABC-ABC-ABC" => "Your plan repeats. He may still find a smaller block."
  "BRbg-GBgr-RGrb/AB-AB-AB"    => "0 empty, 3 clashes"
  "BRbg-GBgr-RGrb/ABx-ABx-ABx" => "3 empty, 0 clashes"
  "BRbg-GBgr-RGrb/A"           => "0 empty, 1 clash"
  "BRbg-GBgr-RGrb/AAx-xxx"     => "4 empty, 1 clash"
  "BRbg-GBgr-RGrb/ABC-BCA-CAB" => "0 empty, 9 clashes"
  "bbbb/A"                     => "0 empty, 2 clashes"
  "bbbb/x"                     => "1 empty, 0 clashes"
  "BRbr/A"                     => "Your plan repeats. He may still find a smaller block."
}

// The letter of one edge of the tile at (x, y), where edges go clockwise from 0 at the top.
fn edge_at(sketch: Sketch, x: Int, y: Int, edge: Int) -> u8? {
  row = sketch.rows[y.floor_mod(sketch.rows.size)]
  letter = row[x.floor_mod(row.size)]
  if letter == 'x' { none } else { sketch.words[letter - 'A'][edge] }
}

test "clashes agree with a model that reads a link's letters" (seed: u32, has_gaps: Bool) {
  sketch = random_sketch(seed, each("Bb", "BbRrGg"), has_gaps)
  design = design_of(sketch.to_code())
  var ends = 0
  for y, row in sketch.rows {
    for x in 0..row.size {
      for edge, (dx, dy) in [(0, -1), (1, 0), (0, 1), (-1, 0)] {
        // A capital is 32 away from its small letter.
        is_clash = edge_at(sketch, x, y, edge) is some(here)
          and edge_at(sketch, x + dx, y + dy, (edge + 2) % 4) is some(there)
          and here ^ there != 32
        expect has_clash(design, y * row.size + x, Side.all[edge]) == is_clash
        if is_clash { ends += 1 }
      }
    }
  }

  expect 2 * clash_count(design) == ends
  expect repeats(design) == (ends == 0 and not sketch.to_code().has('x'))
}
