import ./helpers { endless_code, just_in_time_code, par_codes, six_tiles, tiles_of, too_late_code }
import ./shape { largest, smallest_first }
import ./tile { Edge, Glaze }

test "a checkerboard scores 4, once the six shapes before it are ruled out" {
  inspection = inspect(tiles_of("BBrr-RRbb"))
  expect inspection.verdict().score() == 4
  expect inspection.ruled_out().map(shape => shape.area()) == [1, 2, 2, 3, 3, 4]
}

test "of two blocks with the same area, he finds the wider" {
  (tall, wide) = ("RBbb-BBrb", "GRgg-GGgr")
  expect inspect(tiles_of(tall)).search.block()?.shape == Shape { width: 1, height: 2 }
  expect inspect(tiles_of("{tall}-{wide}")).search.block()?.shape == Shape { width: 2, height: 1 }
}

test "the very last shape can be the smallest" {
  expect inspect(tiles_of("bBRR-RBbB-rrrb-BRBB-bbBb-Bbbr")).verdict().score() == 36
}

test "tiles that never match make no block, and no score" {
  inspection = inspect(tiles_of("BBBB"))
  expect inspection.verdict() is :no_block and inspection.verdict().score() is none
  expect inspection.ruled_out().size == 36
}

test "he's undecided at every step before the last" {
  var inspection = Inspection(tiles_of(each("BBrr-RRbb", "BBBB")))
  while inspection.can_go_on() {
    expect inspection.verdict() is :undecided and inspection.verdict().score() is none
    inspection.advance(1)
  }

  expect inspection.verdict() is not :undecided
}

test "a search that outlasts his shift is undecided" {
  inspection = inspect(tiles_of(endless_code))
  expect inspection.steps == steps_in_a_shift and not inspection.can_go_on()
  expect inspection.verdict() is :undecided
}

// A slow model, which counts through every arrangement and shares no code with the search.
fn has_block(tiles: [Tile], width: Int, height: Int) -> Bool {
  for number in 0..Int(tiles.size).pow(width * height) {
    grid =
      List.filled_by(width * height, cell => tiles[number / Int(tiles.size).pow(cell) % tiles.size])
    if repeats(grid, width, height) { return true }
  }

  false
}

fn repeats(grid: [Tile], width: Int, height: Int) -> Bool {
  for y in 0..height {
    for x in 0..width {
      here = grid[y * width + x]
      if not locks(here.right, grid[y * width + (x + 1) % width].left) { return false }
      if not locks(here.bottom, grid[(y + 1) % height * width + x].top) { return false }
    }
  }

  true
}

fn locks(a: Edge, b: Edge) -> Bool {
  a.glaze == b.glaze and (a.facing == :tab) == (b.facing == :notch)
}

test "a 7 × 2 is too long for his ruler, so it doesn't stop a 4 × 4 from being his smallest" {
  tiles = tiles_of("BrBR-bBbR-BrbB-bbbb-BRBB-bBBR-BBBr-brbr")
  expect repeats([0, 0, 0, 1, 3, 4, 7, 7, 1, 3, 4, 6, 3, 4].map(index => tiles[index]), 7, 2)
  expect inspect(tiles).verdict().score() == 16
}

// With facings that always suit each other, generated tiles often make a block.
fn easy_tile(glazes: [Glaze; 4]) -> Tile {
  Tile {
    top: Edge { glaze: glazes[0], facing: :tab },
    right: Edge { glaze: glazes[1], facing: :tab },
    bottom: Edge { glaze: glazes[2], facing: :notch },
    left: Edge { glaze: glazes[3], facing: :notch },
  }
}

test "he agrees with the slow model about small shapes" (easy: [[Glaze; 4]; 3], other: Tile) {
  tiles = easy.map(easy_tile) + [other]
  inspection = inspect(tiles)
  for shape in inspection.ruled_out() {
    if shape.area() <= 4 { expect not has_block(tiles, shape.width, shape.height) }
  }

  if inspection.verdict_on(tiles) is :smallest(finding) {
    shape = finding.block.shape
    expect repeats(finding.block.cells.map(index => tiles[index]), shape.width, shape.height)
  }
}

test "a set without copies is searched in the order in which it stands, at no extra cost" {
  expect inspect(tiles_of(just_in_time_code)).steps == 2_999_986
}

// README.md gives this example among its limits.
test "removing the first of two copies reorders the tiles, which can outlast his shift" {
  others = "GbGB-GbrB-RbBg-bbRB-bbrB-gGBB"
  expect inspect(tiles_of("RbGB-{others}-RbGB")).verdict().score() == 25
  expect inspect(tiles_of("RbGB-{others}")).verdict().score() == 25
  expect inspect(tiles_of("{others}-RbGB")).verdict() is :undecided
}

// The shapes that he settles, in turn, written as 10 × width + height.
fn shapes_tried(code: Str, width: Int, height: Int) -> List<Int> {
  var inspection = Inspection(tiles_of(code), Shape { width, height }), tried = List<Int>()
  while inspection.can_go_on() {
    inspection.advance(1)
    shape = inspection.search.shape
    if inspection.search.is_settled() { tried.push(10 * shape.width + shape.height) }
  }

  tried
}

test "he tries the chosen shape first, and never again" {
  (stripes, checks) = ("BRbg-GBgr-RGrb", "BBrr-RRbb")
  expect shapes_tried(stripes, 2, 2) == [22, 11, 21, 12, 31]
  expect shapes_tried(stripes, 2, 1) == [21, 11, 12, 31]
  expect shapes_tried(stripes, 1, 1) == [11, 21, 12, 31]
  expect shapes_tried(stripes, 6, 6) == [66, 11, 21, 12, 31]
  expect shapes_tried(checks, 2, 2) == [22, 11, 21, 12, 31, 13, 41]
  expect shapes_tried("RbrB", 1, 1) == [11]
}

test "a block of the chosen shape earns nothing until every shape before it is ruled out" {
  var inspection = Inspection(tiles_of("BBrr-RRbb"), Shape { width: 2, height: 2 })
  while inspection.ruled_out().size < 6 {
    expect inspection.verdict() is :undecided
    inspection.advance(1)
  }

  expect inspection.verdict().score() == 4
}

// The book finds its floors again with no chosen shape, so it mustn't need more steps.
test "whichever shape is chosen, he finds the usual floor, and in no fewer steps" {
  set_time_limit(120s)
  tiles = tiles_of(each(par_codes[..15] + ["bbbb", "BRbg-GBgr", six_tiles]))
  usual = inspect(tiles)
  for shape in smallest_first() {
    inspection = inspect(tiles, shape)
    expect inspection.verdict() == usual.verdict()
    if usual.search.shape == shape or usual.ruled_out().has(shape) {
      expect inspection.steps == usual.steps
      expect inspection.ruled_out().sorted_by(other => other.rank()) == usual.ruled_out()
    } else {
      expect inspection.steps > usual.steps
    }
  }
}

test "the chosen shape comes out of the same shift" {
  set_time_limit(120s)
  (just_in_time, too_late) = (tiles_of(just_in_time_code), tiles_of(too_late_code))
  five = Shape { width: 5, height: 5 }
  expect inspect(just_in_time, five).steps == 2_999_986
  expect inspect(just_in_time, five).verdict().score() == 25
  expect inspect(just_in_time, largest).verdict() is :undecided
  expect inspect(too_late, five).verdict() is :undecided
}
