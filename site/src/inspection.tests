import ./helpers { endless_code, tiles_of }
import ./tile { Edge, Glaze }

test "a checkerboard scores 4, once the six shapes before it are ruled out" {
  inspection = inspect(tiles_of("BBrr-RRbb"))
  expect inspection.verdict().score() == 4
  expect inspection.ruled_out().map(shape => shape.area()) == [1, 2, 2, 3, 3, 4]
}

test "of two blocks with the same area, he finds the wider" {
  (tall, wide) = ("RBbb-BBrb", "GRgg-GGgr")
  expect inspect(tiles_of(tall)).search.block()?.shape == Shape { width: 1, height: 2 }
  expect inspect(tiles_of("{tall}-{wide}")).search.block()?.shape == Shape { width: 2, height: 1 }
}

test "the very last shape can be the smallest" {
  expect inspect(tiles_of("bBRR-RBbB-rrrb-BRBB-bbBb-Bbbr")).verdict().score() == 36
}

test "tiles that never match make no block, and no score" {
  inspection = inspect(tiles_of("BBBB"))
  expect inspection.verdict() is :no_block and inspection.verdict().score() is none
  expect inspection.ruled_out().size == 36
}

test "he's undecided at every step before the last" {
  var inspection = Inspection(tiles_of(each("BBrr-RRbb", "BBBB")))
  while inspection.can_go_on() {
    expect inspection.verdict() is :undecided and inspection.verdict().score() is none
    inspection.advance(1)
  }

  expect inspection.verdict() is not :undecided
}

test "a search that outlasts his shift is undecided" {
  inspection = inspect(tiles_of(endless_code))
  expect inspection.steps == steps_in_a_shift and not inspection.can_go_on()
  expect inspection.verdict() is :undecided
}

// A slow model, which counts through every arrangement and shares no code with the search.
fn has_block(tiles: [Tile], width: Int, height: Int) -> Bool {
  for number in 0..Int(tiles.size).pow(width * height) {
    grid =
      List.filled_by(width * height, cell => tiles[number / Int(tiles.size).pow(cell) % tiles.size])
    if repeats(grid, width, height) { return true }
  }

  false
}

fn repeats(grid: [Tile], width: Int, height: Int) -> Bool {
  for y in 0..height {
    for x in 0..width {
      here = grid[y * width + x]
      if not locks(here.right, grid[y * width + (x + 1) % width].left) { return false }
      if not locks(here.bottom, grid[(y + 1) % height * width + x].top) { return false }
    }
  }

  true
}

fn locks(a: Edge, b: Edge) -> Bool {
  a.glaze == b.glaze and (a.facing == :tab) == (b.facing == :notch)
}

test "a 7 × 2 is too long for his ruler, so it doesn't stop a 4 × 4 from being his smallest" {
  tiles = tiles_of("BrBR-bBbR-BrbB-bbbb-BRBB-bBBR-BBBr-brbr")
  expect repeats([0, 0, 0, 1, 3, 4, 7, 7, 1, 3, 4, 6, 3, 4].map(index => tiles[index]), 7, 2)
  expect inspect(tiles).verdict().score() == 16
}

// With facings that always suit each other, generated tiles often make a block.
fn easy_tile(glazes: [Glaze; 4]) -> Tile {
  Tile {
    top: Edge { glaze: glazes[0], facing: :tab },
    right: Edge { glaze: glazes[1], facing: :tab },
    bottom: Edge { glaze: glazes[2], facing: :notch },
    left: Edge { glaze: glazes[3], facing: :notch },
  }
}

test "he agrees with the slow model about small shapes" (easy: [[Glaze; 4]; 3], other: Tile) {
  tiles = easy.map(easy_tile) + [other]
  inspection = inspect(tiles)
  for shape in inspection.ruled_out() {
    if shape.area() <= 4 { expect not has_block(tiles, shape.width, shape.height) }
  }

  if inspection.verdict_on(tiles) is :smallest(finding) {
    shape = finding.block.shape
    expect repeats(finding.block.cells.map(index => tiles[index]), shape.width, shape.height)
  }
}

test "a set without copies is searched in the order in which it stands, at no extra cost" {
  expect inspect(tiles_of("GbGB-bbRB-RbBg-GbrB-bbrB-gGBB-RbGB")).steps == 2_999_986
}

// README.md puts this to the owner.
test "removing the first of two copies reorders the tiles, which can outlast his shift" {
  others = "GbGB-GbrB-RbBg-bbRB-bbrB-gGBB"
  expect inspect(tiles_of("RbGB-{others}-RbGB")).verdict().score() == 25
  expect inspect(tiles_of("RbGB-{others}")).verdict().score() == 25
  expect inspect(tiles_of("{others}-RbGB")).verdict() is :undecided
}
