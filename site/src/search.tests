import ./helpers { tiles_of }

fn run(tiles: [Tile], shape: Shape) -> List<Int>? {
  var search = Search(tiles, shape)
  while not search.is_exhausted() {
    if search.block() is some(found) { return found.cells }
    search.step()
  }

  none
}

test "a checkerboard is found in even shapes alone" {
  tiles = tiles_of("BBrr-RRbb")
  expect run(tiles, Shape { width: 4, height: 2 }) == [0, 1, 0, 1, 1, 0, 1, 0]
  expect run(tiles, Shape { width: 3, height: 2 }) is none
  expect run(tiles, Shape { width: 2, height: 3 }) is none
}

test "a tile that leads nowhere is lifted again" {
  expect run(tiles_of("BGbb-BRbb-BBbr"), Shape { width: 2, height: 1 }) == [1, 2]
}

test "a lone tile has to match itself both ways" {
  expect run(tiles_of("BRBr-BRbR-BRbr"), Shape { width: 1, height: 1 }) == [2]
}

test "no tiles make no block" (shape: Shape) { expect run([], shape) is none }
