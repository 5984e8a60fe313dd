test "a code reads back as the tiles that it was written from" (first: Tile, rest: List<Tile>) {
  var tiles = copy rest
  tiles.insert(0, first)
  expect read(write(tiles)) == tiles
}

test "the letters go clockwise from the top" {
  tile = Tile {
    top: Edge { glaze: :blue, facing: :tab },
    right: Edge { glaze: :red, facing: :notch },
    bottom: Edge { glaze: :gold, facing: :tab },
    left: Edge { glaze: :blue, facing: :notch },
  }

  expect write([tile, tile]) == "BrGb-BrGb"
}

test "a damaged code is refused" {
  expect read(each("", "BRb", "BRbrr", "BRbx", "BRbr-", "BRbr BRbr", "BRé")) is none
}
