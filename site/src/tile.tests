import ./helpers { tiles_of }

test "a tab matches only a notch of its own glaze" {
  blue_tab = Edge { glaze: :blue, facing: :tab }
  expect blue_tab.matches(Edge { glaze: :blue, facing: :notch })
  expect not blue_tab.matches(blue_tab)
  expect not blue_tab.matches(Edge { glaze: :red, facing: :notch })
}

test "a neighbor is judged by the edge that touches" {
  tiles = tiles_of("BRBB-GGGr")
  expect Side.all.filter(side => tiles[0].accepts(side, tiles[1])) == [:right]
  expect Side.all.filter(side => tiles[1].accepts(side, tiles[0])) == [:left]
}

test "a turn moves each edge one side clockwise" {
  expect tiles_of("BRGb")[0].turned() == tiles_of("bBRG")[0]
}
