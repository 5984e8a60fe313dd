test "a corner's neighbors wrap around to the opposite sides" {
  shape = Shape { width: 4, height: 3 }
  expect Side.all.map(side => shape.neighbor(0, side)) == [8, 1, 4, 3]
  expect Side.all.map(side => shape.neighbor(11, side)) == [7, 8, 3, 10]
}

test "cells lie in reading order" {
  spots = [0, 3, 4, 11].map(cell => Shape { width: 4, height: 3 }.spot_of(cell))
  expect spots.map(spot => (spot.x, spot.y)) == [(0, 0), (3, 0), (0, 1), (3, 2)]
}

test "a lone cell is its own neighbor" (side: Side) {
  expect Shape { width: 1, height: 1 }.neighbor(0, side) == 0
}

test "shapes are listed by area, and then widest first" {
  labels = smallest_first().map(shape => shape.label().replace("\u{a0}", " "))
  expect labels.size == 36
  expect labels[..8].join(", ") == "1 × 1, 2 × 1, 1 × 2, 3 × 1, 1 × 3, 4 × 1, 2 × 2, 1 × 4"
  expect labels[33..].join(", ") == "6 × 5, 5 × 6, 6 × 6"
}
