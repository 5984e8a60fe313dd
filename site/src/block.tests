import ./helpers { tiles_of }

test "a block repeats on both sides of the origin" {
  block = Block(tiles_of("BRbb-BGbr-BBbg"), Shape { width: 3, height: 1 }, [0, 1, 2])
  expect List.filled_by(8, x => block.index_at(x - 4, -7)) == [2, 0, 1, 2, 0, 1, 2, 0]
}
