import ./helpers { tiles_of }

test "a checkerboard fills the oval" {
  patch = DryRun(tiles_of("BBrr-RRbb"))
  expect patch.gaps.is_empty() and patch.laid.size == oval().size
  expect patch.laid.all((spot, index) => index == (spot.x + spot.y).floor_mod(2))
}

test "a tile that fits nothing lies alone, with a gap on each side" {
  patch = DryRun(tiles_of("bbbb"))
  expect patch.laid.size == 1
  expect patch.gaps.map(spot => (spot.x, spot.y)) == [(0, -1), (-1, 0), (1, 0), (0, 1)]
}

test "a useless first tile doesn't spoil the patch" {
  expect DryRun(tiles_of("gggg-BRbr")).gaps.is_empty()
}
