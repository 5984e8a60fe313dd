import ./helpers { tiles_of }

// Each of B, R and G stands for a tile.
fn rack(letters: Str) -> List<Tile> {
  tiles_of(letters.bytes.map(letter => "{Char(letter)}bbb").join("-"))
}

fn followed(held: Int, before: Str, after: Str) -> Int {
  follow(held, rack(before), rack(after), :unknown)
}

test "the hand is on the very same copy wherever that can be told" {
  expect followed(1, "BRR", "RR") == 0 and followed(0, "RR", "BRR") == 1
  expect followed(2, "RBR", "BR") == 1 and followed(1, "BR", "RBR") == 2
}

test "a copy that comes or goes beside the tile in hand leaves one of them in hand" {
  expect followed(1, "RRB", "RB") == 0 and followed(0, "RRB", "RB") == 0
  expect followed(1, "BR", "BRR") == 1
}

test "the hand keeps its letter, or the last, if its tile has gone or more than one has changed" {
  expect followed(1, "BRG", "BG") == 1 and followed(2, "BRG", "BR") == 1
  expect followed(1, "BRG", "RB") == 1 and followed(2, "BRG", "G") == 0
}

test "a removal that's known leaves the very same copy in hand, and an adoption the same letter" {
  (before, after) = (rack("RRRB"), rack("RRB"))
  expect [0, 1, 2].map(removed => follow(1, before, after, :change(:remove(removed)))) == [0, 1, 1]
  expect [2, 3].map(held => follow(held, rack("GBRR"), rack("BRR"), :adoption)) == [2, 2]
}
