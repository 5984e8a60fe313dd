// Two tiles are copies when all four of their edges are the same, as they now face.
import ./tile { Tile }

// The tiles that have no copy before them, in the order in which they stand.
spec fn firsts(tiles: [Tile]) -> [Tile] {
  last = tiles.last() else return []
  earlier = tiles[..tiles.size - 1]
  if earlier.has(last) { firsts(earlier) } else { firsts(earlier) + [last] }
}

pub fn without_copies(tiles: [Tile]) -> List<Tile> {
  claim result == firsts(tiles)
  claim every tile: Tile { result.has(tile) == tiles.has(tile) }
  claim if tiles.all_distinct(tile => tile) { result == tiles }

  var kept = List<Tile>()
  for tile in tiles { kept.push_unique(tile) }
  kept
}

pub proof fn a_later_copy_is_left_out(tiles: [Tile], at: Int, others: [Tile]) {
  require 0 <= at < tiles.size and tiles[..at].has(tiles[at])
  require others == tiles.without(at)
  claim without_copies(tiles) == without_copies(others)

  if at < others.size {
    a_later_copy_is_left_out(tiles[..tiles.size - 1], at, others[..others.size - 1])
  }
}
