// What the workbench can tell the player without a search.
import ./block { Block }
import ./tile { Side, Tile, opposite }

// No tile of the set, not even this one, can lie against this side of it.
pub fn is_unmatched(tiles: [Tile], tile: Tile, side: Side) -> Bool {
  claim result == every other in tiles { other.edge(opposite(side)) != tile.edge(side).flipped() }

  not tiles.any(other => tile.accepts(side, other))
}

pub fn first_unmatched(tiles: [Tile]) -> (Int, Side)? {
  claim if result is some((index, side)) {
    0 <= index < tiles.size and is_unmatched(tiles, tiles[index], side)
  } else {
    every tile in tiles {
      every side: Side { not is_unmatched(tiles, tile, side) }
    }
  }

  for index, tile in tiles {
    for side in Side.all {
      if is_unmatched(tiles, tile, side) { return (index, side) }
    }
  }

  none
}

// The workbench says that a tile with an unmatched edge can't be in a block, and it never is.
pub proof fn unmatched_tiles_are_never_used(block: Block, cell: Int, side: Side) {
  require 0 <= cell < block.cells.size
  claim not is_unmatched(block.tiles, block.tiles[block.cells[cell]], side)
}
