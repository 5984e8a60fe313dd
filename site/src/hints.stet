// What the workbench can tell the player without a search.
import ./block { Block }
import ./tile { Side, Tile }

// No tile of the set, not even this one, can lie against this side of it.
pub fn is_unmatched(tiles: [Tile], tile: Tile, side: Side) -> Bool {
  not tiles.any(other => tile.accepts(side, other))
}

pub fn first_unmatched(tiles: [Tile]) -> (Int, Side)? {
  for index, tile in tiles {
    for side in Side.all {
      if is_unmatched(tiles, tile, side) { return (index, side) }
    }
  }

  none
}

// The workbench says that a tile with an unmatched edge can't be in a block, and it never is.
pub proof fn unmatched_tiles_are_never_used(block: Block, cell: Int, side: Side) {
  require 0 <= cell < block.cells.size
  claim not is_unmatched(block.tiles, block.tiles[block.cells[cell]], side)
}
