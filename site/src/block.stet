// A block is a rectangle of tiles that can repeat in every direction.
import ./shape { Shape, neighbors_touch }
import ./tile { Side, Tile }

// Each cell holds the position of one of the tiles, and that tile matches all four of its
// neighbors, whether they're inside the block or across its opposite side.
pub spec fn is_block(tiles: [Tile], shape: Shape, cells: [Int]) -> Bool {
  cells.size == shape.area()
    and (every cell in 0..cells.size { 0 <= cells[cell] < tiles.size })
    and every cell in 0..cells.size {
      every side: Side {
        tiles[cells[cell]].accepts(side, tiles[cells[shape.neighbor(cell, side)]])
      }
    }
}

// No arrangement of these tiles is a block of this shape.
pub spec fn is_ruled_out(tiles: [Tile], shape: Shape) -> Bool {
  every cells: List<Int> { not is_block(tiles, shape, cells) }
}

pub type Block {
  pub readonly tiles: List<Tile>,
  pub readonly shape: Shape,
  pub readonly cells: List<Int>,
}
  claim is_block(@tiles, @shape, @cells)

pub fn Block.new(tiles: [Tile], shape: Shape, cells: [Int]) -> Block {
  proved require is_block(tiles, shape, cells)

  Block { tiles, shape, cells }
}

// The position in `tiles` of the tile that's at (x, y) on a floor of this block.
pub fn Block.index_at(self, x: Int, y: Int) -> Int {
  claim 0 <= result < @tiles.size

  @cells[@shape.cell_at(x, y)]
}

// However far a block spreads, no two tiles clash where they meet.
pub proof fn floor_has_no_clash(block: Block, x: i32, y: i32) {
  spec here = block.tiles[block.index_at(x, y)]
  spec beside = block.tiles[block.index_at(x + 1, y)]
  spec below = block.tiles[block.index_at(x, y + 1)]
  claim here.right.glaze == beside.left.glaze and here.right.facing != beside.left.facing
  claim here.bottom.glaze == below.top.glaze and here.bottom.facing != below.top.facing

  neighbors_touch(block.shape, x, y, :right)
  neighbors_touch(block.shape, x, y, :bottom)
}
