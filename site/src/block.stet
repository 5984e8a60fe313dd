// A block is a rectangle of tiles that can repeat in every direction.
import ./shape { Shape, neighbors_are_mutual, neighbors_touch }
import ./tile { Side, Tile }

// Each cell holds the position of one of the tiles, and that tile matches all four of its
// neighbors, whether they're inside the block or across its opposite side.
pub spec fn is_block(tiles: [Tile], shape: Shape, cells: [Int]) -> Bool {
  cells.size == shape.area()
    and (every cell in 0..cells.size { 0 <= cells[cell] < tiles.size })
    and every cell in 0..cells.size {
      every side: Side {
        tiles[cells[cell]].accepts(side, tiles[cells[shape.neighbor(cell, side)]])
      }
    }
}

// No arrangement of these tiles is a block of this shape.
pub spec fn is_ruled_out(tiles: [Tile], shape: Shape) -> Bool {
  every cells: List<Int> { not is_block(tiles, shape, cells) }
}

pub type Block {
  pub readonly tiles: List<Tile>,
  pub readonly shape: Shape,
  pub readonly cells: List<Int>,
}
  claim is_block(@tiles, @shape, @cells)

pub fn Block.new(tiles: [Tile], shape: Shape, cells: [Int]) -> Block {
  proved require is_block(tiles, shape, cells)

  Block { tiles, shape, cells }
}

// The position in `tiles` of the tile that's at (x, y) on a floor of this block.
pub fn Block.index_at(self, x: Int, y: Int) -> Int {
  claim 0 <= result < @tiles.size

  @cells[@shape.cell_at(x, y)]
}

// The same block, made from another list of the same tiles. Each cell names the first that will do.
pub fn Block.made_from(self, tiles: [Tile]) -> Block {
  proved require every tile in @tiles { tiles.has(tile) }
  claim never panics
  claim result.tiles == tiles and result.shape == @shape
  claim every cell, index in result.cells {
    tiles[index] == @tiles[@cells[cell]] and not tiles[..index].has(tiles[index])
  }

  cells = @cells.map(index => tiles.find(@tiles[index]) else panic("a block's tile is missing"))
  Block(tiles, @shape, cells)
}

// Only which tiles there are matters to a size, and not their order or how often each is listed.
pub proof fn stays_ruled_out(tiles: [Tile], others: [Tile], shape: Shape) {
  require every tile in others { tiles.has(tile) }
  claim if is_ruled_out(tiles, shape) { is_ruled_out(others, shape) }

  prove every cells: List<Int> {
    if is_block(others, shape, cells) {
      is_block(tiles, shape, cells.map(index => tiles.find(others[index]) else 0))
    }
  }
}

// However far a block spreads, no two tiles clash where they meet.
pub proof fn floor_has_no_clash(block: Block, x: i32, y: i32) {
  spec here = block.tiles[block.index_at(x, y)]
  spec beside = block.tiles[block.index_at(x + 1, y)]
  spec below = block.tiles[block.index_at(x, y + 1)]
  claim here.right.glaze == beside.left.glaze and here.right.facing != beside.left.facing
  claim here.bottom.glaze == below.top.glaze and here.bottom.facing != below.top.facing

  neighbors_touch(block.shape, x, y, :right)
  neighbors_touch(block.shape, x, y, :bottom)
}

// The brief's rule for one place in a grid: its tile matches those to its right and below it, which
// at the rim are on the opposite side. It's kept apart from `is_block` and its helpers, to check
// them.
spec fn matches_at(tiles: [Tile], shape: Shape, cells: [Int], x: Int, y: Int) -> Bool {
  here = tiles[cells[y * shape.width + x]]
  beside = tiles[cells[y * shape.width + (x + 1) % shape.width]]
  below = tiles[cells[(y + 1) % shape.height * shape.width + x]]
  here.right.glaze == beside.left.glaze
    and here.right.facing != beside.left.facing
    and here.bottom.glaze == below.top.glaze
    and here.bottom.facing != below.top.facing
}

// This is how the frame and the book lay a block's cells out.
pub proof fn every_block_is_a_matching_grid(block: Block, x: Int, y: Int) {
  require 0 <= x < block.shape.width and 0 <= y < block.shape.height
  claim block.cells.size == block.shape.width * block.shape.height
  claim matches_at(block.tiles, block.shape, block.cells, x, y)

  neighbors_by_row_and_column(block.shape, y * block.shape.width + x)
}

// If `is_block` asked for more than the brief does, a size could be ruled out that has a block.
pub proof fn every_matching_grid_is_a_block(tiles: [Tile], shape: Shape, cells: [Int]) {
  require cells.size == shape.width * shape.height
  require every index in cells { 0 <= index < tiles.size }
  require every y in 0..shape.height {
    every x in 0..shape.width { matches_at(tiles, shape, cells, x, y) }
  }

  claim is_block(tiles, shape, cells)

  prove every cell in 0..cells.size {
    tiles[cells[cell]].accepts(:right, tiles[cells[shape.neighbor(cell, :right)]])
      and tiles[cells[cell]].accepts(:bottom, tiles[cells[shape.neighbor(cell, :bottom)]])
  } by {
    neighbors_by_row_and_column(shape, cell)
    prove matches_at(tiles, shape, cells, cell % shape.width, cell / shape.width)
  }

  two_sides_are_enough(tiles, shape, cells)
}

// Every cell's tile matches its neighbor's on that side.
pub spec fn matches_on(side: Side, tiles: [Tile], shape: Shape, cells: [Int]) -> Bool {
  every cell in 0..cells.size {
    tiles[cells[cell]].accepts(side, tiles[cells[shape.neighbor(cell, side)]])
  }
}

// A cell's left and top sides are its neighbors' right and bottom ones.
pub proof fn two_sides_are_enough(tiles: [Tile], shape: Shape, cells: [Int]) {
  require cells.size == shape.area() and every index in cells { 0 <= index < tiles.size }
  require matches_on(:right, tiles, shape, cells) and matches_on(:bottom, tiles, shape, cells)
  claim is_block(tiles, shape, cells)

  prove every cell in 0..cells.size {
    tiles[cells[cell]].accepts(:left, tiles[cells[shape.neighbor(cell, :left)]])
      and tiles[cells[cell]].accepts(:top, tiles[cells[shape.neighbor(cell, :top)]])
  } by {
    neighbors_are_mutual(shape, cell, :left)
    neighbors_are_mutual(shape, cell, :top)  // The same goes for the cell above.
  }
}

proof fn neighbors_by_row_and_column(shape: Shape, cell: Int) {
  require 0 <= cell < shape.area()

  spec x = cell % shape.width
  spec y = cell / shape.width
  claim 0 <= x < shape.width and 0 <= y < shape.height and cell == y * shape.width + x
  claim shape.neighbor(cell, :right) == y * shape.width + (x + 1) % shape.width
  claim shape.neighbor(cell, :bottom) == (y + 1) % shape.height * shape.width + x
}
