// The hunt for a block of one shape. It lays tiles in reading order, and lifts the last one when
// nothing fits. It goes a step at a time, so that the page can show it and stop it.
import ./block { Block, is_block, is_ruled_out }
import ./shape { Shape }
import ./tile { Side, Tile }

// The tiles that are laid so far match each other, across the shape's opposite sides too.
spec fn is_sound(tiles: [Tile], shape: Shape, laid: [Int]) -> Bool {
  laid.size <= shape.area()
    and (every cell in 0..laid.size { 0 <= laid[cell] < tiles.size })
    and every cell in 0..laid.size {
      every side: Side {
        other = shape.neighbor(cell, side)
        if other < laid.size { tiles[laid[cell]].accepts(side, tiles[laid[other]]) }
      }
    }
}

spec fn agree_before(end: Int, cells: [Int], laid: [Int]) -> Bool {
  end <= cells.size and end <= laid.size and every cell in 0..end { cells[cell] == laid[cell] }
}

// Arrangements are tried in dictionary order, and this one doesn't come before `laid` + `next`.
spec fn is_ahead(cells: [Int], laid: [Int], next: Int) -> Bool {
  every cell in 0..cells.size {
    if agree_before(cell, cells, laid) {
      cells[cell] >= if cell < laid.size { laid[cell] } else { next }
    }
  }
}

pub type Search {
  pub readonly tiles: List<Tile>,
  pub readonly shape: Shape,
  pub readonly laid: List<Int> = [],
  // The tile to try in the first empty cell.
  next: Int = 0,
}
  claim 0 <= @next <= @tiles.size
  claim is_sound(@tiles, @shape, @laid)
  // The search has never passed over a block.
  claim every cells: List<Int> {
    if is_block(@tiles, @shape, cells) { is_ahead(cells, @laid, @next) }
  }

pub fn Search.new(tiles: [Tile], shape: Shape) -> Search { Search { tiles, shape } }

pub fn Search.block(self) -> Block? {
  claim (result is none) == (@laid.size < @shape.area())
  claim if result is some(found) { found.tiles == @tiles and found.shape == @shape }

  if @laid.size == @shape.area() { Block(@tiles, @shape, @laid) } else { none }
}

pub fn Search.is_exhausted(self) -> Bool {
  claim if result { is_ruled_out(@tiles, @shape) }

  @laid.is_empty() and @next == @tiles.size
}

// It has a block, or has shown that there's none.
pub fn Search.is_settled(self) -> Bool { @laid.size == @shape.area() or @is_exhausted() }

// The tile that's in a cell, or for the first empty cell, the one to try there.
spec fn Search.choice(self, cell: Int) -> Int {
  if cell < @laid.size { @laid[cell] } else { @next }
}

// In dictionary order, this search has got further than `earlier`: it has a later choice in the
// first cell where they differ, or it has the same choices and more.
pub spec fn Search.is_past(self, earlier: Search) -> Bool {
  any cell in 0..min(@laid.size, earlier.laid.size) + 1 {
    is_later = @choice(cell) > earlier.choice(cell)
    is_longer = cell == earlier.laid.size and cell < @laid.size and @laid[cell] == earlier.next
    agree_before(cell, @laid, earlier.laid) and (is_later or is_longer)
  }
}

// So a search that gets further at each step never comes back to where it has been.
pub proof fn progress_adds_up(first: Search, second: Search, third: Search) {
  claim not first.is_past(first)
  claim if second.is_past(first) and third.is_past(second) { third.is_past(first) }
}

// Tries one tile, or lifts one.
pub fn Search.step(edit self) {
  require @laid.size < @shape.area()
  claim @tiles == old @tiles and @shape == old @shape
  claim if not old @is_exhausted() { @is_past(old self) }

  if @next == @tiles.size {
    // Every tile has been tried here, so no block begins with what's laid.
    prove every cells: List<Int> {
      if is_block(@tiles, @shape, cells) {
        cells[@laid.size] < @next and not agree_before(@laid.size, cells, @laid)
      }
    }

    lifted = @laid.pop() else return
    @next = lifted + 1
  } else if @next_fits() {
    @laid.push(@next)
    @next = 0
  } else {
    @next += 1
  }
}

fn Search.next_fits(self) -> Bool {
  @next_fits_on(:left) and @next_fits_on(:top) and @next_fits_on(:right) and @next_fits_on(:bottom)
}

fn Search.next_fits_on(self, side: Side) -> Bool {
  cell = @laid.size
  other = @shape.neighbor(cell, side)
  if other > cell { return true }

  // In a shape that's one tile wide or high, a tile has to match itself.
  @tiles[@next].accepts(side, @tiles[if other == cell { @next } else { @laid[other] }])
}
