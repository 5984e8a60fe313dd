// The floor that the player is aiming at: a grid whose cells each name a tile, or are empty.
import ./shape { Length, Shape }

// The cells are in reading order. A laid one holds its tile's position on the workbench.
pub type Plan { pub readonly shape: Shape, pub readonly cells: List<Int?> }
  claim @cells.size == @shape.area()

pub fn Plan.new(shape: Shape, cells: [Int?]) -> Plan {
  require cells.size == shape.area()

  Plan { shape, cells }
}

pub fn Plan.blank() -> Plan {
  claim result.shape == Shape { width: 3, height: 3 } and not result.has_any_tile()

  Plan { shape: Shape { width: 3, height: 3 }, cells: List.filled(9, none) }
}

pub fn Plan.has_any_tile(self) -> Bool { @cells.any(cell => cell is not none) }

pub fn Plan.empty_count(self) -> Int { @cells.count(cell => cell is none) }

pub fn Plan.is_full(self) -> Bool { not @cells.has(none) }

// Every laid cell names one of that many tiles.
pub fn Plan.is_within(self, tile_count: Int) -> Bool {
  @cells.all(cell => if cell is some(index) { 0 <= index < tile_count } else { true })
}

// The position of each cell's tile, if the plan is full.
pub fn Plan.indexes(self) -> List<Int>? {
  claim (result is not none) == @is_full()
  claim if result is some(found) {
    found.size == @cells.size and every cell in 0..found.size { @cells[cell] == found[cell] }
  }

  var found = List<Int>()
  for cell in @cells { found.push(try cell) }
  found
}

// Beyond the plan's sides, there's nothing.
pub fn Plan.at(self, x: Int, y: Int) -> Int? {
  if 0 <= x < @shape.width and 0 <= y < @shape.height { @cells[y * @shape.width + x] } else { none }
}

pub fn Plan.with_cell(self, cell: Int, index: Int?) -> Plan {
  require 0 <= cell < @cells.size
  claim result.shape == @shape
  claim every other in 0..@cells.size {
    result.cells[other] == if other == cell { index } else { @cells[other] }
  }

  var cells = copy @cells
  cells[cell] = index
  Plan { shape: @shape, cells }
}

// The top left cells are kept, and new cells are empty.
pub fn Plan.resized(self, shape: Shape) -> Plan {
  claim result.shape == shape
  claim every y in 0..shape.height {
    every x in 0..shape.width {
      result.cells[y * shape.width + x]
        == if x < @shape.width and y < @shape.height { @cells[y * @shape.width + x] } else { none }
    }
  }

  cells = List.filled_by(shape.area(), cell => @at(cell % shape.width, cell / shape.width))
  Plan { shape, cells }
}

// The tiles after a removed one each move up a place, and their cells follow them.
pub fn Plan.without_tile(self, removed: Int) -> Plan {
  cells = @cells.map(cell => match cell {
    some(index) if index == removed => none
    some(index) if index > removed => some(index - 1)
    else => cell
  })

  Plan { shape: @shape, cells }
}
