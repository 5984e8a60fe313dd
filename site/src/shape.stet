// The sizes that a block can have, and how its cells wrap around when it repeats.
import ./tile { Side, opposite }

pub const longest_side = 6

pub type Length = Int where 1 <= it <= longest_side

// A shape's cells are numbered from 0, in reading order.
pub data Shape { width: Length, height: Length }

pub const largest = Shape { width: longest_side, height: longest_side }

pub fn Shape.area(self) -> Int { @width * @height }

// Its spaces don't break, so that a size is never split across two lines.
pub fn Shape.label(self) -> Text { "{@width}\u{a0}×\u{a0}{@height}" }

// A place on the floor, counted in tiles from the origin, where y grows downward.
pub data Spot { x: Int, y: Int }

pub fn Spot.beside(self, side: Side) -> Spot { Spot { x: @x + side.dx, y: @y + side.dy } }

// Where a cell lies when the shape's top left cell is at the origin.
pub fn Shape.spot_of(self, cell: Int) -> Spot {
  claim if 0 <= cell < @area() {
    0 <= result.x < @width and 0 <= result.y < @height and @cell_at(result.x, result.y) == cell
  }

  Spot { x: cell % @width, y: cell / @width }
}

// The cell that lands on (x, y) when the shape is repeated in every direction from (0, 0).
pub fn Shape.cell_at(self, x: Int, y: Int) -> Int {
  claim 0 <= result < @area()
  claim result % @width == x.floor_mod(@width) and result / @width == y.floor_mod(@height)

  y.floor_mod(@height) * @width + x.floor_mod(@width)
}

// The cell across that side. For a cell on the rim, it's one on the opposite rim.
pub fn Shape.neighbor(self, cell: Int, side: Side) -> Int {
  require 0 <= cell < @area()
  claim 0 <= result < @area()

  @cell_at(cell % @width + side.dx, cell / @width + side.dy)
}

// Cells that touch on a repeated floor are neighbors in the shape.
pub proof fn neighbors_touch(shape: Shape, x: i32, y: i32, side: Side) {
  claim shape.neighbor(shape.cell_at(x, y), side) == shape.cell_at(x + side.dx, y + side.dy)
}

pub proof fn neighbors_are_mutual(shape: Shape, cell: Int, side: Side) {
  require 0 <= cell < shape.area()
  claim shape.neighbor(shape.neighbor(cell, side), opposite(side)) == cell
}

// The shape with fewer tiles comes first. Of two with the same area, the wider does.
pub spec fn comes_before(first: Shape, second: Shape) -> Bool {
  (first_area, second_area) = (first.width * first.height, second.width * second.height)
  first_area < second_area or (first_area == second_area and first.width > second.width)
}

// A shape that the player has chosen comes ahead of all the others, which keep their order.
pub spec fn is_tried_before(chosen: Shape?, first: Shape, second: Shape) -> Bool {
  chosen != second and (chosen == first or comes_before(first, second))
}

pub fn Shape.rank(self) -> (Int, Int) { (@area(), -@width) }

// Every shape, once each, in the inspector's usual order.
pub fn smallest_first() -> List<Shape> {
  claim every shape: Shape { result.has(shape) }
  claim every later in 0..result.size {
    every earlier in 0..later { comes_before(result[earlier], result[later]) }
  }

  var shapes = List<Shape>()
  for height in 1..longest_side + 1 {
    for width in 1..longest_side + 1 {
      invariant shapes.all_distinct(shape => shape)
      invariant every shape: Shape {
        shapes.has(shape) == ((shape.height, shape.width) < (height, width))
      }

      shapes.push(Shape { width, height })
    }
  }

  shapes.sort_by(shape => shape.rank())

  shapes
}

// Every shape, once each, in the order that he tries them on one visit.
pub fn search_order(chosen: Shape?) -> List<Shape> {
  claim every shape: Shape { result.has(shape) }
  claim every later in 0..result.size {
    every earlier in 0..later { is_tried_before(chosen, result[earlier], result[later]) }
  }

  first = chosen else return smallest_first()
  [first] + smallest_first().filter(shape => shape != first)
}
