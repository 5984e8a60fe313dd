// Repaints the tiles of a full plan so that it repeats.
import ./block { is_block }
import ./shape { Shape }
import ./tile { Edge, Side, Tile, opposite }

// Groups take these in turn, and start over after the last.
const paints: List<Edge> = [
  Edge { glaze: :blue, facing: :tab },
  Edge { glaze: :red, facing: :tab },
  Edge { glaze: :gold, facing: :tab },
  Edge { glaze: :blue, facing: :notch },
  Edge { glaze: :red, facing: :notch },
  Edge { glaze: :gold, facing: :notch },
]

// Each cell holds the position of one of the tiles.
pub fn fitted(tiles: [Tile], shape: Shape, cells: [Int]) -> List<Tile> {
  require cells.size == shape.area() and cells.all(index => 0 <= index < tiles.size)
  claim result.size == tiles.size and is_block(result, shape, cells)
  claim every index in 0..tiles.size { cells.has(index) or result[index] == tiles[index] }

  fitted_across(fitted_across(tiles, shape, cells, :right), shape, cells, :bottom)
}

// Repaints that side of the plan's tiles, and the opposite one.
fn fitted_across(tiles: [Tile], shape: Shape, cells: [Int], side: Side) -> List<Tile> {
  groups = tied_groups(tiles.size, shape, cells, side)
  var in_order = List<Int>()
  for index in cells { in_order.push_unique(groups[index].near) }

  List.filled_by(tiles.size, index => if cells.has(index) {
    tiles[index]
      .with_edge(side, paint_for(groups[index].near, in_order))
      .with_edge(opposite(side), paint_for(groups[index].far, in_order).flipped())
  } else {
    tiles[index]
  })
}

fn paint_for(group: Int, in_order: [Int]) -> Edge {
  turn = in_order.find(group) else panic("a group has no joint in the plan")
  paints[turn % paints.size]
}

// The groups of a tile's edge on one side, and of its edge on the opposite side.
data Groups { near: Int, far: Int }

// Each edge begins in a group of its own, and each joint on that side makes its two groups one.
fn tied_groups(tile_count: Int, shape: Shape, cells: [Int], side: Side) -> List<Groups> {
  var groups = List.filled_by(tile_count, index => Groups { near: 2 * index, far: 2 * index + 1 })
  for cell in 0..cells.size {
    kept = groups[cells[cell]].near
    merged = groups[cells[shape.neighbor(cell, side)]].far
    groups = groups.map(tile => Groups {
      near: if tile.near == merged { kept } else { tile.near },
      far: if tile.far == merged { kept } else { tile.far },
    })
  }

  groups
}
