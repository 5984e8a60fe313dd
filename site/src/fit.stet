// Repaints the tiles of a full plan so that it repeats.
import ./block { is_block, matches_on, two_sides_are_enough }
import ./shape { Shape, neighbors_are_mutual }
import ./tile { Edge, Side, Tile, opposite }

// Groups take these in turn, and start over after the last.
const paints: List<Edge> = [
  Edge { glaze: :blue, facing: :tab },
  Edge { glaze: :red, facing: :tab },
  Edge { glaze: :gold, facing: :tab },
  Edge { glaze: :blue, facing: :notch },
  Edge { glaze: :red, facing: :notch },
  Edge { glaze: :gold, facing: :notch },
]

// Each cell holds the position of one of the tiles.
spec fn is_full_grid(tile_count: Int, shape: Shape, cells: [Int]) -> Bool {
  cells.size == shape.area() and every index in cells { 0 <= index < tile_count }
}

pub fn fitted(tiles: [Tile], shape: Shape, cells: [Int]) -> List<Tile> {
  proved require is_full_grid(tiles.size, shape, cells)
  claim never panics
  claim result.size == tiles.size and is_block(result, shape, cells)
  claim every index in 0..tiles.size { cells.has(index) or result[index] == tiles[index] }

  repainted = fitted_across(fitted_across(tiles, shape, cells, :right), shape, cells, :bottom)
  proof two_sides_are_enough(repainted, shape, cells)
  repainted
}

// Repaints that side of the plan's tiles, and the opposite one.
fn fitted_across(tiles: [Tile], shape: Shape, cells: [Int], side: Side) -> List<Tile> {
  proved require is_full_grid(tiles.size, shape, cells)
  claim never panics
  claim result.size == tiles.size and matches_on(side, result, shape, cells)
  claim every index in 0..tiles.size {
    every other: Side {
      (cells.has(index) and (other == side or other == opposite(side)))
        or result[index].edge(other) == tiles[index].edge(other)
    }
  }

  groups = tied_groups(tiles.size, shape, cells, side)
  var in_order = List<Int>()
  for cell, index in cells {
    invariant every done in 0..cell { in_order.has(groups[cells[done]].near) }

    in_order.push_unique(groups[index].near)
  }

  // A far edge is tied to the near edge of the cell before it, so its group is listed too.
  prove every cell in 0..cells.size { in_order.has(groups[cells[cell]].far) } by {
    neighbors_are_mutual(shape, cell, opposite(side))
  }

  var repainted = List<Tile>()
  for index, tile in tiles {
    invariant repainted.size == index and every done in 0..index {
      repainted[done]
        == if cells.has(done) {
          painted(tiles[done], side, groups[done], in_order)
        } else {
          tiles[done]
        }
    }

    repainted.push(
      if cells.has(index) { painted(tile, side, groups[index], in_order) } else { tile }
    )
  }

  repainted
}

fn painted(tile: Tile, side: Side, groups: Groups, in_order: [Int]) -> Tile {
  tile
    .with_edge(side, paint_for(groups.near, in_order))
    .with_edge(opposite(side), paint_for(groups.far, in_order).flipped())
}

fn paint_for(group: Int, in_order: [Int]) -> Edge {
  turn = in_order.find(group) else panic("a group has no joint in the plan")
  paints[turn % paints.size]
}

// The groups of a tile's edge on one side, and of its edge on the opposite side.
data Groups { near: Int, far: Int }

// Each edge begins in a group of its own, and each joint on that side makes its two groups one.
fn tied_groups(tile_count: Size, shape: Shape, cells: [Int], side: Side) -> List<Groups> {
  proved require is_full_grid(tile_count, shape, cells)
  claim never panics
  claim result.size == tile_count
  claim every cell in 0..cells.size {
    result[cells[cell]].near == result[cells[shape.neighbor(cell, side)]].far
  }

  var groups = List.filled_by(tile_count, index => Groups { near: 2 * index, far: 2 * index + 1 })
  for cell in 0..cells.size {
    invariant groups.size == tile_count

    kept = groups[cells[cell]].near
    merged = groups[cells[shape.neighbor(cell, side)]].far
    groups = groups.map(tile => Groups {
      near: if tile.near == merged { kept } else { tile.near },
      far: if tile.far == merged { kept } else { tile.far },
    })
  }

  groups
}
