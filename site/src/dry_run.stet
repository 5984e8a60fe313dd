// A loose patch of tiles that shows the player how their set fits together. It's laid outward from
// the middle and no tile is ever lifted, so a gap doesn't mean that the set can't cover a floor.
import ./shape { Spot }
import ./tile { Side, Tile }

pub type DryRun {
  tiles: List<Tile>,
  pub readonly laid: Map<Spot, Int> = Map(),
  pub readonly gaps: List<Spot> = [],
}
  claim every _, index in @laid { 0 <= index < @tiles.size }
  claim every spot, index in @laid {
    every other_spot, other in @laid {
      every side: Side {
        if other_spot.x == spot.x + side.dx and other_spot.y == spot.y + side.dy {
          @tiles[index].accepts(side, @tiles[other])
        }
      }
    }
  }

// Starts from each tile in turn, and keeps the patch that gets furthest.
pub fn DryRun.new(tiles: [Tile]) -> DryRun {
  claim result.tiles == tiles

  var best = DryRun { tiles }
  for first in 0..tiles.size {
    var patch = DryRun { tiles }
    for turn, spot in oval() { patch.fill(spot, first + turn) }
    if patch.laid.size > best.laid.size { best = patch }
  }

  best
}

// Tries the tiles from `favorite` on. Varying that gives each of them a chance to be seen.
fn DryRun.fill(edit self, spot: Spot, favorite: Int) {
  if not @laid.is_empty() and not Side.all.any(side => @laid.has(spot.beside(side))) { return }
  for offset in 0..@tiles.size {
    index = (favorite + offset).floor_mod(@tiles.size)
    if Side.all.all(side => @fits(index, spot, side)) {
      @laid[spot] = index
      return
    }
  }

  @gaps.push(spot)
}

fn DryRun.fits(self, index: Int, spot: Spot, side: Side) -> Bool {
  other = @laid.get(spot.beside(side)) else return true
  @tiles[index].accepts(side, @tiles[other])
}

// The spots to fill, nearest first. They make an oval, so that nobody takes the patch for a block.
fn oval() -> List<Spot> {
  var spots = List<Spot>()
  for y in -3..=3 {
    for x in -6..=6 {
      if 2 * x * x + 7 * y * y <= 82 { spots.push(Spot { x, y }) }
    }
  }

  spots.sorted_by(spot => spot.x * spot.x + spot.y * spot.y)
}
