// Tiles as they lie on a floor. The tile at (0, 0) has its top left corner at the origin.
import ./block { Block }
import ./design { tile_name }
import ./shape { Shape, Spot }
import ./tile { Tile }
import ./tile_art { TileFace, TileLetter, tile_size }

// Draws each tile once, out of sight, for the hundreds of `FloorTile`s of that set to refer to.
pub view TileStock(set: HtmlName, tiles: [Tile]) {
  <defs>
    for index, tile in tiles key index { <g id="{set}-{index}"><TileFace tile={tile}/></g> }
  </defs>
}

pub view FloorTile(set: HtmlName, index: Int, spot: Spot) {
  <use href="#{set}-{index}" x={middle(spot.x)} y={middle(spot.y)}/>
}

pub view FloorLetter(index: Int, spot: Spot) {
  <g transform="translate({middle(spot.x)} {middle(spot.y)}) scale(1.3)">
    <TileLetter letter={tile_name(index)}/>
  </g>
}

// One copy of a block, at the origin.
pub view BlockTiles(set: HtmlName, block: Block) {
  <TileStock set={set} tiles={block.tiles}/>
  for cell, index in block.cells key cell {
    <FloorTile set={set} index={index} spot={block.shape.spot_of(cell)}/>
  }
}

pub fn middle(position: Int) -> Int { position * tile_size + tile_size / 2 }

// A square with the shape in its middle, so that every shape takes up the same space. It's at least
// three tiles wide, so that a small shape's tiles aren't huge.
pub fn square_view_box(shape: Shape, margin: Int) -> Text {
  side = max(max(shape.width, shape.height), 3) * tile_size + 2 * margin
  "{(shape.width * tile_size - side) / 2} {(shape.height * tile_size - side) / 2} {side} {side}"
}
