// Tiles as they lie on a floor. The tile at (0, 0) has its top left corner at the origin.
import ./design { tile_name }
import ./tile { Tile }
import ./tile_art { TileFace, TileLetter, tile_size }

// Draws each tile once, out of sight, for the hundreds of `FloorTile`s of that set to refer to.
pub view TileStock(set: HtmlName, tiles: [Tile]) {
  <defs>
    for index, tile in tiles key index { <g id="{set}-{index}"><TileFace tile={tile}/></g> }
  </defs>
}

pub view FloorTile(set: HtmlName, index: Int, x: Int, y: Int) {
  <use href="#{set}-{index}" x={middle(x)} y={middle(y)}/>
}

pub view FloorLetter(index: Int, x: Int, y: Int) {
  <g transform="translate({middle(x)} {middle(y)}) scale(1.3)">
    <TileLetter letter={tile_name(index)}/>
  </g>
}

pub fn middle(position: Int) -> Int { position * tile_size + tile_size / 2 }
