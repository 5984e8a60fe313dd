// A set of tiles as short text, for links, storage and tests.
//
// A tile is four letters, clockwise from its top edge. Each is the initial of a glaze, and is a
// capital for a tab. Dashes go between tiles, as in "BRbr-GGgg".
import ./tile { Edge, Facing, Glaze, Side, Tile }

table letter(glaze: Glaze, facing: Facing) -> Char {
  :blue | :tab   => 'B'
  :blue | :notch => 'b'
  :red  | :tab   => 'R'
  :red  | :notch => 'r'
  :gold | :tab   => 'G'
  :gold | :notch => 'g'
}

pub fn write(tiles: [Tile]) -> Text { tiles.map(write_tile).join("-") }

fn write_tile(tile: Tile) -> Text {
  Side.all.map(side => tile.edge(side)).map(edge => "{letter(edge.glaze, edge.facing)}").join("")
}

pub fn read(code: Str) -> List<Tile>? {
  var tiles = List<Tile>()
  for word in code.split('-') { tiles.push(try read_tile(word)) }
  tiles
}

fn read_tile(word: Str) -> Tile? {
  [some(top), some(right), some(bottom), some(left)] = word.bytes.map(read_edge) else return none
  Tile { top, right, bottom, left }
}

fn read_edge(byte: u8) -> Edge? {
  for glaze in Glaze.all {
    for facing in Facing.all {
      if letter(glaze, facing) == Char(byte) { return Edge { glaze, facing } }
    }
  }

  none
}
