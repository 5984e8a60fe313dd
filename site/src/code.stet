// A set of tiles as short text, for links, storage and tests.
//
// A tile is four letters, clockwise from its top edge. Each is the initial of a glaze, and is a
// capital for a tab. Dashes go between tiles, as in "BRbr-GGgg".
import ./tile { Edge, Facing, Glaze, Side, Tile }

table letter(glaze: Glaze, facing: Facing) -> Char {
  :blue | :tab   => 'B'
  :blue | :notch => 'b'
  :red  | :tab   => 'R'
  :red  | :notch => 'r'
  :gold | :tab   => 'G'
  :gold | :notch => 'g'
}

pub fn write(tiles: [Tile]) -> Text { tiles.map(write_tile).join("-") }

fn write_tile(tile: Tile) -> Text {
  Side.all.map(side => tile.edge(side)).map(edge => "{letter(edge.glaze, edge.facing)}").join("")
}

pub fn read(code: Str) -> List<Tile>? {
  spec words = code.bytes.parts('-')
  claim if result is some(found) {
    found.size == words.size and every at in 0..words.size { read_tile(words[at]) == found[at] }
  } else {
    any word in words { read_tile(word) is none }
  }

  var tiles = List<Tile>()
  for word in code.split('-') { tiles.push(try read_tile(word)) }
  tiles
}

fn read_tile(word: [u8]) -> Tile? {
  [some(top), some(right), some(bottom), some(left)] = word.map(read_edge) else return none
  Tile { top, right, bottom, left }
}

fn read_edge(byte: u8) -> Edge? {
  for glaze in Glaze.all {
    for facing in Facing.all {
      if letter(glaze, facing) == Char(byte) { return Edge { glaze, facing } }
    }
  }

  none
}

// The book saves a floor as its code, so a slip here would lose the floor or change its score.
pub proof fn reads_back(tiles: [Tile]) {
  require tiles.size > 0
  claim read(write(tiles)) == tiles

  prove every tile in tiles {
    read_tile(write_tile(tile)) == tile and not write_tile(tile).bytes.has('-')
  } by {
    tile_reads_back(tile)
  }
}

proof fn tile_reads_back(tile: Tile) {
  claim read_tile(write_tile(tile)) == tile
  claim not write_tile(tile).bytes.has('-')

  prove write_tile(tile).bytes
    == [byte_for(tile.top), byte_for(tile.right), byte_for(tile.bottom), byte_for(tile.left)]
  prove every edge: Edge { read_edge(byte_for(edge)) == edge }
}

spec fn byte_for(edge: Edge) -> u8 { u8(letter(edge.glaze, edge.facing)) }
