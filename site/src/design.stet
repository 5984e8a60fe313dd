// The player's set of tiles, and the changes that they can make to it.
import ./code
import ./tile { Edge, Glaze, Side, Tile }

pub const most_tiles = 8

pub type Tool = brush(Glaze) | flip

// Each change names a tile by its position.
pub type Change = work(Int, Side, Tool) | turn(Int) | duplicate(Int) | remove(Int) | add

pub type Design { pub readonly tiles: List<Tile> }
  claim 1 <= @tiles.size <= most_tiles

pub fn Design.from_code(text: Str) -> Design? {
  tiles = try code.read(text)
  if 1 <= tiles.size <= most_tiles { Design { tiles } } else { none }
}

pub fn Design.to_code(self) -> Text { code.write(@tiles) }

// A link, or a reload, gives back the very design that was written down.
pub proof fn design_reads_back(design: Design) {
  claim Design.from_code(design.to_code()) == design

  code.reads_back(design.tiles)
}

pub fn Design.can_add(self) -> Bool { @tiles.size < most_tiles }

pub fn Design.can_remove(self) -> Bool { @tiles.size > 1 }

pub fn Design.apply(edit self, change: Change) {
  // No change harms a tile that it doesn't name.
  spec before = old @tiles
  claim match change {
    :work(index, _, _) | :turn(index) => @tiles.size == before.size
      and every other in 0..before.size { other == index or @tiles[other] == before[other] }
    :duplicate(_) | :add =>
      @tiles.size == min(before.size + 1, 8) and @tiles[..before.size] == before
    :remove(index) => @tiles
      == if before.size == 1 { before } else { before[..index] + before[index + 1..] }
  }

  match change {
    :work(index, side, tool) => {
      edge = worked(@tiles[index].edge(side), tool)
      @tiles[index] = @tiles[index].with_edge(side, edge)
    }
    :turn(index) => @tiles[index] = @tiles[index].turned()
    :duplicate(index) => if @can_add() { @tiles.push(@tiles[index]) }
    :remove(index) => if @can_remove() { _ = @tiles.remove(index) }
    :add => if @can_add() { @tiles.push(plain_tile()) }
  }
}

// A brush flips an edge that already has its glaze, so that every click does something.
fn worked(edge: Edge, tool: Tool) -> Edge {
  claim result != edge

  match tool {
    :brush(glaze) if glaze != edge.glaze => Edge { ..edge, glaze }
    :brush(_) | :flip => edge.flipped()
  }
}

fn plain_tile() -> Tile {
  edge = Edge { glaze: :blue, facing: :notch }
  Tile { top: edge, right: edge, bottom: edge, left: edge }
}

// The letter by which the page calls the tile at this position.
pub fn tile_name(index: Int) -> Text { "ABCDEFGH"[index..index + 1] }
