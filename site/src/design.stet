// The player's tiles and plan, and the changes that they can make to them.
import ./block { Block }
import ./code
import ./fit { fitted }
import ./plan { Plan }
import ./plan_code
import ./shape { Shape }
import ./tile { Edge, Glaze, Side, Tile }

pub const most_tiles = 8

pub type Tool = brush(Glaze) | flip

// Each change names a tile by its position.
pub type Change =
  | work(Int, Side, Tool)
  | turn(Int)
  | duplicate(Int)
  | remove(Int)
  | add
  | lay(cell: Int, index: Int?)
  | resize(Shape)
  | fit

pub type Design { pub readonly tiles: List<Tile>, pub readonly plan: Plan }
  claim 1 <= @tiles.size <= most_tiles
  claim @plan.is_within(@tiles.size)

fn Design.of(tiles: [Tile], plan: Plan) -> Design? {
  if 1 <= tiles.size <= most_tiles and plan.is_within(tiles.size) {
    Design { tiles, plan }
  } else {
    none
  }
}

// A floor's tiles, with its block as the plan.
pub fn Design.from_block(block: Block) -> Design? {
  claim (result is not none) == (1 <= block.tiles.size <= 8)
  claim if result is some(design) {
    design.tiles == block.tiles
      and design.plan.shape == block.shape
      and every cell, index in block.cells { design.plan.cells[cell] == index }
  }

  Design.of(block.tiles, Plan(block.shape, block.cells.map(index => some(index))))
}

pub fn Design.from_parts(tiles_text: Str, plan_text: Str?) -> Design? {
  plan = if plan_text is some(text) { try plan_code.read(text) } else { Plan.blank() }
  Design.of(try code.read(tiles_text), plan)
}

pub fn Design.from_code(text: Str) -> Design? {
  (tiles_text, plan_text) = text.cut('/')
  Design.from_parts(tiles_text, plan_text)
}

// The plan follows a slash. A blank one is left out, so that a design that was saved before there
// were plans still has the same code.
pub fn Design.to_code(self) -> Text {
  if @plan == Plan.blank() { return code.write(@tiles) }
  "{code.write(@tiles)}/{plan_code.write(@plan)}"
}

// What a link carries: the tiles, and the plan if it has any tile.
pub fn Design.link_parts(self) -> (Text, Text?) {
  (code.write(@tiles), if @plan.has_any_tile() { plan_code.write(@plan) } else { none })
}

// A reload gives back the very design that was written down.
pub proof fn design_reads_back(design: Design) {
  claim Design.from_code(design.to_code()) == design

  // A link does too, but for the size of an empty plan.
  claim Design.from_parts(design.link_parts().0, design.link_parts().1) is some(linked)
    and linked.tiles == design.tiles
    and linked.plan == if design.plan.has_any_tile() { design.plan } else { Plan.blank() }

  code.reads_back(design.tiles)
  plan_code.reads_back(design.plan)
}

pub fn Design.can_add(self) -> Bool { @tiles.size < most_tiles }

pub fn Design.can_remove(self) -> Bool { @tiles.size > 1 }

pub fn Design.apply(edit self, change: Change) {
  require if change is :lay(_, some(index)) { 0 <= index < @tiles.size } else { true }

  // No change harms a tile that it doesn't name.
  spec before = old @tiles
  claim match change {
    :work(index, _, _) | :turn(index) => @tiles.size == before.size
      and every other in 0..before.size { other == index or @tiles[other] == before[other] }
    :duplicate(_) | :add =>
      @tiles.size == min(before.size + 1, 8) and @tiles[..before.size] == before
    :remove(index) => @tiles
      == if before.size == 1 { before } else { before[..index] + before[index + 1..] }
    :lay(_, _) | :resize(_) => @tiles == before
    :fit => @tiles.size == before.size and every index in 0..before.size {
      (@plan.is_full() and @plan.cells.has(index)) or @tiles[index] == before[index]
    }
  }

  claim match change {
    :work(_, _, _) | :turn(_) | :duplicate(_) | :add | :fit => @plan == old @plan
    :lay(cell, index) => @plan == (old @plan).with_cell(cell, index)
    :resize(shape) => @plan == (old @plan).resized(shape)
    :remove(_) => @plan.shape == old @plan.shape
  }

  // A removal empties just that tile's cells, and the others show the tiles that they showed.
  claim if change is :remove(removed) and before.size > 1 {
    every cell, was in (old @plan).cells {
      if was is some(index) and index != removed {
        @plan.cells[cell] is some(now)
          and @tiles[now] == before[index]
          and now == if index < removed { index } else { index - 1 }
      } else {
        @plan.cells[cell] is none
      }
    }
  }

  match change {
    :work(index, side, tool) => {
      edge = worked(@tiles[index].edge(side), tool)
      @tiles[index] = @tiles[index].with_edge(side, edge)
    }
    :turn(index) => @tiles[index] = @tiles[index].turned()
    :duplicate(index) => if @can_add() { @tiles.push(@tiles[index]) }
    :remove(index) => if @can_remove() {
      _ = @tiles.remove(index)
      @plan = @plan.without_tile(index)
    }
    :add => if @can_add() { @tiles.push(plain_tile()) }
    :lay(cell, index) => @plan = @plan.with_cell(cell, index)
    :resize(shape) => @plan = @plan.resized(shape)
    :fit => if @plan.indexes() is some(cells) { @tiles = fitted(@tiles, @plan.shape, cells) }
  }
}

// A brush flips an edge that already has its glaze, so that every click does something.
fn worked(edge: Edge, tool: Tool) -> Edge {
  claim result != edge

  match tool {
    :brush(glaze) if glaze != edge.glaze => Edge { ..edge, glaze }
    :brush(_) | :flip => edge.flipped()
  }
}

fn plain_tile() -> Tile {
  edge = Edge { glaze: :blue, facing: :notch }
  Tile { top: edge, right: edge, bottom: edge, left: edge }
}

// The letter by which the page calls the tile at this position.
pub fn tile_name(index: Int) -> Text { "ABCDEFGH"[index..index + 1] }
