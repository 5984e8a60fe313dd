// Tiles, their edges, and what it means for two of them to match.

pub table Glaze | label: Str {
  blue          | "Blue"
  red           | "Red"
  gold          | "Gold"
}

// A tab faces out of its tile, and a notch faces in.
pub type Facing = tab | notch

pub data Edge { glaze: Glaze, facing: Facing }

// A step across a side moves by (dx, dy), where y grows downward.
pub table Side | dx: Int | dy: Int {
  top          | 0       | -1
  right        | 1       | 0
  bottom       | 0       | 1
  left         | -1      | 0
}

pub table opposite(side: Side) -> Side {
  :top    => :bottom
  :right  => :left
  :bottom => :top
  :left   => :right
}

// Two edges match when one is a tab and the other is a notch of the same glaze.
pub fn Edge.matches(self, other: Edge) -> Bool { @glaze == other.glaze and @facing != other.facing }

pub fn Edge.label(self) -> Text { "{@glaze.name} {@facing.name}" }

pub fn Edge.flipped(self) -> Edge {
  claim every other: Edge { @matches(other) == (other == result) }

  Edge { ..self, facing: if @facing == :tab { :notch } else { :tab } }
}

pub data Tile { top: Edge, right: Edge, bottom: Edge, left: Edge }

pub fn Tile.edge(self, side: Side) -> Edge {
  match side {
    :top => @top
    :right => @right
    :bottom => @bottom
    :left => @left
  }
}

// Whether `neighbor` can lie against that side of this tile.
pub fn Tile.accepts(self, side: Side, neighbor: Tile) -> Bool {
  @edge(side).matches(neighbor.edge(opposite(side)))
}

// If `accepts` were too strict, the inspector could rule out a size that does have a block.
pub proof fn accepts_just_what_interlocks(a: Tile, b: Tile) {
  spec fit_across = a.right.glaze == b.left.glaze and a.right.facing != b.left.facing
  spec fit_down = a.bottom.glaze == b.top.glaze and a.bottom.facing != b.top.facing
  claim a.accepts(:right, b) == fit_across and b.accepts(:left, a) == fit_across
  claim a.accepts(:bottom, b) == fit_down and b.accepts(:top, a) == fit_down
}

pub fn Tile.with_edge(self, side: Side, edge: Edge) -> Tile {
  claim every other: Side {
    result.edge(other) == if other == side { edge } else { @edge(other) }
  }

  match side {
    :top => Tile { ..self, top: edge }
    :right => Tile { ..self, right: edge }
    :bottom => Tile { ..self, bottom: edge }
    :left => Tile { ..self, left: edge }
  }
}

// The tile after a quarter turn clockwise.
pub fn Tile.turned(self) -> Tile {
  Tile { top: @left, right: @top, bottom: @right, left: @bottom }
}
