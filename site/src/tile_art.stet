// How a tile is drawn. It's `tile_size` units wide, with its middle at the origin.
import ./tile { Edge, Side, Tile }

pub const tile_size = 100

// The rim of a top edge, from its left corner. Each glaze has a tab of its own shape, so that
// matches can be seen without telling colors apart.
fn rim(edge: Edge) -> Text {
  outward = if edge.facing == :tab { -1 } else { 1 }
  joint = match edge.glaze {
    :blue => "H-16 c0 {21 * outward} 32 {21 * outward} 32 0"
    :red => "H-18 l18 {18 * outward} L18 -50"
    :gold => "H-13 v{14 * outward} H13 V-50"
  }

  "M-50 -50 {joint} H50"
}

// The quarter of a tile that lies along its top edge.
pub fn wedge(edge: Edge) -> Text { "{rim(edge)} L0 0 Z" }

// How far to rotate a top edge, in degrees, to put it on this side.
pub fn angle(side: Side) -> Int { Int(side) * 90 }

pub view Wedge(edge: Edge, side: Side) {
  <g transform="rotate({angle(side)})">
    <path class="wedge {edge.glaze.name} {edge.facing.name}" d={wedge(edge)}/>
    <path class="grout" d={rim(edge)}/>
  </g>
}

pub view TileFace(tile: Tile) {
  for side in Side.all { <Wedge edge={tile.edge(side)} side={side}/> }
  <path
    class="rosette"
    d="M0 -13 Q8 -25 23 -23 Q25 -8 13 0 Q25 8 23 23 Q8 25 0 13 Q-8 25 -23 23 Q-25 8 -13 0 Q-25 -8 -23 -23 Q-8 -25 0 -13"
  />
  <circle class="eye" r="5"/>
}

pub view TileLetter(letter: Str) {
  <circle class="rosette" r="19"/>
  <text class="letter" y="9">{letter}</text>
}
