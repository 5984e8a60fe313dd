import ./code
import ./inspection { Inspection, steps_in_a_shift }
import ./tile { Tile }

pub fn tiles_of(text: Str) -> List<Tile> { code.read(text) else panic("the test has a bad code") }

pub fn inspect(tiles: [Tile]) -> Inspection {
  var inspection = Inspection(tiles)
  inspection.advance(steps_in_a_shift)
  inspection
}

// These fit together in so many ways that finishing their search takes over 170 million steps.
pub const endless_code = "gRbB-BbBB-BbBB-bbGB-BbBB-RbbB-bbGB-gbbR"
