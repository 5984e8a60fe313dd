import ./code
import ./tile { Tile }

pub fn tiles_of(text: Str) -> List<Tile> { code.read(text) else panic("the test has a bad code") }
