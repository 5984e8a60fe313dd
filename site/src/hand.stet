// Keeping hold of a tile when all that's known is the tiles before and after, as with Undo.
import ./tile { Tile }

// Where the tile that was at `held` is now. If it has gone, or the change is anything but one tile
// put in or taken out, that's the same letter, or the last if there's none.
pub fn follow(held: Int, before: [Tile], after: [Tile]) -> Int {
  require 0 <= held < before.size and after.size > 0
  claim 0 <= result < after.size
  claim if after.size == before.size { result == held }
  claim if is_one_other_tile_apart(held, before, after) { after[result] == before[held] }

  if extra_tile(after, before) is some(added) and added <= held { return held + 1 }
  if extra_tile(before, after) is some(removed) {
    is_copy = removed == held and held > 0 and before[held - 1] == before[held]
    if removed < held or is_copy { return held - 1 }
  }

  min(held, after.size - 1)
}

// A tile has been put in, or one that isn't held has been taken out.
pub spec fn is_one_other_tile_apart(held: Int, before: [Tile], after: [Tile]) -> Bool {
  (any at in 0..after.size { after.without(at) == before })
    or (any at in 0..before.size { at != held and before.without(at) == after })
}

// The position of the one tile that `longer` has beyond `shorter`. Of copies that stand side by
// side, it's the last.
fn extra_tile(longer: [Tile], shorter: [Tile]) -> Int? {
  if longer.size != shorter.size + 1 { return none }
  var at = 0
  while at < shorter.size and longer[at] == shorter[at] { at += 1 }
  if longer[at + 1..] == shorter[at..] { at } else { none }
}
