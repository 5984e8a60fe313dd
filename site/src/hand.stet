// Which tile is in the player's hand once the tiles have changed.
import ./design { Change }
import ./tile { Tile }

// What's known about how the tiles changed. An `adoption` put a whole design over them, from a link
// or the book. If nothing is known, all that there is to go by is the tiles before and after.
pub type Cause = change(Change) | adoption | unknown

// The hand goes with its own tile. If that has gone, or can't be told, it has the same letter, or
// the last if there's none.
pub fn follow(held: Int, before: [Tile], after: [Tile], cause: Cause) -> Int {
  require 0 <= held < before.size and after.size > 0
  claim 0 <= result < after.size
  claim if cause is :unknown and after.size == before.size { result == held }
  claim if cause is :unknown and is_one_other_tile_apart(held, before, after) {
    after[result] == before[held]
  }

  position = match cause {
    :change(:remove(removed)) if 0 <= removed < held => held - 1
    :change(_) | :adoption => held
    :unknown => by_comparing(held, before, after)
  }

  min(position, after.size - 1)
}

// A tile has been put in, or one that isn't held has been taken out.
pub spec fn is_one_other_tile_apart(held: Int, before: [Tile], after: [Tile]) -> Bool {
  (any at in 0..after.size { after.without(at) == before })
    or (any at in 0..before.size { at != held and before.without(at) == after })
}

// The hand moves only if just one tile has been put in or taken out ahead of it.
fn by_comparing(held: Int, before: [Tile], after: [Tile]) -> Int {
  require 0 <= held < before.size

  if extra_tile(after, before) is some(added) and added <= held { return held + 1 }
  if extra_tile(before, after) is some(removed) {
    is_copy = removed == held and held > 0 and before[held - 1] == before[held]
    if removed < held or is_copy { return held - 1 }
  }

  held
}

// The position of the one tile that `longer` has beyond `shorter`. Of copies that stand side by
// side, it's the last.
fn extra_tile(longer: [Tile], shorter: [Tile]) -> Int? {
  if longer.size != shorter.size + 1 { return none }
  var at = 0
  while at < shorter.size and longer[at] == shorter[at] { at += 1 }
  if longer[at + 1..] == shorter[at..] { at } else { none }
}
