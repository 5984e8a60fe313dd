// The designs that have lately been on the workbench. They're all saved, so that a link, the book
// or another tab can't put its tiles over the only copy of the player's own.
import json { Json }
import ./design { Design }
import ./game { Game }

const most_remembered = 1000

// A new player's tiles make stripes, which leaves them plenty to improve on.
pub const first_code = "BRbg-GBgr-RGrb"

// The latest comes last.
pub data Recent { codes: List<Text> = [] }
Recent is Json

pub fn Recent.remember(edit self, design: Design) {
  claim @codes.last() == design.to_code() and @codes.size <= 1000

  // No design is forgotten until a thousand have come after it.
  claim every at in 0..old @codes.size {
    if at > old @codes.size - 1000 { @codes.has((old @codes)[at]) }
  }

  code = design.to_code()
  if @codes.find(code) is some(at) { _ = @codes.remove(at) }
  @codes.push(code)
  if @codes.size > most_remembered { @codes.remove_range(0, @codes.size - most_remembered) }
}

// A code that was damaged in storage is passed over.
pub fn Recent.designs(self) -> List<Design> { @codes.filter_map(code => Design.from_code(code)) }

// A game that has the latest design, and whose Undo goes back through the others.
pub fn Recent.to_game(self) -> Game {
  var earlier = @designs()
  latest = earlier.pop() else first_design()
  Game(latest, earlier)
}

fn first_design() -> Design {
  Design.from_code(first_code) else panic("the first design has a bad code")
}
