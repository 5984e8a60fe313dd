// The designs that have lately been on the workbench. They're all saved, so that a link, the book
// or another tab can't put its tiles over the only copy of the player's own.
import json { Json }
import ./design { Design }

const most_remembered = 1000

// The latest comes last.
pub data Recent { codes: List<Text> = [] }
Recent is Json

pub fn Recent.remember(edit self, design: Design) {
  claim @codes.last() == design.to_code() and @codes.size <= 1000

  // No design is forgotten until a thousand have come after it.
  claim every at in 0..old @codes.size {
    if at > old @codes.size - 1000 { @codes.has((old @codes)[at]) }
  }

  code = design.to_code()
  if @codes.find(code) is some(at) { _ = @codes.remove(at) }
  @codes.push(code)
  if @codes.size > most_remembered { @codes.remove_range(0, @codes.size - most_remembered) }
}

// A code that was damaged in storage is passed over.
pub fn Recent.designs(self) -> List<Design> { @codes.filter_map(code => Design.from_code(code)) }
