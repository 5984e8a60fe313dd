// The state of the workbench: the design, its history, and the tool that's in hand.
import storage
import extra/undo { History }
import ./design { Change, Design, Tool }
import ./visit

// These make stripes, which leaves the player plenty to improve on.
const first_code = "BRbg-GBgr-RGrb"

// It's read only as the page opens, so that two tabs can work on different designs.
live saved_code = storage.slot<Text>("design", first_code)

pub var design = Design.from_code(@saved_code.value) else first_design()
pub var history = History<Design>.new()
pub var tool = Tool.brush(:blue)

fn first_design() -> Design {
  Design.from_code(first_code) else panic("the first design has a bad code")
}

pub fn pick_up(chosen: Tool) { @tool = chosen }

pub fn apply(change: Change) {
  var changed = copy @design
  changed.apply(change)
  adopt(changed)
}

// Returns false, and does nothing, if the code isn't a design's.
pub fn open(code: Str) -> ignorable Bool {
  adopt(Design.from_code(code) else return false)
  true
}

pub fn undo() {
  if @history.undo(edit @design) { after_change() }
}

pub fn redo() {
  if @history.redo(edit @design) { after_change() }
}

fn adopt(changed: Design) {
  if changed == @design { return }
  @history.record(@design)
  @design = changed
  after_change()
}

fn after_change() {
  visit.tiles_changed()
  @saved_code.set(@design.to_code())
}
