// The state of the workbench: the design, and the tool that's in hand.
import ./design { Change, Design, Tool }
import ./visit

const first_code = "BRbg-GBgr-RGrb"

pub var design = Design.from_code(first_code) else panic("the first design has a bad code")
pub var tool = Tool.brush(:blue)

pub fn pick_up(chosen: Tool) { @tool = chosen }

pub fn apply(change: Change) {
  @design.apply(change)
  visit.tiles_changed()
}

pub fn open(code: Str) {
  @design = Design.from_code(code) else return
  visit.tiles_changed()
}
