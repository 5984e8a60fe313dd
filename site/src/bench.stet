// The state of the workbench: the game so far, the tool that's in hand, and what the room shows.
import storage
import ./design { Change, Design, Tool }
import ./game { Game }
import ./recent { Recent }
import ./shape { Shape }

pub table Scene | label: Str {
  floor         | "The floor"
  plan          | "My plan"
}

// These make stripes, which leaves the player plenty to improve on.
const first_code = "BRbg-GBgr-RGrb"

// Earlier versions of the page saved one design, here.
live lone_code = storage.slot<Text>("design", first_code)

// What a crash of the browser took comes back a moment after the page opens. So a tab follows
// what's saved until it's first used, and after that two tabs can work on different designs.
live saved = storage.slot(
  "designs",
  Recent { codes: [@lone_code.value] },
  area: :unsent,
  on.outside_change: if not @is_in_use { @game.catch_up_with(saved_game()) },
)

var is_in_use = false

pub var game = saved_game()
pub var tool = Tool.brush(:blue)
pub var scene = Scene.floor

pub live design = @game.design

fn saved_game() -> Game {
  var earlier = @saved.value.designs()
  latest = earlier.pop() else first_design()
  Game(latest, earlier)
}

fn first_design() -> Design {
  Design.from_code(first_code) else panic("the first design has a bad code")
}

pub fn pick_up(chosen: Tool) { @tool = chosen }

pub fn pick_tile(index: Int?) { @game.pick(index) }

pub fn show(chosen: Scene) { @scene = chosen }

pub fn apply(change: Change) {
  @is_in_use = true
  if @game.apply(change) { save_design() }
}

pub fn undo() {
  if @game.undo() { save_design() }
}

pub fn redo() {
  if @game.redo() { save_design() }
}

pub fn adopt(changed: Design) {
  @is_in_use = true
  if @game.adopt(changed) { save_design() }
}

fn save_design() {
  @is_in_use = true
  latest = @design
  @saved.change(it => it.remember(latest))
}

pub fn begin_search() {
  @is_in_use = true
  @scene = :floor
  @game.begin_search()
}

// Returns false if he's already searching.
pub fn ask_for(shape: Shape) -> Bool {
  if not @game.ask_for(shape) { return false }
  @is_in_use = true
  @scene = :floor
  true
}

pub fn continue_search(step_count: Int) { @game.continue_search(step_count) }

pub fn stop_search() { @game.stop_search() }
