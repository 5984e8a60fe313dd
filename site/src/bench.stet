// The state of the workbench: the game so far, the tool that's selected, and what the room shows.
import storage
import ./design { Change, Design, Tool }
import ./move { Move }
import ./recent { Recent, first_code }
import ./recovery
import ./shape { Shape }

pub table Scene | label: Str {
  floor         | "The floor"
  plan          | "My plan"
}

// Earlier versions of the page saved one design, here.
live lone_code = storage.slot<Text>("design", first_code)

live saved = storage.slot(
  "designs",
  Recent { codes: [@lone_code.value] },
  area: :unsent,
  on.outside_change: hear_of_change(),
)

pub var game = @saved.value.to_game()
pub var tool = Tool.brush(:blue)
pub var scene = Scene.floor

pub live design = @game.design()

// The tool is what a click on an edge uses.
pub fn select_tool(selected: Tool) { @tool = selected }

// The tile in hand is what a click on a cell of the plan lays.
pub fn hold_tile(index: Int?) { @game.hold(index) }

pub fn show(selected: Scene) { @scene = selected }

pub fn apply(change: Change) { make(:apply(change)) }

pub fn adopt(whole: Design) { make(:adopt(whole)) }

pub fn undo() { make(:undo) }

pub fn redo() { make(:redo) }

pub fn begin_search() {
  make(:call)
  @scene = :floor
}

// Returns false if he's already searching.
pub fn choose_size(shape: Shape) -> Bool {
  if not make(:choose_size(shape)) { return false }
  @scene = :floor
  true
}

pub fn continue_search(step_count: Int) { @game.continue_search(step_count) }

pub fn stop_search() { @game.stop_search() }

// Any action that changes the design, or sets him to work on it, is a `Move` and comes through
// here. That's all that it needs to be saved, and to outlast a crash. Returns false if it's
// refused.
fn make(move: Move) -> ignorable Bool {
  if not move.is_allowed_in(@game) { return false }
  recovery.note(move, @design)
  if move.make(edit @game) { save([@design]) }
  true
}

fn save(designs: [Design]) {
  @saved.change(it => {
    for latest in designs { it.remember(latest) }
  })
}

// A tab follows what's saved until it's first used, and after that two tabs can work on different
// designs.
fn hear_of_change() {
  if recovery.is_tab_in_use { return recovery.hear_of(@saved.value) }
  @game.catch_up_with(@saved.value.to_game())
}

task recover {
  await recovery.wait_for_storage()
  @saved.read_again()
  replay = recovery.finish() else return
  @game.catch_up_with(replay.game)
  save(replay.visited)
}
