// The state of the workbench: the game so far, the tool that's in hand, and what the room shows.
import storage
import ./design { Change, Design, Tool }
import ./game { Game }
import ./recent { Recent }
import ./recovery
import ./shape { Shape }

pub table Scene | label: Str {
  floor         | "The floor"
  plan          | "My plan"
}

// These make stripes, which leaves the player plenty to improve on.
const first_code = "BRbg-GBgr-RGrb"

// Earlier versions of the page saved one design, here.
live lone_code = storage.slot<Text>("design", first_code)

// A tab follows what's saved until it's first used, and after that two tabs can work on different
// designs.
live saved = storage.slot(
  "designs",
  Recent { codes: [@lone_code.value] },
  area: :unsent,
  on.outside_change: hear_of_change(),
)

var is_in_use = false

type EarlyMove = adopt(Design) | apply(Change) | undo | redo

// Until the recovery from any crash is over, these are what the player has done, and any designs
// that have come back since they began.
var early_moves: List<EarlyMove>? = []
var recovered: Recent? = none

pub var game = game_from(@saved.value)
pub var tool = Tool.brush(:blue)
pub var scene = Scene.floor

pub live design = @game.design
pub live has_recovered = @early_moves is none

fn game_from(recent: Recent) -> Game {
  var earlier = recent.designs()
  latest = earlier.pop() else first_design()
  Game(latest, earlier)
}

fn first_design() -> Design {
  Design.from_code(first_code) else panic("the first design has a bad code")
}

pub fn pick_up(chosen: Tool) { @tool = chosen }

pub fn pick_tile(index: Int?) { @game.pick(index) }

pub fn show(chosen: Scene) { @scene = chosen }

pub fn apply(change: Change) {
  keep_design()
  note(:apply(change))
  if @game.apply(change) { save([@design]) }
}

pub fn undo() {
  if not @game.undo() { return }
  note(:undo)
  save([@design])
}

pub fn redo() {
  if not @game.redo() { return }
  note(:redo)
  save([@design])
}

pub fn adopt(changed: Design) {
  note(:adopt(changed))
  if @game.adopt(changed) { save([@design]) }
}

pub fn begin_search() {
  keep_design()
  @scene = :floor
  @game.begin_search()
}

// Returns false if he's already searching.
pub fn ask_for(shape: Shape) -> Bool {
  if not @game.ask_for(shape) { return false }
  keep_design()
  @scene = :floor
  true
}

pub fn continue_search(step_count: Int) { @game.continue_search(step_count) }

pub fn stop_search() { @game.stop_search() }

fn save(designs: [Design]) {
  @saved.change(it => {
    for latest in designs { it.remember(latest) }
  })
}

fn note(move: EarlyMove) {
  @is_in_use = true
  if edit @early_moves is some(moves) { moves.push(move) }
}

// The player is working on the design that's on show, whatever may come back from before a crash.
fn keep_design() { note(:adopt(@design)) }

fn hear_of_change() {
  if not @is_in_use {
    @game.catch_up_with(game_from(@saved.value))
  } else if not @has_recovered {
    @recovered = @saved.value
  }
}

// The early moves are made again on top of what came back, as if it had been there all along.
task recover {
  await until recovery.is_over
  @saved.read_again()
  (some(moves), some(recent)) = (@early_moves.take(), @recovered) else return
  var replayed = game_from(recent), visited = List<Design>()
  for move in moves {
    match move {
      :adopt(adopted) => replayed.adopt(adopted)
      :apply(change) => replayed.apply(change)
      :undo => replayed.undo()
      :redo => replayed.redo()
    }

    visited.push(replayed.design)
  }

  @game.catch_up_with(replayed)
  save(visited)
}

// The player's latest design, if it came back after this tab was first used.
pub fn recovered_design() -> Design? { @recovered.map(recent => game_from(recent).design) }
