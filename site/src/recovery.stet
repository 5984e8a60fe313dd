// What a crash of the browser took from `:unsent` comes back a moment after the page opens, and
// replaces whatever has been saved there meanwhile. The page doesn't keep the player waiting. It
// notes their moves until then, and makes them again on top of what came back.
import ./design { Design }
import ./game { Game }
import ./move { Move }
import ./recent { Recent }

// A move that was made before the recovery was over, and the design that was on show at the time.
data EarlyMove { move: Move, shown: Design }

// Two things happen to a tab, in either order: its first move, and the end of the recovery.
type Stage =
  | opening
  | used_early(moves: List<EarlyMove>, came_back: Recent?)
  | recovered_unused
  | recovered_in_use(came_back: Design?)

var stage = Stage.opening

// Whatever there was to come back has done so, and any early moves are on top of it. Until then a
// save may be undone, and what Undo will bring back isn't known.
pub live is_over = @stage is :recovered_unused | :recovered_in_use(_)

pub live is_tab_in_use = @stage is :used_early(_, _) | :recovered_in_use(_)

// The player's latest design, if it came back under their early moves.
pub live latest_design: Design? = if @stage is :recovered_in_use(design) { design } else { none }

// A move counts even if it changes nothing here, since it may change what comes back. A link can
// have the tiles that are on show, and not those that the player had last.
pub fn note(move: Move, shown: Design) {
  early = EarlyMove { move, shown }
  match edit @stage {
    :opening => @stage = :used_early([early], none)
    :used_early(moves, _) => moves.push(early)
    :recovered_unused => @stage = :recovered_in_use(none)
    :recovered_in_use(_) => {}
  }
}

// Designs that another tab saves this early can't be told from those that come back.
pub fn hear_of(designs: Recent) {
  if @stage is :used_early(moves, _) { @stage = :used_early(moves, designs) }
}

// Storage answers about a file only once everything has come back, which test/crash.mjs checks.
// There's no such file.
pub fn wait_for_storage() { _ = await Storage.get_file("recovery") }

// The game as it would be if what came back had been there all along, and each design on the way.
pub data Replay { game: Game, visited: List<Design> }

// Returns none unless designs came back after the first move.
pub fn finish() -> Replay? {
  :used_early(moves, came_back) = copy @stage else {
    @stage = :recovered_unused
    return none
  }

  game = came_back.map(designs => designs.to_game())
  @stage = :recovered_in_use(game?.design())
  replay(moves, try game)
}

fn replay(moves: [EarlyMove], take came_back: Game) -> Replay {
  var game = came_back, visited = List<Design>()
  for early in moves {
    if early.move.is_about_design_on_show() {
      game.adopt(early.shown)
      visited.push(early.shown)
    }

    early.move.make(edit game)
    visited.push(game.design())
  }

  Replay { game, visited }
}
