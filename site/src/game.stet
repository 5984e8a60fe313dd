// The player's design, the tile in their hand and the inspector's visit. They're one value, so that
// no handler can change the tiles and leave the hand or the inspector with the old ones.
import extra/undo { History }
import ./block { is_ruled_out, stays_ruled_out }
import ./copies { without_copies }
import ./design { Change, Design }
import ./hand { Cause, follow, is_one_other_tile_apart }
import ./inspection { Answer, Inspection, Verdict }
import ./shape { Shape }

// He's `interrupted` if the tiles were changed while he was searching.
pub type Phase = away | interrupted | searching(Inspection) | reported(Inspection)

// The work that he's doing, or has reported on.
pub fn Phase.inspection(self) -> read Inspection? {
  match self {
    :away | :interrupted => none
    :searching(inspection) | :reported(inspection) => inspection
  }
}

// A design `is_adopted` if it came whole, from a link or the book, and not by a change to the last.
pub type Version { design: Design, is_adopted: Bool = false }

// A step of history is described by the version that it led to, so Undo asks the one that it
// leaves, and Redo the one that it comes to. Neither is told which tile a change removed.
fn Version.cause(self) -> Cause {
  if @is_adopted { :adoption } else { :unknown }
}

pub type Game {
  current: Version,
  pub readonly history: History<Version>,
  // The position of the tile that a click lays in the plan, or none for emptying cells.
  pub readonly hand: Int? = 0,
  pub readonly phase: Phase = :away,
}
  // What he's searching, or has reported on, is what's on the workbench, less any copies.
  claim match @phase {
    :away | :interrupted => true
    :searching(inspection) | :reported(inspection) =>
      inspection.search.tiles == without_copies(@design().tiles)
  }
  // He reports as soon as he has finished, or his shift is over.
  claim if @phase is :searching(inspection) { inspection.can_go_on() }
  claim @history.max_steps == 1000
  claim if @hand is some(held) { 0 <= held < @design().tiles.size }

// Undo goes back through `earlier`, from its end.
pub fn Game.new(design: Design, earlier: [Design]) -> Game {
  claim result.design() == design and result.phase is :away

  var history = History<Version>.new()
  for step in earlier { history.record(Version { design: step }) }
  Game { current: Version { design }, history }
}

pub fn Game.design(self) -> read Design { @current.design }

// The verdict that's on show, if there is one.
pub fn Game.verdict(self) -> Verdict? {
  claim if result is some(:smallest(finding)) { finding.block.tiles == @design().tiles }
  claim if result is some(:no_block) {
    every shape: Shape { is_ruled_out(@design().tiles, shape) }
  }

  claim (result is none) == (@phase is :away | :searching(_))
  claim if @phase is :interrupted { result is some(:undecided) }
  claim if @phase is :reported(inspection) { result == inspection.verdict_on(@design().tiles) }

  match @phase {
    :away | :searching(_) => none
    :interrupted => Verdict.undecided
    :reported(inspection) => inspection.verdict_on(@design().tiles)
  }
}

// What's on show about the size that the player chose, in terms of the tiles on the workbench.
pub fn Game.answer(self) -> Answer? {
  claim match @phase {
    :away | :interrupted => result is none
    :searching(inspection) | :reported(inspection) => match inspection.answer() {
      none => result is none
      some(:made(his)) => result == Answer.made(his.made_from(@design().tiles))
      some(:unmade(shape)) => result == Answer.unmade(shape)
    }
  }

  claim if result is some(:made(block)) { block.tiles == @design().tiles }
  claim if result is some(:unmade(shape)) { is_ruled_out(@design().tiles, shape) }

  inspection = try @phase.inspection()
  match try inspection.answer() {
    :made(block) => Answer.made(block.made_from(@design().tiles))
    :unmade(shape) => {
      proof stays_ruled_out(inspection.search.tiles, @design().tiles, shape)
      Answer.unmade(shape)
    }
  }
}

// A change of tiles leaves a search undecided, and takes any other verdict away. A change of the
// plan alone does neither.
spec fn Game.has_right_visit_after(self, before: Game) -> Bool {
  if @design().tiles == before.design().tiles { return @phase == before.phase }
  if before.phase is :searching(_) { @verdict() is some(:undecided) } else { @phase is :away }
}

// The hand has the same letter, or the last if there's none. Empty stays Empty.
spec fn Game.keeps_letter_of(self, before: Game) -> Bool {
  @hand == before.hand.map(held => min(held, @design().tiles.size - 1))
}

// If the two differ by just one other tile, the hand has the same tile or a copy of it.
spec fn Game.keeps_tile_of(self, before: Game) -> Bool {
  held = before.hand else return @hand is none
  now = @hand else return false
  not is_one_other_tile_apart(held, before.design().tiles, @design().tiles)
    or @design().tiles[now] == before.design().tiles[held]
}

pub fn Game.hold(edit self, hand: Int?) {
  require if hand is some(held) { 0 <= held < @design().tiles.size } else { true }
  claim identical(self, Game { ..old self, hand })

  @hand = hand
}

// This, `adopt`, `undo` and `redo` return false if they had nothing to change.
pub fn Game.apply(edit self, change: Change) -> ignorable Bool {
  require if change is :remove(index) { index >= 0 } else { true }
  claim result == (@design() != old @design())
  claim if result { @has_right_visit_after(old self) } else { identical(self, old self) }
  claim if result {
    @designs_when_undone_and_redone() == (old @design(), @design())
  }

  claim if result { not @current.is_adopted }

  // Only the removal of an earlier tile moves the hand, which goes with its own tile.
  claim if change is :remove(removed) and old @hand is some(held) and removed < held {
    @hand == held - 1
  } else {
    @keeps_letter_of(old self)
  }

  claim if old @hand is some(held) and change is :remove(_) | :add | :duplicate(_) {
    change == :remove(held)
      or (@hand is some(now) and @design().tiles[now] == (old @design()).tiles[held])
  }

  var design = copy @design()
  design.apply(change)
  @take_step(Version { design }, :change(change))
}

pub fn Game.adopt(edit self, design: Design) -> ignorable Bool {
  claim @design() == design and result == (design != old @design())
  claim if result { @has_right_visit_after(old self) } else { identical(self, old self) }
  claim @keeps_letter_of(old self) and (@current.is_adopted or not result)

  @take_step(Version { design, is_adopted: true }, :adoption)
}

fn Game.take_step(edit self, take next: Version, cause: Cause) -> Bool {
  if next.design == @design() { return false }
  @history.record(@current)
  @go_to(next, cause)
  true
}

pub fn Game.undo(edit self) -> ignorable Bool {
  claim result == (old @history).can_undo()
  claim if result { @has_right_visit_after(old self) } else { identical(self, old self) }
  claim if old @current.is_adopted { @keeps_letter_of(old self) } else { @keeps_tile_of(old self) }

  var earlier = copy @current
  if not @history.undo(edit earlier) { return false }
  @go_to(earlier, @current.cause())
  true
}

pub fn Game.redo(edit self) -> ignorable Bool {
  claim result == (old @history).can_redo()
  claim if result { @has_right_visit_after(old self) } else { identical(self, old self) }
  claim if @current.is_adopted { @keeps_letter_of(old self) } else { @keeps_tile_of(old self) }

  var later = copy @current
  if not @history.redo(edit later) { return false }
  @go_to(later, later.cause())
  true
}

// Takes on the design and the history of a game that was saved elsewhere.
pub fn Game.catch_up_with(edit self, take other: Game) {
  claim @design() == other.design() and identical(@history, other.history)
  claim @has_right_visit_after(old self) and @keeps_tile_of(old self)

  @go_to(other.current, :unknown)
  @history = other.history
}

// Whatever is put over the player's tiles or plan, Undo brings them back, and Redo takes that Undo
// back.
pub proof fn a_change_can_be_taken_back(before: Game, design: Design) {
  require design != before.design()
  claim designs_after_undo_and_redo(before, design) == (before.design(), design)
}

spec fn designs_after_undo_and_redo(before: Game, design: Design) -> (Design, Design) {
  var game = copy before
  game.adopt(design)
  game.designs_when_undone_and_redone()
}

spec fn Game.designs_when_undone_and_redone(self) -> (Design, Design) {
  var game = copy self
  game.undo()
  undone = game.design()
  game.redo()
  (undone, game.design())
}

// This is the only place where the design changes, so the hand and the inspector always keep up.
fn Game.go_to(edit self, take next: Version, cause: Cause) {
  tiles = next.design.tiles
  if tiles != @design().tiles {
    @phase = if @phase is :searching(_) { :interrupted } else { :away }
  }

  if @hand is some(held) { @hand = follow(held, @design().tiles, tiles, cause) }
  @current = next
}

pub fn Game.begin_search(edit self) {
  claim @design() == old @design()
  claim @phase is :searching(inspection) and inspection.steps == 0 and inspection.chosen is none

  // The tiles are all that he's given, so the plan can't affect him.
  claim @phase == :searching(Inspection(@design().tiles))

  @phase = :searching(Inspection(@design().tiles))
}

// Calls him afresh, to try that shape first. Returns false if he's already searching.
pub fn Game.choose_size(edit self, shape: Shape) -> ignorable Bool {
  claim result == (old @phase is not :searching(_))
  claim if result {
    identical(self, Game { ..old self, phase: :searching(Inspection(@design().tiles, shape)) })
  } else {
    identical(self, old self)
  }

  claim if result {
    @phase is :searching(inspection) and inspection.steps == 0 and inspection.search.shape == shape
  }

  if @phase is :searching(_) { return false }
  @phase = :searching(Inspection(@design().tiles, shape))
  true
}

// He reports whatever he knows by now.
pub fn Game.stop_search(edit self) {
  claim @design() == old @design()
  claim if old @phase is :searching(so_far) {
    @verdict() is some(:undecided) and @phase == :reported(so_far)
  } else {
    @phase == old @phase
  }

  if @phase is :searching(inspection) { @phase = :reported(inspection) }
}

// Takes up to that many steps, but pauses once a shape has been settled, so that it can be seen.
pub fn Game.continue_search(edit self, step_count: Int) {
  require step_count > 0
  claim @design() == old @design()
  claim if old @phase is :searching(before) {
    match @phase {
      :searching(after) => before.steps < after.steps <= before.steps + step_count
      :reported(after) => not after.can_go_on() and after.steps <= before.steps + step_count
      :away | :interrupted => false
    }
  } else {
    @phase == old @phase
  }

  claim if (old self).answer() is some(answer) { @answer() == answer }

  :searching(so_far) = @phase else return
  var inspection = copy so_far
  for _ in 0..step_count {
    invariant if so_far.answer() is some(answer) { inspection.answer() == answer }

    inspection.advance(1)
    if inspection.search.is_settled() { break }
  }

  @phase = if inspection.can_go_on() { :searching(inspection) } else { :reported(inspection) }
}
