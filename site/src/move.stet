// Everything that the player can do with the design on the workbench. A move is a value, so that it
// can be made again after a crash.
import ./design { Change, Design }
import ./game { Game }
import ./shape { Shape }

pub type Move = apply(Change) | adopt(Design) | undo | redo | call | choose_size(Shape)

pub fn Move.is_allowed_in(self, game: Game) -> Bool {
  match self {
    :apply(_) | :adopt(_) | :call => true
    :undo => game.history.can_undo()
    :redo => game.history.can_redo()
    :choose_size(_) => game.phase is not :searching(_)
  }
}

// Whether it's aimed at the design that's on show, and would mean something else with another.
pub fn Move.is_about_design_on_show(self) -> Bool {
  match self {
    :apply(_) | :call | :choose_size(_) => true
    :adopt(_) | :undo | :redo => false
  }
}

// Returns true if there's a design to save.
pub fn Move.make(self, edit game: Game) -> ignorable Bool {
  match self {
    :apply(change) => return game.apply(change)
    :adopt(design) => return game.adopt(design)
    :undo => return game.undo()
    :redo => return game.redo()
    :call => game.begin_search()
    :choose_size(shape) => game.choose_size(shape)
  }

  false
}
