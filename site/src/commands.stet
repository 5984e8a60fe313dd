// The keyboard's shortcuts.
import widgets/shortcuts { Command }
import ./bench
import ./design { Tool }
import ./shape { Shape }
import ./visit

pub type Action = select_tool(Tool) | call_or_stop | undo | redo

pub live list: List<Command<Action>> = [
  Command { id: Action.select_tool(:brush(:blue)), label: "Blue brush", keys: "b" },
  Command { id: Action.select_tool(:brush(:red)), label: "Red brush", keys: "r" },
  Command { id: Action.select_tool(:brush(:gold)), label: "Gold brush", keys: "g" },
  Command { id: Action.select_tool(:flip), label: "Flip tool", keys: "f" },
  Command { id: Action.call_or_stop, label: "Call or stop the inspector", keys: "i" },
  Command { id: Action.undo, label: "Undo", keys: "mod+z" },
  Command { id: Action.redo, label: "Redo", keys: "mod+shift+z" },
]

pub fn run(command: Action, key: KeyEvent) {
  match command {
    :select_tool(tool) => bench.select_tool(tool)
    // Each repeat of a held key would take back what the one before it did.
    :call_or_stop => if not key.repeat { call_or_stop() }
    :undo => bench.undo()
    :redo => bench.redo()
  }
}

pub fn call_or_stop() {
  if visit.phase is :searching(_) { return bench.stop_search() }
  bench.begin_search()
  Window.scroll_into_view("scene")
}

pub fn choose_size(shape: Shape) {
  if not bench.choose_size(shape) { return }
  Window.scroll_into_view("scene")

  // Coming up from the clipboard, that stops short of the room if the window can't hold both.
  Window.scroll_into_view("floor")
}

// The focus goes too, so that Tab carries on from what's on the screen.
pub fn jump_to(id: Str) {
  Window.focus(id)
  Window.scroll_to(id)
}
