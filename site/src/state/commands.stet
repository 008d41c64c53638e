// The keyboard's shortcuts.
import widgets/shortcuts { Command }
import ../rules/tools { Tool }
import ./hand
import ./job
import ./showing { Look }

pub type Action =
  | tool(Tool)
  | look(Look)
  | shift_level(Int)
  | widen(Int)
  | cancel
  | undo
  | redo
  | help

pub const all: List<Command<Action>> = [
  Command { id: :tool(:brush), label: "Brush", keys: "b" },
  Command { id: :tool(:lasso), label: "Lasso", keys: "l" },
  Command { id: :tool(:wand), label: "Wand", keys: "w" },
  Command { id: :shift_level(-1), label: "Lighter paint", keys: "," },
  Command { id: :shift_level(1), label: "Darker paint", keys: "." },
  Command { id: :widen(-2), label: "Smaller brush", keys: "[" },
  Command { id: :widen(2), label: "Larger brush", keys: "]" },
  Command { id: :look(:map), label: "Map", keys: "1" },
  Command { id: :look(:straight), label: "Before", keys: "2" },
  Command { id: :look(:print), label: "After", keys: "3" },
  Command { id: :look(:rehearsal), label: "Rehearse", keys: "4" },
  Command { id: :cancel, label: "Drop this stroke", keys: "escape" },
  Command { id: :undo, label: "Undo", keys: "mod+z" },
  Command { id: :redo, label: "Redo", keys: "mod+shift+z" },
  Command { id: :help, label: "Help", keys: "?" },
]

var listener = shortcuts.Listener()
pub var shows_help = false

pub fn hear(event: KeyEvent) {
  if @listener.press(event, all) is some(chosen) { run(chosen) }
}

pub fn run(chosen: Action) {
  match chosen {
    :tool(tool) => hand.choose_tool(tool)
    :look(look) => showing.show(look)
    :shift_level(places) => hand.shift_level(places)
    :widen(cells) => hand.resize(hand.width + cells)
    :cancel => job.cancel_stroke()
    :undo => job.undo()
    :redo => job.redo()
    :help => @shows_help = true
  }
}

pub fn close_help() { @shows_help = false }
