// The keyboard's shortcuts.
import browser
import unicode
import widgets/shortcuts { Command }
import ../rules/tools { Tool }
import ./hand
import ./job
import ./showing { Look }

pub type Action =
  | tool(Tool)
  | look(Look)
  | shift_level(Int)
  | widen(Int)
  | cancel
  | undo
  | redo
  | help

pub const all: List<Command<Action>> = [
  Command { id: :tool(:brush), label: "Brush", keys: "b" },
  Command { id: :tool(:lasso), label: "Lasso", keys: "l" },
  Command { id: :tool(:wand), label: "Wand", keys: "w" },
  Command { id: :shift_level(-1), label: "Lighter paint", keys: "," },
  Command { id: :shift_level(1), label: "Darker paint", keys: "." },
  Command { id: :widen(-2), label: "Smaller brush", keys: "[" },
  Command { id: :widen(2), label: "Larger brush", keys: "]" },
  Command { id: :look(:map), label: "Map", keys: "1" },
  Command { id: :look(:straight), label: "Before", keys: "2" },
  Command { id: :look(:print), label: "After", keys: "3" },
  Command { id: :look(:rehearsal), label: "Rehearse", keys: "4" },
  Command { id: :cancel, label: "Drop this stroke", keys: "escape" },
  Command { id: :undo, label: "Undo", keys: "mod+z" },
  Command { id: :redo, label: "Redo", keys: "mod+shift+z" },
  Command { id: :help, label: "Help", keys: "?" },
]

var listener = shortcuts.Listener()
pub var shows_help = false

pub fn hear(event: KeyEvent) {
  var heard = copy event

  // A browser would jump to the choice that begins with the digit, but digits are the views' keys.
  if is_digit(event) and is_in_closed_list(event) {
    event.prevent_default()
    heard.in_text_field = false
  }

  if @listener.press(heard, all) is some(chosen) { run(chosen) }
}

fn is_digit(event: KeyEvent) -> Bool {
  not (event.alt or event.ctrl or event.meta)
    and event.key.chars.list() is [only]
    and unicode.is_digit(only)
}

// A browser that doesn't know `:open` ignores it inside `:is`, and would otherwise throw.
fn is_in_closed_list(event: KeyEvent) -> Bool {
  list = browser.event_of(event.handle)?.target?.as<HTMLSelectElement>() else return false
  not list.matches(":is(:open)")
}

pub fn run(chosen: Action) {
  match chosen {
    :tool(tool) => hand.choose_tool(tool)
    :look(look) => showing.show(look)
    :shift_level(places) => hand.shift_level(places)
    :widen(cells) => hand.resize(hand.width + cells)
    :cancel => job.cancel_stroke()
    :undo => job.undo()
    :redo => job.redo()
    :help => @shows_help = true
  }
}

pub fn close_help() { @shows_help = false }
