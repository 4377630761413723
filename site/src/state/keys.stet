// The keyboard's shortcuts.
import widgets/shortcuts { Command }
import ../rules/tool { Tool }
import ../rules/trial { Ending }
import ./cursor
import ./game
import ./sign

pub type Action =
  | step(right: Int, down: Int)
  | mark(Tool)
  | row_sign
  | column_sign
  | turn(Int)
  | hint
  | follow_hint
  | suppose
  | end_trial(Ending)
  | dismiss
  | undo
  | redo

pub const listed: List<Command<Action>> = [
  Command { id: :mark(:skater), label: "Skater", keys: "s" },
  Command { id: :mark(:cross), label: "Cross", keys: "x" },
  Command { id: :mark(:pencil), label: "Pencil note", keys: "p" },
  Command { id: :row_sign, label: "Row's sign", keys: "shift+left" },
  Command { id: :column_sign, label: "Column's sign", keys: "shift+up" },
  Command { id: :turn(1), label: "Turn", keys: "t" },
  Command { id: :turn(-1), label: "Turn back", keys: "r" },
  Command { id: :hint, label: "Hint", keys: "h" },
  Command { id: :follow_hint, label: "Mark the hint", keys: "m" },
  Command { id: :suppose, label: "Suppose", keys: "u" },
  Command { id: :end_trial(:keep), label: "Keep", keys: "k" },
  Command { id: :end_trial(:go_back), label: "Go back", keys: "b" },
  Command { id: :end_trial(:rule_out), label: "Rule it out", keys: "o" },
  Command { id: :dismiss, label: "Hide or call off", keys: "escape" },
  Command { id: :undo, label: "Undo", keys: "mod+z" },
  Command { id: :redo, label: "Redo", keys: "mod+shift+z" },
]

// The help covers these in one sentence.
const arrows: List<Command<Action>> = [
  Command { id: :step(-1, 0), label: "Left", keys: "left" },
  Command { id: :step(1, 0), label: "Right", keys: "right" },
  Command { id: :step(0, -1), label: "Up", keys: "up" },
  Command { id: :step(0, 1), label: "Down", keys: "down" },
]

var listener = shortcuts.Listener()

pub fn press(event: KeyEvent) {
  chosen = @listener.press(event, listed + arrows) else return

  // A key that's held would otherwise make a mark or a line flicker, or whirl the disk.
  if event.repeat and chosen is :mark(_) | :row_sign | :column_sign | :turn(_) | :suppose { return }
  match chosen {
    :step(right, down) => cursor.step(right, down)
    :mark(tool) => cursor.use_tool(tool)
    :row_sign => if cursor.place is some(place) { sign.choose(:row(place.row)) }
    :column_sign => if cursor.place is some(place) { sign.choose(:column(place.column)) }
    :turn(quarters) => game.turn(quarters)
    :hint => game.ask_for_hint()
    :follow_hint => game.follow_hint()
    :suppose => game.toggle_waiting()
    :end_trial(ending) => game.end_trial(ending)
    :dismiss => {
      game.stop_waiting()
      game.dismiss_notice()
    }
    :undo => game.undo_move()
    :redo => game.redo_move()
  }
}

// Space and Enter belong to whichever button has the focus, so only the ice itself passes them on.
pub fn press_on_ice(event: KeyEvent) {
  if event.key != " " and event.key != "Enter" { return }
  event.prevent_default()
  if not event.repeat { cursor.use_tool(game.tool) }
}
