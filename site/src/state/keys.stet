// The keyboard's shortcuts.
import widgets/shortcuts { Command }
import ./boat
import ./help_sheet
import ./orders
import ./room

pub type Order = sail | hurry | port | starboard | steer | notebook | let_go | help

pub const commands: List<Command<Order>> = [
  Command { id: :sail, label: "Hoist or lower the sail", keys: "s" },
  Command { id: :hurry, label: "Hurry the hours", keys: "f" },
  Command { id: :port, label: "Turn to port", keys: "a" },
  Command { id: :starboard, label: "Turn to starboard", keys: "d" },
  Command { id: :steer, label: "Steer where you look", keys: "w" },
  Command { id: :notebook, label: "Open or close the notebook", keys: "n" },
  Command { id: :let_go, label: "Let go of a star", keys: "escape" },
  Command { id: :help, label: "Help", keys: "?" },
]

var listener = shortcuts.Listener()

pub fn press(event: KeyEvent) {
  order = @listener.press(event, commands) else return
  match order {
    :sail => boat.toggle_sail()
    :hurry => boat.toggle_hurry()
    :port => orders.steer_to_port()
    :starboard => orders.steer_to_starboard()
    :steer => orders.steer_by_eye()
    :notebook => room.toggle_notebook()
    :let_go => orders.choose(none)
    :help => help_sheet.set_open(true)
  }
}
