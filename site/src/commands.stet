// The keyboard's shortcuts. The keys that act on one square or count are in views/focus.stet and
// views/square.stet.
import widgets/shortcuts { Command, Listener }
import ./board
import ./guide
import ./shaking

pub type Order = switch_tool | hint | shake | undo | redo | help

pub const commands: List<Command<Order>> = [
  Command { id: :switch_tool, label: "Switch between ant and cross or mark", keys: "t" },
  Command { id: :hint, label: "Hint", keys: "h" },
  Command { id: :shake, label: "Shake", keys: "s" },
  Command { id: :undo, label: "Undo", keys: "mod+z" },
  Command { id: :redo, label: "Redo", keys: "mod+shift+z" },
  Command { id: :help, label: "How to play", keys: "?" },
]

var listener = Listener()
pub var shows_help = false

pub fn show_help(is_shown: Bool) { @shows_help = is_shown }

pub fn press_key(event: KeyEvent) {
  order = @listener.press(event, commands) else return
  if event.repeat and order is not :undo | :redo { return }
  match order {
    :switch_tool => board.switch_tool()
    :hint => guide.toggle_hint()
    :shake => shaking.shake()
    :undo => board.play(:undo)
    :redo => board.play(:redo)
    :help => show_help(true)
  }
}
