// The keyboard's shortcuts.
import widgets/shortcuts { Command, Listener }
import ./aiming
import ./hints
import ./play

pub type Order = kite | dart | turn(Int) | slide(Int) | undo | redo | hint | why(Int)

pub const commands: List<Command<Order>> = [
  Command { id: :kite, label: "Hold a kite", keys: "k" },
  Command { id: :dart, label: "Hold a dart", keys: "d" },
  Command { id: :turn(-1), label: "Turn it left", keys: "left" },
  Command { id: :turn(1), label: "Turn it right", keys: "right" },
  Command { id: :slide(1), label: "Try the next place", keys: "down" },
  Command { id: :slide(-1), label: "Try the previous place", keys: "up" },
  Command { id: :why(1), label: "Ask why the next tile was laid", keys: "w" },
  Command { id: :why(-1), label: "Ask about the one before", keys: "shift+w" },
  Command { id: :undo, label: "Undo", keys: "mod+z" },
  Command { id: :redo, label: "Redo", keys: "mod+shift+z" },
  Command { id: :hint, label: "Hint", keys: "h" },
]

var listener = Listener()

// The page is a key's target when nothing in it has the focus. An Enter that repeats may have begun
// on a button that's now gone.
pub fn press_enter(key: KeyEvent) {
  if key.target_is_self and not key.repeat { play.lay() }
}

pub fn press(key: KeyEvent) {
  order = @listener.press(key, commands) else return
  match order {
    :kite => aiming.pick_up(:kite)
    :dart => aiming.pick_up(:dart)
    :turn(step) => aiming.turn(step)
    :slide(steps) => aiming.slide(steps)
    :why(step) => aiming.ask_why(step)
    :undo => play.undo()
    :redo => play.redo()
    :hint => hints.ask()
  }

  // Enter now lays the tile, and doesn't press whichever button was last used.
  Window.focus("board")
}
