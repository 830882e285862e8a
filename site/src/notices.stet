// News that isn't about the game on the board.
import widgets/toasts

pub fn say(text: Str) { toasts.show(text, duration: 10s) }

// This stays until it's dismissed, since it may come while the player is looking at another tab.
pub fn say_problem(text: Str) { toasts.show(text, kind: :error, duration: 0s) }

pub fn say_search_failed() {
  say_problem("The search couldn't start. Check your connection, and try again.")
}
