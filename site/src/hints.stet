// Asking for a hint, waiting for its search, and showing it.
import worker
import ./aiming
import ./current
import ./notices
import ./rules/hint { Hint, next_on_route }
import ./rush
import ./searches { find_hint }

// If a hint has found that par can't be made, this is how many choices ago it still could.
pub var strayed: Int? = none

pub live is_seeking = seek.running
pub live can_ask = current.courtyard.par() > 0 and current.outcome != :won and not rush.is_showing

pub fn ask() {
  if not @can_ask { return }
  if next_on_route(current.game, current.courtyard) is some(tile) {
    show(:lay(tile))
  } else {
    seek()
  }
}

// Any change to the paving stops this, so its answer is for the game that's showing.
action seek() {
  skip if running

  (plan, chosen) = (current.courtyard, current.game.chosen())
  match await worker.run(() => find_hint(plan, chosen)) {
    some(advice) => show(advice)
    none => notices.say_search_failed()
  }
}

pub fn stop_seeking() { seek.stop() }

// A hint is for one paving, whether it has been found or not.
pub fn clear() {
  seek.stop()
  @strayed = none
}

fn show(advice: Hint) {
  match advice {
    :lay(tile) => aiming.hold_for_hint(tile)
    :undo(choices) => {
      @strayed = choices
      aiming.hold_for_hint(none)
    }
  }
}
