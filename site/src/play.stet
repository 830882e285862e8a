// The game that's on the page, and everything that the player can do to it.
import worker
import ./aiming
import ./current
import ./geometry/point { Spot }
import ./mine
import ./notices
import ./rules/hint { Hint, next_on_route }
import ./rush
import ./saves
import ./searches { find_hint }

// If a hint has found that par can't be made, this is how many choices ago it still could.
pub var strayed: Int? = none
pub live is_seeking_hint = seek_hint.running

pub live shows_loss = not rush.is_showing and current.outcome is :dead_end | :out_of_choices
pub live can_hint = current.courtyard.par() > 0 and current.outcome != :won and not rush.is_showing

// Saving makes it the one that a page opens on. A tab that was asleep may only then find the latest
// game there, which opens with a tile held out too.
pub fn visit(id: Str) {
  if id == current.courtyard.id { return }
  mine.stop_searching()
  open(id)
  if not save() { aiming.start_afresh() }
}

// Shows a courtyard that has just been added or edited, and has a page open on it too.
pub fn show_kept(id: Str) {
  saves.set_opened(id)
  catch_up()
  if id == current.courtyard.id { return }
  mine.stop_searching()
  open(id)
}

pub fn remove(id: Str) {
  saves.remove(id)
  catch_up()
}

task follow_other_tabs {
  restart on saves.changes_heard

  catch_up()
}

// A new name is no reason to open the game again, which would drop a hint or the held tile.
fn catch_up() {
  if not current.refresh() { open(current.courtyard.id) }
}

fn open(id: Str) {
  is_replaced = current.open(id)
  paving_changed()
  if is_replaced { aiming.start_afresh() }
}

// A tab that was asleep may have missed another's moves. It then drops its own, and returns false.
fn save() -> ignorable Bool {
  is_kept = current.save()
  if not is_kept { open(current.courtyard.id) }
  is_kept
}

// A finger can't hover, so its first tap aims the tile, and a second in the same place lays it.
pub fn tap(spot: Spot) {
  if aiming.point_again_at(spot) { lay() }
}

// A click only lays a tile whose preview is showing.
pub fn click(spot: Spot) {
  if aiming.hand.aim is none { aiming.point_at(spot) } else { lay() }
}

pub fn ask_for_hint() {
  if not @can_hint { return }
  if next_on_route(current.game, current.courtyard) is some(tile) {
    show_hint(:lay(tile))
  } else {
    seek_hint()
  }
}

// Any change to the paving stops this, so its answer is for the game that's showing.
action seek_hint() {
  skip if running

  (plan, chosen) = (current.courtyard, current.game.chosen())
  match await worker.run(() => find_hint(plan, chosen)) {
    some(advice) => show_hint(advice)
    none => notices.say_search_failed()
  }
}

pub fn stop_seeking() { seek_hint.stop() }

fn show_hint(advice: Hint) {
  match advice {
    :lay(tile) => aiming.hold_for_hint(tile)
    :undo(choices) => {
      @strayed = choices
      aiming.hold_for_hint(none)
    }
  }
}

pub fn lay() {
  tile = aiming.hand.aim else return
  if not current.choose(tile) { return }
  paving_changed()
  if save() { rush.show() }
}

pub fn undo() {
  if not current.can_undo { return }
  current.undo()
  paving_changed()
  save()
}

pub fn redo() {
  if not current.can_redo { return }
  current.redo()
  paving_changed()
  if save() { rush.show() }
}

// This undoes every choice, so Redo can still bring them back.
pub fn start_over() {
  while current.can_undo { current.undo() }
  paving_changed()
  save()
}

fn paving_changed() {
  rush.end()
  seek_hint.stop()
  @strayed = none
  aiming.clear()
}
