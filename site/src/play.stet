// The player's moves, and all else that changes which paving is showing. Each ends in
// `paving_changed`, so that no rush, hint or aim outlasts the paving that it was for.
import ./aiming
import ./current
import ./geometry/point { Spot }
import ./hints
import ./rush
import ./saves

pub live shows_loss = not rush.is_showing and current.outcome is :dead_end | :out_of_choices

pub fn lay() {
  tile = aiming.hand.aim else return
  if not current.choose(tile) { return }
  paving_changed()
  if save() { rush.show() }
}

// A finger can't hover, so its first tap aims the tile, and a second in the same place lays it.
pub fn tap(spot: Spot) {
  if aiming.point_again_at(spot) { lay() }
}

// A click only lays a tile whose preview is showing.
pub fn click(spot: Spot) {
  if aiming.hand.aim is none { aiming.point_at(spot) } else { lay() }
}

pub fn undo() {
  if not current.can_undo { return }
  current.undo()
  paving_changed()
  save()
}

pub fn redo() {
  if not current.can_redo { return }
  current.redo()
  paving_changed()
  if save() { rush.show() }
}

// This undoes every choice, so Redo can still bring them back.
pub fn start_over() {
  while current.can_undo { current.undo() }
  paving_changed()
  save()
}

// A tab that was asleep may have missed another's moves. It then drops its own, and returns false.
fn save() -> ignorable Bool {
  is_kept = current.save()
  if not is_kept { open(current.courtyard.id) }
  is_kept
}

// Saving makes it the one that a page opens on. A tab that was asleep may only then find the latest
// game there, which opens with a tile held out too.
pub fn visit(id: Str) {
  open(id)
  if not save() { aiming.start_afresh() }
}

pub fn open(id: Str) {
  is_replaced = current.open(id)
  paving_changed()
  if is_replaced { aiming.start_afresh() }
}

task follow_other_tabs {
  restart on saves.changes_heard

  catch_up()
}

// A new name is no reason to open the game again, which would drop a hint or the held tile.
pub fn catch_up() {
  if not current.refresh() { open(current.courtyard.id) }
}

fn paving_changed() {
  rush.end()
  hints.clear()
  aiming.clear()
}
