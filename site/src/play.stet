// The game that's on the page, and everything that the player can do to it.
import worker
import ./current
import ./geometry/point { Spot }
import ./mine
import ./notices
import ./rules/game { Game }
import ./rules/hand { Hand }
import ./rules/hint { Hint, next_on_route }
import ./rules/tile { Shape, Tile }
import ./rush
import ./saves
import ./searches { find_hint }

pub var hand = first_hand(current.game)

// Since a pointer last aimed, a key or a button has moved the tile or brought up a note.
var is_keyed = false

// A pointer last aimed the tile here. The page and its buttons can hold it out somewhere else.
var pointed_out: Tile? = none

// This is the position in the paving of a tile that a pointer or a key has picked out.
var asked_about: Size? = none
pub live inspected = if @hand.is_out { none } else { @asked_about }

// A key or a button can pick out a tile that's off a zoomed board, which follows this count.
pub var picks = 0

pub live picked = if @inspected is some(at) {
  some(current.game.paving.tiles[at])
} else {
  @hand.aim
}

// If a hint has found that par can't be made, this is how many choices ago it still could.
pub var strayed: Int? = none
pub live is_seeking_hint = seek_hint.running

pub live shows_loss = not rush.is_showing and current.outcome is :dead_end | :out_of_choices
pub live can_aim = current.outcome == :playing and not rush.is_showing
pub live can_hint = current.courtyard.par() > 0 and current.outcome != :won and not rush.is_showing

// The preview follows just the aim, so it isn't worked out again whenever the hand moves.
live aim = @hand.aim
pub live preview = if @aim is some(tile) { current.game.after(tile) } else { none }

// The hand never offers a tile that would be refused.
tested claim (@hand.aim is none) == (@preview is none)

// A game that's still going opens with a tile held out, to show what one can do.
fn first_hand(opened: Game) -> Hand {
  var held = Hand(opened.paving)
  if opened.outcome() != :playing { held.put_away() }
  held
}

// Saving makes it the one that a page opens on. A tab that was asleep may only then find the latest
// game there, which opens with a tile held out too.
pub fn visit(id: Str) {
  if id == current.courtyard.id { return }
  mine.stop_searching()
  open(id)
  if not save() { @hand = first_hand(current.game) }
}

// Shows a courtyard that has just been added or edited, and has a page open on it too.
pub fn show_kept(id: Str) {
  saves.set_opened(id)
  catch_up()
  if id == current.courtyard.id { return }
  mine.stop_searching()
  open(id)
}

pub fn remove(id: Str) {
  saves.remove(id)
  catch_up()
}

task follow_other_tabs {
  restart on saves.changes_heard

  catch_up()
}

// A new name is no reason to open the game again, which would drop a hint or the held tile.
fn catch_up() {
  if not current.refresh() { open(current.courtyard.id) }
}

fn open(id: Str) {
  is_replaced = current.open(id)
  paving_changed()
  if is_replaced { @hand = first_hand(current.game) }
}

// A tab that was asleep may have missed another's moves. It then drops its own, and returns false.
fn save() -> ignorable Bool {
  is_kept = current.save()
  if not is_kept { open(current.courtyard.id) }
  is_kept
}

pub fn pick_up(shape: Shape) {
  if not @can_aim { return }
  @hand.pick_up(shape, current.game.paving)
  @picks += 1
}

pub fn swap() { pick_up(@hand.shape.other()) }

pub fn turn(step: Int) {
  if not @can_aim { return }
  @hand.turn(step, current.game.paving)
  picked_by_key()
}

pub fn slide(steps: Int) {
  if not @can_aim { return }
  @hand.slide(steps, current.game.paving)
  picked_by_key()
}

fn picked_by_key() {
  @is_keyed = true
  @picks += 1
}

// A pointer that's at rest changes nothing, unless a dot is under it and no key has overruled that.
pub fn rest_at(spot: Spot) {
  if @is_keyed or not @can_aim { return }
  if @hand.dot_at(spot, current.game.paving) is not none { point_at(spot) }
}

// A tile that has found a place stays there, so that its button can lay it.
pub fn leave() {
  @asked_about = none
  if @hand.aim is none { @hand.put_away() }
}

// A finger can't hover, so its first tap aims the tile, and a second in the same place lays it.
pub fn tap(spot: Spot) {
  before = if @hand.aim == @pointed_out { copy @hand.aim } else { none }
  point_at(spot)
  if @hand.aim == before { lay() }
}

// A click only lays a tile whose preview is showing.
pub fn click(spot: Spot) {
  if @hand.aim is none { point_at(spot) } else { lay() }
}

// Pointing at a laid tile asks why it's there, unless that's right beside a place for the held one.
pub fn point_at(spot: Spot) {
  if rush.is_showing { return }
  @is_keyed = false
  if @can_aim { @hand.point_at(spot, current.game.paving) }
  is_beside_a_place = @hand.aim is not none and @hand.spot().distance_to(spot) < 1.3
  @asked_about = current.game.paving.tiles.find_where(tile => tile.covers(spot))
  if @asked_about is not none and not is_beside_a_place { @hand.put_away() }
  @pointed_out = @hand.aim
}

// Goes through the tiles in the order that they were laid, starting at the latest choice.
pub fn ask_why(step: Int) {
  if rush.is_showing { return }
  @asked_about = match @inspected {
    some(at) => (at + step).floor_mod(current.game.paving.tiles.size)
    none => current.game.choices.last()?.at else 0
  }

  @hand.put_away()
  picked_by_key()
}

pub fn ask_for_hint() {
  if not @can_hint { return }
  if next_on_route(current.game, current.courtyard) is some(tile) {
    show_hint(:lay(tile))
  } else {
    seek_hint()
  }
}

// Any change to the paving stops this, so its answer is for the game that's showing.
action seek_hint() {
  skip if running

  (plan, chosen) = (current.courtyard, current.game.chosen())
  match await worker.run(() => find_hint(plan, chosen)) {
    some(advice) => show_hint(advice)
    none => notices.say_search_failed()
  }
}

pub fn stop_seeking() { seek_hint.stop() }

fn show_hint(advice: Hint) {
  match advice {
    :lay(tile) => @hand.move_to(tile)
    :undo(choices) => {
      @strayed = choices
      @asked_about = none
      @hand.put_away()
    }
  }

  picked_by_key()
}

pub fn lay() {
  tile = @hand.aim else return
  if not current.choose(tile) { return }
  paving_changed()
  if save() { rush.show() }
}

pub fn undo() {
  if not current.can_undo { return }
  current.undo()
  paving_changed()
  save()
}

pub fn redo() {
  if not current.can_redo { return }
  current.redo()
  paving_changed()
  if save() { rush.show() }
}

// This undoes every choice, so Redo can still bring them back.
pub fn start_over() {
  while current.can_undo { current.undo() }
  paving_changed()
  save()
}

fn paving_changed() {
  rush.end()
  seek_hint.stop()
  @strayed = none
  @is_keyed = false
  @pointed_out = none
  @asked_about = none
  @hand.put_away()
}
