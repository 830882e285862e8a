// The game that's on the page, and everything that the player can do to it.
import worker
import ./chimes
import ./geometry/point { Spot }
import ./mine
import ./notices
import ./rules/atlas
import ./rules/courtyard { Courtyard }
import ./rules/fountain { Fountain }
import ./rules/game { Game }
import ./rules/hand { Hand }
import ./rules/hint { Hint, next_on_route }
import ./rules/session { Session }
import ./rules/tile { Shape, Tile }
import ./saves
import ./searches { find_hint }

pub live progress = saves.progress

pub var courtyard = saves.courtyard_to_open()

// This is what was saved for the courtyard when this tab last read it or wrote it.
var seen = @progress.trail_in(@courtyard.id)
var session = Session.resume(@courtyard, @seen)
pub var hand = first_hand(@session.game)

// Since a pointer last aimed, a key or a button has moved the tile or brought up a note.
var is_keyed = false

// A pointer last aimed the tile here. The page and its buttons can hold it out somewhere else.
var pointed_out: Tile? = none

// This is the position in the paving of a tile that a pointer or a key has picked out.
var asked_about: Size? = none
pub live inspected = if @hand.is_out { none } else { @asked_about }

// A key or a button can pick out a tile that's off a zoomed board, which follows this count.
pub var picks = 0
pub live picked = if @inspected is some(at) { some(@game.paving.tiles[at]) } else { @hand.aim }

// If a hint has found that par can't be made, this is how many choices ago it still could.
pub var strayed: Int? = none
pub live is_seeking_hint = seek_hint.running

// A whole rush joins the game at once, and is then shown a few tiles at a time.
var unshown = 0

pub live game = @session.game
pub live outcome = @game.outcome()
pub live tiles_shown = @game.paving.tiles.size - @unshown
pub live is_rushing = @unshown > 0
pub live shows_loss = not @is_rushing and @outcome is :dead_end | :out_of_choices
pub live can_aim = @outcome == :playing and not @is_rushing
pub live can_hint = @courtyard.par() > 0 and @outcome != :won and not @is_rushing
pub live can_undo = @session.can_undo()
pub live can_redo = @session.can_redo()

// The preview follows just the aim, so it isn't worked out again whenever the hand moves.
live aim = @hand.aim
pub live preview = if @aim is some(tile) { @game.after(tile) } else { none }

// A result is saved under the courtyard's id, so the game has to be that courtyard's.
tested claim @game.fountains.map(it => it.place) == @courtyard.fountains
tested claim @game.allowance == @courtyard.allowance

// The hand never offers a tile that would be refused.
tested claim (@hand.aim is none) == (@preview is none)

// A game that's still going opens with a tile held out, to show what one can do.
fn first_hand(opened: Game) -> Hand {
  var held = Hand(opened.paving)
  if opened.outcome() != :playing { held.put_away() }
  held
}

pub fn visit(next: Courtyard) {
  if next.id == @courtyard.id { return }
  mine.stop_searching()
  @courtyard = next
  open_saved(@courtyard.id)
  save()
  @hand = first_hand(@game)
}

// Shows a courtyard that has just been added or edited, and has a page open on it too.
pub fn show_kept(id: Str) {
  saves.set_opened(id)
  catch_up()
  if id == @courtyard.id { return }
  mine.stop_searching()
  open_saved(id)
}

pub fn remove(id: Str) {
  saves.remove(id)
  catch_up()
}

// If the courtyard has been removed, here or in another tab, this opens the first.
fn open_saved(id: Str) {
  found = saves.find(id)
  is_replaced = found != @courtyard
  @courtyard = found else atlas.garden_gate
  @seen = @progress.trail_in(@courtyard.id)
  @session = Session.resume(@courtyard, @seen)
  paving_changed()
  if is_replaced { @hand = first_hand(@game) }
}

task follow_other_tabs {
  restart on saves.changes_heard

  catch_up()
}

fn catch_up() {
  found = saves.find(@courtyard.id)

  // A new name is no reason to open the game again, which would drop a hint or the held tile.
  if found is some(latest) { @courtyard.name = latest.name }
  if @progress.trail_in(@courtyard.id) != @seen or found != @courtyard { open_saved(@courtyard.id) }
}

// A tab that was asleep may have missed another's moves. It then drops its own, and returns false.
fn save() -> ignorable Bool {
  is_kept = saves.record(@courtyard.id, @session, @seen)
  if is_kept { @seen = @session.trail() } else { open_saved(@courtyard.id) }
  is_kept
}

pub fn pick_up(shape: Shape) {
  if not @can_aim { return }
  @hand.pick_up(shape, @game.paving)
  @picks += 1
}

pub fn swap() { pick_up(@hand.shape.other()) }

pub fn turn(step: Int) {
  if not @can_aim { return }
  @hand.turn(step, @game.paving)
  picked_by_key()
}

pub fn slide(steps: Int) {
  if not @can_aim { return }
  @hand.slide(steps, @game.paving)
  picked_by_key()
}

fn picked_by_key() {
  @is_keyed = true
  @picks += 1
}

// A pointer that's at rest changes nothing, unless a dot is under it and no key has overruled that.
pub fn rest_at(spot: Spot) {
  if @is_keyed or not @can_aim { return }
  if @hand.dot_at(spot, @game.paving) is not none { point_at(spot) }
}

// A tile that has found a place stays there, so that its button can lay it.
pub fn leave() {
  @asked_about = none
  if @hand.aim is none { @hand.put_away() }
}

// A finger can't hover, so its first tap aims the tile, and a second in the same place lays it.
pub fn tap(spot: Spot) {
  before = if @hand.aim == @pointed_out { copy @hand.aim } else { none }
  point_at(spot)
  if @hand.aim == before { lay() }
}

// A click only lays a tile whose preview is showing.
pub fn click(spot: Spot) {
  if @hand.aim is none { point_at(spot) } else { lay() }
}

// Pointing at a laid tile asks why it's there, unless that's right beside a place for the held one.
pub fn point_at(spot: Spot) {
  if @is_rushing { return }
  @is_keyed = false
  if @can_aim { @hand.point_at(spot, @game.paving) }
  is_beside_a_place = @hand.aim is not none and @hand.spot().distance_to(spot) < 1.3
  @asked_about = @game.paving.tiles.find_where(tile => tile.covers(spot))
  if @asked_about is not none and not is_beside_a_place { @hand.put_away() }
  @pointed_out = @hand.aim
}

// Goes through the tiles in the order that they were laid, starting at the latest choice.
pub fn ask_why(step: Int) {
  if @is_rushing { return }
  @asked_about = match @inspected {
    some(at) => (at + step).floor_mod(@game.paving.tiles.size)
    none => @game.choices.last()?.at else 0
  }

  @hand.put_away()
  picked_by_key()
}

pub fn ask_for_hint() {
  if not @can_hint { return }
  if next_on_route(@game, @courtyard) is some(tile) { show_hint(:lay(tile)) } else { seek_hint() }
}

// Any change to the paving stops this, so its answer is for the game that's showing.
action seek_hint() {
  skip if running

  (plan, chosen) = (@courtyard, @game.chosen())
  match await worker.run(() => find_hint(plan, chosen)) {
    some(advice) => show_hint(advice)
    none => notices.say_search_failed()
  }
}

pub fn stop_seeking() { seek_hint.stop() }

fn show_hint(advice: Hint) {
  match advice {
    :lay(tile) => @hand.move_to(tile)
    :undo(choices) => {
      @strayed = choices
      @asked_about = none
      @hand.put_away()
    }
  }

  picked_by_key()
}

pub fn lay() {
  tile = @hand.aim else return
  if not @session.choose(tile) { return }
  paving_changed()
  if save() { show_rush() }
}

pub fn undo() {
  if not @can_undo { return }
  @session.undo()
  paving_changed()
  save()
}

pub fn redo() {
  if not @can_redo { return }
  @session.redo()
  paving_changed()
  if save() { show_rush() }
}

// This undoes every choice, so Redo can still bring them back.
pub fn start_over() {
  while @session.can_undo() { @session.undo() }
  paving_changed()
  save()
}

fn paving_changed() {
  show_rush.stop()
  seek_hint.stop()
  @unshown = 0
  @strayed = none
  @is_keyed = false
  @pointed_out = none
  @asked_about = none
  @hand.put_away()
}

action show_rush() {
  restart if running

  forced = @game.choices.last()?.forced else return
  chimes.ring(0)
  if Window.matches_media("(prefers-reduced-motion: reduce)") { return }
  @unshown = forced

  // A larger rush lays more at each beat, so that none lasts much over two seconds.
  beats = min(forced, 48)
  for beat in 1..=beats {
    await sleep(45ms)
    @unshown = forced - forced * beat / beats
    chimes.ring(beat)
  }
}

pub fn is_flowing(fountain: Fountain) -> Bool {
  fountain.reached_at is some(at) and at < @tiles_shown
}
