// The game that's on the page, and everything that the player can do to it.
import ./rules/atlas
import ./rules/hand { Hand }
import ./rules/session { Session }
import ./rules/tile { Shape, Tile }

pub var courtyard = atlas.courtyards[0]
var session = Session(@courtyard, [])
pub var hand = Hand(@session.game.paving)

pub live game = @session.game
pub live outcome = @game.outcome()
pub live can_aim = @outcome == :playing
pub live can_undo = @session.can_undo()
pub live can_redo = @session.can_redo()

// The preview follows just the aim, so it isn't worked out again whenever the hand moves.
live aim = @hand.aim
pub live preview = if @aim is some(tile) { @game.after(tile) } else { none }

pub fn pick_up(shape: Shape) {
  if @can_aim { @hand.pick_up(shape, @game.paving) }
}

pub fn turn(turns: Int) {
  if @can_aim { @hand.turn(turns, @game.paving) }
}

pub fn lay() {
  tile = @hand.aim else return
  if not @session.choose(tile) { return }
  paving_changed()
}

pub fn undo() {
  if not @can_undo { return }
  @session.undo()
  paving_changed()
}

pub fn redo() {
  if not @can_redo { return }
  @session.redo()
  paving_changed()
}

// This undoes every choice, so Redo can still bring them back.
pub fn start_over() {
  while @session.can_undo() { @session.undo() }
  paving_changed()
}

fn paving_changed() { @hand.put_away() }
