// The game that's on the page, and everything that the player can do to it.
import ./geometry/point { Spot }
import ./rules/atlas
import ./rules/hand { Hand }
import ./rules/session { Session }
import ./rules/tile { Shape, Tile }

pub var courtyard = atlas.courtyards[0]
var session = Session(@courtyard, [])
pub var hand = Hand(@session.game.paving)

// A mouse has to move this far to aim again, so a tremor can't undo a turn that a key has made.
const tremor = 0.2
var last_pointed: Spot? = none

pub live game = @session.game
pub live outcome = @game.outcome()
pub live can_aim = @outcome == :playing
pub live can_undo = @session.can_undo()
pub live can_redo = @session.can_redo()

// The preview follows just the aim, so it isn't worked out again whenever the hand moves.
live aim = @hand.aim
pub live preview = if @aim is some(tile) { @game.after(tile) } else { none }

pub fn pick_up(shape: Shape) {
  if @can_aim { @hand.pick_up(shape, @game.paving) }
}

pub fn swap() { pick_up(@hand.shape.other()) }

pub fn turn(step: Int) {
  if @can_aim { @hand.turn(step, @game.paving) }
}

pub fn hover(spot: Spot) {
  if @last_pointed is some(last) and last.distance_to(spot) < tremor { return }
  @last_pointed = spot
  point_at(spot)
}

// A tile that has found a place stays there, so that its button can lay it.
pub fn leave() {
  @last_pointed = none
  if @hand.aim is none { @hand.put_away() }
}

// A finger can't hover, so its first tap aims the tile, and a second in the same place lays it.
pub fn tap(spot: Spot) {
  before = copy @hand.aim
  point_at(spot)
  if @hand.aim == before { lay() }
}

// A click only lays a tile whose preview is showing.
pub fn click(spot: Spot) {
  if @hand.aim is none { point_at(spot) } else { lay() }
}

fn point_at(spot: Spot) {
  if @can_aim { @hand.point_at(spot, @game.paving) }
}

pub fn lay() {
  tile = @hand.aim else return
  if not @session.choose(tile) { return }
  paving_changed()
}

pub fn undo() {
  if not @can_undo { return }
  @session.undo()
  paving_changed()
}

pub fn redo() {
  if not @can_redo { return }
  @session.redo()
  paving_changed()
}

// This undoes every choice, so Redo can still bring them back.
pub fn start_over() {
  while @session.can_undo() { @session.undo() }
  paving_changed()
}

fn paving_changed() { @hand.put_away() }
