// The courtyard that this tab is in, and its game. play.stet makes every change to them, and brings
// the rest of the page along.
import ./rules/atlas
import ./rules/session { Session }
import ./rules/tile { Tile }
import ./saves

pub var courtyard = saves.courtyard_to_open()

// This is what was saved for the courtyard when this tab last read it or wrote it.
var seen = saves.progress.trail_in(@courtyard.id)
var session = Session.resume(@courtyard, @seen)

pub live game = @session.game
pub live outcome = @game.outcome()
pub live can_undo = @session.can_undo()
pub live can_redo = @session.can_redo()

// A result is saved under the courtyard's id, so the game has to be that courtyard's.
tested claim @game.fountains.map(it => it.place) == @courtyard.fountains
tested claim @game.allowance == @courtyard.allowance

// Opens a courtyard with its saved game, or Garden Gate if it has been removed. Returns false if
// that's the very courtyard that was open, with no edit since.
pub fn open(id: Str) -> Bool {
  found = saves.find(id)
  is_replaced = found != @courtyard
  @courtyard = found else atlas.garden_gate
  @seen = saves.progress.trail_in(@courtyard.id)
  @session = Session.resume(@courtyard, @seen)
  is_replaced
}

// Takes the name that's saved. Returns false if more than that has changed, so that the courtyard
// has to be opened again.
pub fn refresh() -> Bool {
  latest = saves.find(@courtyard.id) else return false
  @courtyard.name = latest.name
  latest == @courtyard and saves.progress.trail_in(@courtyard.id) == @seen
}

// Returns false if another tab has moved here, or edited or removed the courtyard, unheard.
pub fn save() -> Bool {
  is_kept = saves.record(@courtyard.id, @session, @seen)
  if is_kept { @seen = @session.trail() }
  is_kept
}

pub fn choose(tile: Tile) -> Bool { @session.choose(tile) }
pub fn undo() { @session.undo() }
pub fn redo() { @session.redo() }
