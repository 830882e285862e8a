// A game, with its Undo and Redo.
import extra/undo { History }
import ./courtyard { Courtyard }
import ./game { Game }
import ./tile { Tile }

pub type Session { pub readonly game: Game, history: History<Game> }
  claim @history.max_steps > 0

// Starts a courtyard and makes these choices, as far as the first that's refused.
pub fn Session.new(courtyard: Courtyard, choices: [Tile]) -> Session {
  var session = Session { game: Game(courtyard), history: History<Game>.new() }
  for tile in choices {
    if not session.choose(tile) { break }
  }

  session
}

pub fn Session.choose(edit self, tile: Tile) -> Bool {
  next = @game.after(tile) else return false
  @history.record(replace(edit @game, next))
  true
}

pub fn Session.can_undo(self) -> Bool { @history.can_undo() }
pub fn Session.can_redo(self) -> Bool { @history.can_redo() }
pub fn Session.undo(edit self) { @history.undo(edit @game) }
pub fn Session.redo(edit self) { @history.redo(edit @game) }

// Undo removes a choice together with everything that it forced, and gives the choice back. Nothing
// calls this, which is here because a claim by itself can't make calls that edit.
pub fn undo_restores_the_game(take session: Session, tile: Tile) -> Bool {
  claim result

  before = copy session.game
  if session.choose(tile) { session.undo() }
  session.game == before
}
