// Help toward a win in par, from anywhere.
import ./courtyard { Courtyard }
import ./game { Game }
import ./search { shortest_win }
import ./session { Session }
import ./tile { Tile }

pub type Hint = lay(Tile) | undo(choices: Int)

// This is for a game that has fountains, and isn't won. It may search for some seconds.
pub fn hint_for(game: Game, courtyard: Courtyard) -> Hint {
  if step_toward_par(game, courtyard) is some(tile) { return :lay(tile) }

  var session = Session(courtyard, game.chosen())
  for undone in 1..=game.choices.size {
    session.undo()
    if step_toward_par(session.game, courtyard) is not none { return :undo(undone) }
  }

  panic("a courtyard's route starts at its first tiles")
}

fn step_toward_par(game: Game, courtyard: Courtyard) -> Tile? {
  if next_on_route(game, courtyard) is some(tile) { return tile }
  route = try shortest_win(game, courtyard.par() - game.choices.size)
  route[0]
}

// On the courtyard's known route, a hint needs no search. Different choices often force the very
// same paving, so it's the pavings that are compared.
pub fn next_on_route(game: Game, courtyard: Courtyard) -> Tile? {
  made = game.choices.size
  tile = try courtyard.route.get(made)
  guide = Session(courtyard, courtyard.route[..made]).game
  if Set.of(game.paving.tiles) == Set.of(guide.paving.tiles) { tile } else { none }
}
