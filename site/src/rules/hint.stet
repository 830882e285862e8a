// Help toward a win in par, from anywhere.
import ./courtyard { Courtyard }
import ./game { Game }
import ./search { shortest_win, wins }
import ./session { Session }
import ./tile { Tile }

pub type Hint = lay(Tile) | undo(choices: Int)

// This is for a game that has fountains, and isn't won. It may search for some seconds.
pub fn hint_for(game: Game, courtyard: Courtyard) -> Hint {
  claim if result is :lay(tile) { is_good_advice(game, courtyard, tile) }
  claim if result is :undo(choices) { 1 <= choices <= game.choices.size }

  if step_toward_par(game, courtyard) is some(tile) { return :lay(tile) }

  var session = Session(courtyard, game.chosen())
  for undone in 1..=game.choices.size {
    session.undo()
    if step_toward_par(session.game, courtyard) is not none { return :undo(undone) }
  }

  panic("a courtyard's route starts at its first tiles")
}

// The tile is the next on the known route, or else it begins a win in par.
spec fn is_good_advice(game: Game, courtyard: Courtyard, tile: Tile) -> Bool {
  next_on_route(game, courtyard) == tile or any route: List<Tile> {
    route.first() == tile
      and wins(game, route)
      and game.choices.size + route.size <= courtyard.par()
  }
}

fn step_toward_par(game: Game, courtyard: Courtyard) -> Tile? {
  claim if result is some(tile) { is_good_advice(game, courtyard, tile) }

  if next_on_route(game, courtyard) is some(tile) { return tile }
  route = try shortest_win(game, courtyard.par() - game.choices.size)
  route[0]
}

// On the courtyard's known route, a hint needs no search. Different choices often force the very
// same paving, so it's the pavings that are compared.
pub fn next_on_route(game: Game, courtyard: Courtyard) -> Tile? {
  made = game.choices.size
  tile = try courtyard.route.get(made)
  guide = Session(courtyard, courtyard.route[..made]).game
  if Set.of(game.paving.tiles) == Set.of(guide.paving.tiles) { tile } else { none }
}
