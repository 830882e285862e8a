// A slow, plain search for tests to compare with. It shares nothing with search.stet.
import ./game { Game }
import ./tile { Tile }

// Tries every choice, but follows each paving only once, however it was reached. The answer and
// `most` both count the choices that have been made already.
pub fn fewest_choices_to_win(start: Game, most: Int = Int.max_value()) -> Int? {
  var games: List<Game> = [start]
  while not games.is_empty() and games[0].choices.size < most {
    var reached = Map<List<Tile>, Game>()
    for game in games {
      for tile in game.paving.places(:kite) + game.paving.places(:dart) {
        next = game.after(tile) else continue
        if next.outcome() == :won { return next.choices.size }
        reached[in_fixed_order(next.paving.tiles)] = next
      }
    }

    games = reached.values()
  }

  none
}

fn in_fixed_order(tiles: [Tile]) -> List<Tile> {
  tiles.sorted_by(tile => (tile.center.a, tile.center.b, tile.center.c, tile.center.d))
}
