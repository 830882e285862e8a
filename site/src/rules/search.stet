// The search for the fewest choices that win.
import ./game { Game }
import ./matching { agree }
import ./opening { Opening }
import ./tile { Tile }

// Making these choices, one after another, wins the game.
pub spec fn wins(game: Game, route: [Tile]) -> Bool {
  played(game, route) is some(end) and end.is_won()
}

spec fn played(game: Game, route: [Tile]) -> Game? {
  tile = route.last() else return game
  before = try played(game, route[..route.size - 1])
  if before.after(tile) returns _ { before.after(tile) } else { none }
}

data Attempt { route: List<Tile>, game: Game }

spec fn all_follow(attempts: [Attempt], game: Game, choices: Int) -> Bool {
  every attempt in attempts {
    attempt.route.size == choices and played(game, attempt.route) == attempt.game
  }
}

// The fewest further choices that win a game that's still going, if that's no more than `most`.
//
// What can follow a paving depends on its tiles, and not on the order that they were laid in. So
// each paving is followed just once, from the shortest route to it.
pub fn shortest_win(game: Game, most: Int) -> List<Tile>? {
  claim if result is some(route) { wins(game, route) and 1 <= route.size <= most }

  var attempts: List<Attempt> = [Attempt { route: [], game }]
  var seen = Set<List<Tile>>()
  for made in 1..=most {
    invariant all_follow(attempts, game, made - 1)

    var longer = List<Attempt>()
    for attempt in attempts {
      invariant all_follow(longer, game, made)

      for (tile, next) in distinct_choices(attempt.game) {
        route = attempt.route + [tile]
        if next.outcome() == :won { return route }
        if made == most or next.outcome() != :playing { continue }

        tiles = sorted_by_place(next.paving.tiles)
        if not seen.has(tiles) { longer.push(Attempt { route, game: next }) }
        seen.add(tiles)
      }
    }

    attempts = longer
  }

  none
}

fn sorted_by_place(tiles: [Tile]) -> List<Tile> {
  tiles.sorted_by(tile => (tile.center.a, tile.center.b, tile.center.c, tile.center.d))
}

// A choice for each paving that can come next. A long edge has dozens of tiles that all force one
// another, so it takes about a twelfth of the time to lay just one of those.
fn distinct_choices(game: Game) -> List<(Tile, Game)> {
  claim every choice in result {
    game.after(choice.0) returns _ and game.after(choice.0) == choice.1
  }

  places = game.paving.places(:kite) + game.paving.places(:dart)
  var found = List<(Tile, Game)>(), covered = List<Tile>()
  for tile in places {
    if covered.has(tile) { continue }
    next = game.after(tile) else continue
    if next.outcome() != :dead_end {
      rush = Set.of(next.paving.tiles[game.paving.tiles.size + 1..])
      covered.append(twins_of(tile, places.filter(it => rush.has(it)), game.paving.openings))
    }

    found.push((tile, next))
  }

  found
}

// Of the tiles that this one forces, those that are sure to force it in return. Each rules out the
// other shape at a side of this tile, or at a side of another twin.
fn twins_of(tile: Tile, take forced: List<Tile>, openings: [Opening]) -> List<Tile> {
  var twins: List<Tile> = [tile], done = 0
  while done < twins.size {
    for rival in rivals_of(twins[done], openings) {
      twins.append(forced.filter(it => not agree(it, rival)))
      forced.retain(it => not twins.has(it))
    }

    done += 1
  }

  twins
}

// The other shape, at each bare side that this tile would cover.
fn rivals_of(tile: Tile, openings: [Opening]) -> List<Tile> {
  covered = openings.filter(opening => opening.legal(tile.shape) == tile)
  covered.filter_map(opening => opening.legal(tile.shape.other()))
}
