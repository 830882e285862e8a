import ./atlas
import ./courtyard { Courtyard }
import ./design { Design, Walls }
import ./game { sample }
import ./tile { Shape }

test "the search finds each courtyard's par, and nothing within one choice fewer" {
  set_time_limit(120s)
  courtyard = atlas.courtyards[each(0..8)]
  var game = Game(courtyard)
  expect shortest_win(game, courtyard.par() - 1) is none

  route = shortest_win(game, courtyard.par() + 1) else panic("it has a route")
  for tile in route { expect game.choose(tile) }
  expect game.outcome() == :won and route.size == courtyard.par()
}

test "no search wins without fountains, with no choices, or past the allowance" {
  expect shortest_win(Game(sample(none, fountains: [])), 2) is none
  expect shortest_win(Game(sample(4)), each(0, -1)) is none
  expect shortest_win(Game(sample(1)), 4) is none
}

// Which tiles are laid before a dead end is found can depend on their order, so those are left out.
fn pavings_of(games: [Game]) -> Set<List<Tile>> {
  sound = games.filter(game => game.outcome() != :dead_end)
  Set.of(sound.map(game => sorted_by_place(game.paving.tiles)))
}

fn after_every_choice(game: Game) -> List<Game> {
  (game.paving.places(:kite) + game.paving.places(:dart)).filter_map(tile => game.after(tile))
}

test "the choices that are skipped lead to no paving that the others don't" (
  number: u8,
  picks: [u8; 3],
) {
  set_time_limit(120s)
  courtyard = atlas.courtyards[Int(number) % 9]
  var game = Game(Courtyard { ..courtyard, fountains: [] })
  for pick in picks[..Int(number) / 9 % 4] {
    places = game.paving.places(:kite) + game.paving.places(:dart)
    if not places.is_empty() { _ = game.choose(places[Int(pick) % places.size]) }
  }

  expect pavings_of(distinct_choices(game).map(it => it.1)) == pavings_of(after_every_choice(game))
}

// Fountains only decide where a search stops, so this covers every design with these walls and this
// start. It compares the first way found to each paving with the last, in case their order matters.
fn expect_no_paving_to_be_missed(walls: Walls, start: Shape, choices: Int) {
  opening = Game(Design { walls, start }.draft())
  var pairs: List<(Game, Game)> = [(opening, opening)]
  for _ in 0..choices {
    var reached = Map<List<Tile>, (Game, Game)>()
    for (first, last) in pairs {
      games = after_every_choice(first)
      expect pavings_of(distinct_choices(last).map(it => it.1)) == pavings_of(games)
      for game in games.filter(it => it.outcome() == :playing) {
        reached.get_or_insert(sorted_by_place(game.paving.tiles), (game, game)).1 = game
      }
    }

    pairs = reached.values()
  }
}

// slow/every_paving.sh goes on to the highest par.
test "in any walls, the search misses no paving that three choices can make" {
  set_time_limit(120s)
  expect_no_paving_to_be_missed(Walls.all[each(0..9)], each(Shape.kite, Shape.dart), 3)
}
