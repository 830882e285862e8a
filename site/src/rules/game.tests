import ../geometry/point { Point, origin }
import ./atlas
import ./courtyard { decagon, rosette }

// The counts in these tests came from a separate program, which worked on polygons in floats.
pub const first_choice = Tile(:kite, Point(1, 1, 0, -1), 4)
pub const second_choice = Tile(:dart, Point(4, -1, 3, -3), 9)

// In the Twin Courts, the last of these leaves one side that neither tile fits.
pub const way_to_a_dead_end: List<Tile> = [
  Tile(:kite, Point(-1, 0, -5, -2), 0),
  Tile(:kite, Point(-4, 0, -5, -1), 9),
  Tile(:kite, Point(-7, 3, -6, 3), 2),
]

// These use up Garden Gate's allowance. Only the first is on its route.
pub const way_to_run_out: List<Tile> = [
  first_choice,
  Tile(:dart, Point(-1, 0, -1, 1), 0),
  Tile(:kite, Point(4, -1, 3, -3), 2),
  Tile(:kite, Point(-1, -2, -2, -3), 5),
]

pub fn way_to_pave_the_plaza() -> List<Tile> {
  var game = Game(atlas.open_plaza)
  while game.outcome() == :playing {
    tile = game.paving.places(:kite).first_where(it => game.after(it)?.outcome() != :dead_end)
    expect game.choose(tile else game.paving.places(:dart)[0])
  }

  game.chosen()
}

pub fn sample(
  allowance: Size?,
  fountains: [Point] = [Point(1, 0, 4, 1), Point(-1, 0, -4, -1)],
) -> Courtyard {
  Courtyard {
    id: "sample",
    name: "Sample",
    advice: "",
    rooms: [decagon(origin, 7)],
    first_tiles: rosette(:kite, origin),
    fountains,
    allowance,
    route: [first_choice, second_choice],
  }
}

test "a choice costs one turn however much it forces, and the last one can win" {
  var game = Game(sample(2))
  expect game.choose(first_choice)
  expect (game.paving.tiles.size, game.choices_left(), game.reached()) == (27, 1, 1)
  expect game.outcome() == :playing

  expect game.choose(second_choice)
  expect game.choices.map(choice => choice.forced) == [21, 76]
  expect game.outcome() == :won
}

test "nothing more can be laid once the choices run out" {
  var game = Game(sample(1))
  expect game.choose(first_choice)
  expect game.outcome() == :out_of_choices
  expect not game.choose(second_choice)
}

test "a tile has to join the paving" {
  expect Game(sample(2)).after(Tile(:kite, Point(5, 0, 0, 0), 0)) is none
  expect Game(sample(2)).after(Tile(:kite, Point(Int.max_value(), 0, 0, 0), 0)) is none
}

test "a fountain is reached by the slightest touch, and not by a near miss" {
  // The sun's top corner is φ from its middle, and a basin's radius is 1.
  touching = Point(2, 0, 1, -1)    // This is φ + 1 above the middle.
  missing = Point(-6, 0, 14, -14)  // This is 0.034 higher.
  game = Game(sample(2, fountains: [touching, missing]))
  expect game.fountains.map(fountain => fountain.reached_at) == [some(0), none]
}

test "with no fountains and no limit, play goes on until it's paved or stuck" (picks: [u8; 4]) {
  var game = Game(sample(none, fountains: []))
  while game.outcome() == :playing {
    places = game.paving.places(:kite) + game.paving.places(:dart)
    expect game.choose(places[Int(picks[game.choices.size % 4]) % places.size])
  }

  expect game.outcome() is :fully_paved | :dead_end
}

test "a dead end doesn't win, even with every fountain reached" {
  var game = Game(Courtyard { ..atlas.twin_courts, fountains: [Point(2, 0, 5, -1)] })
  for tile in way_to_a_dead_end { expect game.choose(tile) }
  expect game.reached() == 1 and game.outcome() == :dead_end
}
