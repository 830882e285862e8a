import ../geometry/convex { Convex }
import ../geometry/point { Spot }
import ./courtyard { basin }
import ./game { Game }
import ./model
import ./slow_search { fewest_choices_to_win }

// How many tiles there are at the start of each route, and after each of its choices. These came
// from a separate program, which worked on polygons in floats, but The Clover's are the owner's.
const sizes: List<List<Int>> = [
  [5, 27, 104],
  [5, 27, 55, 250],
  [5, 6, 55, 301],
  [5, 27, 156, 308],
  [5, 27, 171, 588, 639],
  [5, 6, 54, 130],
  [5, 27, 115, 449, 475],
  [5, 27, 94, 138, 187, 253],
]

test "each route wins, with choices to spare and every arc joined" {
  number = each(0..8)
  courtyard = courtyards[number]
  var game = Game(courtyard)
  var seen: List<Int> = [game.paving.tiles.size]
  for tile in courtyard.route {
    expect game.choose(tile)
    seen.push(game.paving.tiles.size)
  }

  expect seen == sizes[number]
  expect game.outcome() == :won and game.choices_left() is some(1..=2)
  for at, tile in game.paving.tiles { expect model.is_legal(game.paving.tiles[..at], tile) }
}

// Convex is only exact for such shapes.
test "every wall runs along a heading" {
  for room in courtyards.flat_map(courtyard => courtyard.rooms) {
    for at, corner in room {
      wall = room[(at + 1) % room.size].minus(corner)
      expect wall.offsets().any(offset => offset.ones == 0 and offset.phis == 0)
    }
  }
}

// A side that ran along such a seam would enter neither room, and be taken for one under the wall.
test "no two rooms meet wall to wall, unless a third covers the seam" {
  courtyard = courtyards[each(0..courtyards.size)]
  rooms = courtyard.rooms.map(room => room.map(corner => corner.spot()))
  for room in rooms {
    for at, from in room {
      along = room[(at + 1) % room.size] - from
      outward = Spot { x: along.y, y: -along.x } * 1e-7
      for step in 0..200 {
        spot = from + along * ((F64(step) + 0.37) / 200.0)
        expect model.encloses(room, spot - outward)
        beyond = rooms.filter(other => model.encloses(other, spot + outward))
        expect beyond.is_empty() or beyond.any(other => model.encloses(other, spot - outward))
      }
    }
  }
}

test "every fountain starts dry, and stands inside the walls" {
  for courtyard in courtyards {
    expect Game(courtyard).reached() == 0
    for corner in courtyard.fountains.flat_map(basin) {
      expect courtyard.rooms.any(room => Convex([corner]).enters(Convex(room)))
    }
  }
}

test "each courtyard has its own id, and the last leads nowhere" {
  expect Set.of(courtyards.map(courtyard => courtyard.id)).size == 9
  expect following("gate")?.name == "Star Court"
  expect following("plaza") is none
}

test "par is the fewest choices that can win, in every courtyard that has a fountain" {
  set_time_limit(120s)
  winnable = courtyards.filter(courtyard => not courtyard.fountains.is_empty())
  courtyard = winnable[each(0..winnable.size)]
  expect fewest_choices_to_win(Game(courtyard)) == courtyard.par()
}

test "as The Clover's advice says, one choice on its route spills into every leaf" {
  courtyard = the_clover
  var game = Game(courtyard)
  for tile in courtyard.route { expect game.choose(tile) }

  rush = game.paving.tiles[game.choices[2].at + 1..]
  rooms = courtyard.rooms.map(room => room.map(corner => corner.spot()))
  for leaf in 1..=3 {
    in_just_that_leaf = rush.count(tile => {
      rooms.filter(room => model.encloses(room, tile.middle())) == [rooms[leaf]]
    })

    expect in_just_that_leaf > 10
  }
}
