import ../geometry/point { short_step }
import ./atlas
import ./game { first_choice, sample }
import ./session { Session }

fn paving_after(choices: [Tile]) -> Paving { Session(sample(2), choices).game.paving }

type Move = pick_up(Shape) | point_at(i8, i8) | turn(Bool) | slide(Bool) | put_away

test "a hand only aims at a legal place, and faces the way that it aims" (moves: List<Move>) {
  paving = paving_after([first_choice])
  var hand = Hand(paving)
  for move in moves {
    turns_before = hand.turns
    match move {
      :pick_up(shape) => hand.pick_up(shape, paving)
      :point_at(x, y) => hand.point_at(Spot { x: F64(x), y: F64(y) } / 16.0, paving)
      :turn(is_right) => hand.turn(if is_right { 1 } else { -1 }, paving)
      :slide(is_on) => hand.slide(if is_on { 1 } else { -1 }, paving)
      :put_away => hand.put_away()
    }

    expect (hand.turns - turns_before).abs() <= 5
    tile = hand.aim else continue
    expect paving.places(hand.shape).has(tile) and tile.heading == hand.heading()
  }
}

test "sliding visits every place, and comes back to the first" (shape: Shape) {
  paving = paving_after([first_choice])
  var hand = Hand(paving)
  hand.pick_up(shape, paving)
  first = copy hand.aim
  var visited = Set<Tile?>()
  for _ in paving.places(shape) {
    hand.slide(1, paving)
    visited.add(hand.aim)
  }

  expect visited.size == paving.places(shape).size and hand.aim == first
}

test "a tile jumps into place near the paving, and stays loose far from it" {
  paving = paving_after([])
  var hand = Hand(paving)
  hand.point_at(Spot { x: -0.4, y: -3.5 }, paving)
  expect hand.aim == first_choice

  hand.point_at(Spot { x: 0.0, y: 6.0 }, paving)
  expect hand.aim is none and hand.spot() == Spot { x: 0.0, y: 6.0 }
}

// A dot is drawn at its place's middle, and reaches 0.175 from there with its outline.
pub fn rim_of_dot(tile: Tile, heading: Heading) -> Spot {
  tile.middle() + short_step(heading).spot() * 0.17
}

test "every place along every route can be pointed at, anywhere in its dot" {
  set_time_limit(120s)
  courtyard = atlas.courtyards[each(0..8)]
  for made in 0..courtyard.par() {
    paving = Session(courtyard, courtyard.route[..made]).game.paving
    for tile in paving.places(:kite) + paving.places(:dart) {
      for spot in [tile.middle()] + List.filled_by(10, heading => rim_of_dot(tile, heading)) {
        var hand = Hand { shape: tile.shape }
        hand.point_at(spot, paving)
        expect hand.aim == tile
      }
    }
  }
}
