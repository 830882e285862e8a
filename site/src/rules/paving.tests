import ../geometry/point { Point, origin, short_step }
import ./model

fn bare_decagon(radius: Int) -> Paving {
  Paving([Convex(List.filled_by(10, heading => short_step(heading).scaled(radius)))])
}

// The tile that has its tip at the origin.
fn fanned(shape: Shape, heading: Int) -> Tile { Tile(shape, short_step(heading), heading) }

fn after_choices(choices: [(Shape, u8)]) -> Paving {
  var paving = bare_decagon(6)
  expect paving.place(fanned(:kite, 0))
  for (shape, pick) in choices {
    places = paving.places(shape)
    if not places.is_empty() { expect paving.place(places[Int(pick) % places.size]) }
  }

  paving
}

test "a kite forces nothing, and a dart forces the two kites in its notch" {
  expect after_choices([]).tiles.size == 1

  var paving = bare_decagon(6)
  expect paving.place(fanned(:dart, 0))
  expect paving.tiles.map(tile => tile.shape) == [:dart, :kite, :kite]
}

test "four darts of a star force the fifth, and ten kites" {
  var paving = bare_decagon(6)
  for heading in [0, 2, 4, 6] {
    if not paving.tiles.has(fanned(:dart, heading)) { expect paving.place(fanned(:dart, heading)) }
  }

  expect paving.tiles.has(fanned(:dart, 8))
  expect paving.tiles.size == 15
}

test "a tile can't be laid twice, or across another" {
  var paving = after_choices([])
  expect not paving.place(fanned(:kite, 0))
  expect not paving.place(fanned(:dart, 1))
  expect paving.tiles.size == 1
}

test "by the model, each tile was legal, and each forced one had no rival" (
  choices: List<(Shape, u8)>,
) {
  paving = after_choices(choices)
  for at, tile in paving.tiles {
    before = paving.tiles[..at]
    expect model.is_legal(before, tile)
    reason = paving.reasons[at] else continue
    expect before.any(laid => laid.sides().has(reason.side.mate()))

    // These are all the ways to put a tile along that side, with the arcs matched or not.
    alongside = model.tiles_at(reason.side.start).filter(it => it.sides().any(side => {
      side.start == reason.side.start and side.end() == reason.side.end()
    }))

    expect alongside.filter(it => model.is_legal(before, it)) == [tile]
  }
}

test "the openings are the bare sides inside the walls" (choices: List<(Shape, u8)>) {
  paving = after_choices(choices)
  sides = paving.tiles.flat_map(tile => tile.sides())
  ends = Set.of(sides.map(side => (side.start, side.end())))
  bare = sides.filter(side => not ends.has((side.end(), side.start)))
  inside = bare.filter(side => Convex([side.start, side.end()]).enters(paving.rooms[0]))
  expect paving.openings.map(opening => opening.side.mate()) == inside
}

test "no open corner is left with a tile that it must have" (choices: List<(Shape, u8)>) {
  paving = after_choices(choices)
  if not paving.dead_ends().is_empty() { return }
  for corner in Set.of(paving.tiles.flat_map(tile => tile.corners())) {
    // The wall is 5.7 away at its nearest.
    if corner.spot().distance_to(origin.spot()) > 5.7 { continue }
    ways = model.ways_to_close(paving.tiles, corner)
    for tile in ways[0] {
      expect paving.tiles.has(tile) or ways.any(ring => not ring.has(tile))
    }
  }
}
