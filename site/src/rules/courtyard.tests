// Pavings in the real courtyards, which have joined rooms, inward corners and a ring.
import ../geometry/point { Spot }
import ./atlas
import ./game { way_to_a_dead_end }
import ./model

fn expect_edge_as_modeled(paving: Paving, courtyard: Courtyard) {
  bare = model.bare_sides(courtyard.rooms, paving.tiles)
  expect paving.openings.map(opening => opening.side.mate()) == bare

  var places = Set<Tile>()
  dead_ends = paving.dead_ends()
  for side in bare {
    fitting = model.fits_along(paving.tiles, side)
    expect fitting.size == if dead_ends.has(side.mate()) { 0 } else { 2 }
    for tile in fitting { places.add(tile) }
  }

  offered = paving.places(:kite) + paving.places(:dart)
  expect Set.of(offered) == places and offered.size == places.size

  // The spec speaks of corners: none that's open, on the floor, has a tile that it must have.
  if not dead_ends.is_empty() { return }
  for corner in Set.of(bare.map(side => side.start)) {
    if not paving.rooms.any(room => Convex([corner]).enters(room)) { continue }
    ways = model.ways_to_close(paving.tiles, corner)
    for tile in ways[0] {
      expect paving.tiles.has(tile) or ways.any(ring => not ring.has(tile))
    }
  }
}

// Each spot of a fine grid that's on the floor is under just one tile.
fn expect_paved_from_wall_to_wall(paving: Paving, courtyard: Courtyard) {
  rooms = courtyard.rooms.map(room => room.map(corner => corner.spot()))
  for across in -60..=60 {
    for down in -60..=60 {
      spot = Spot { x: F64(across) * 0.31 + 0.0123, y: F64(down) * 0.31 + 0.0456 }
      if not rooms.any(room => model.encloses(room, spot)) { continue }
      expect paving.tiles.count(tile => model.covers(tile, spot)) == 1
    }
  }
}

test "along each route, the bare sides and what fits them are the model's" {
  courtyard = atlas.courtyards[each(0..atlas.courtyards.size)]
  var paving = courtyard.first_paving()
  expect_edge_as_modeled(paving, courtyard)
  for tile in courtyard.route {
    expect paving.place(tile)
    expect_edge_as_modeled(paving, courtyard)
  }
}

// Plays until there's a dead end or no floor left, and compares each paving with the model.
fn played_out(id: Str, picks: [u8; 4]) -> Paving {
  courtyard = atlas.find(id) else panic("there's no such courtyard")
  var paving = courtyard.first_paving()
  while not paving.openings.is_empty() and paving.dead_ends().is_empty() {
    places = paving.places(:kite) + paving.places(:dart)
    expect paving.place(places[Int(picks[paving.laid_by_hand() % 4]) % places.size])
    expect_edge_as_modeled(paving, courtyard)
  }

  if paving.openings.is_empty() { expect_paved_from_wall_to_wall(paving, courtyard) }
  for at, tile in paving.tiles {
    expect model.is_legal(paving.tiles[..at], tile)
    reason = paving.reasons[at] else continue
    expect model.fits_along(paving.tiles[..at], reason.side.mate()) == [tile]
  }

  paving
}

test "every courtyard is played out as the model says" {
  set_time_limit(120s)
  courtyard = atlas.courtyards[each(0..atlas.courtyards.size)]
  _ = played_out(courtyard.id, [3, 14, 15, 92])
}

test "so is a random game in any of them" (number: u8, picks: [u8; 4]) {
  set_time_limit(120s)
  _ = played_out(atlas.courtyards[Int(number) % atlas.courtyards.size].id, picks)
}

test "a side at the end of the seam between the Clover's lower leaves is bare" {
  _ = played_out("clover", [0, 0, 0, 48])
}

test "the Cloister's two ends can meet exactly" {
  expect played_out("cloister", [1, 7, 20, 33]).openings.is_empty()
}

test "if they're out of step, they leave dead ends on the far side" {
  dead_ends = played_out("cloister", [10, 7, 20, 33]).dead_ends()
  expect dead_ends.size == 8 and dead_ends.all(side => side.start.spot().y < -6.0)
}

test "the model finds the dead end that other tests use" {
  courtyard = atlas.twin_courts
  var paving = courtyard.first_paving()
  for tile in way_to_a_dead_end { expect paving.place(tile) }
  expect paving.dead_ends().size == 1
  expect_edge_as_modeled(paving, courtyard)
}
