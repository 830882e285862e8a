import ./atlas

test "following the hints wins in par" {
  courtyard = atlas.courtyards[each(0..8)]
  var game = Game(courtyard)
  while hint_for(game, courtyard) is some(:lay(tile)) { expect game.choose(tile) }

  expect game.outcome() == :won and game.choices.size == courtyard.par()
}

test "another choice that forces the same paving is still on the route" {
  courtyard = atlas.courtyards[1]
  start = Game(courtyard).after(courtyard.route[0]) else panic("it's legal")
  wanted = start.after(courtyard.route[1]) else panic("it's legal")
  others =
    (start.paving.places(:kite) + start.paving.places(:dart)).filter(it => it != courtyard.route[1])
  twins = others
    .filter_map(tile => start.after(tile))
    .filter(game => Set.of(game.paving.tiles) == Set.of(wanted.paving.tiles))
  expect hint_for(twins[0], courtyard) == :lay(courtyard.route[2])
}
