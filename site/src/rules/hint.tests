import ./atlas { garden_gate, kite_yard, star_court, the_clover, twin_courts }
import ./slow_search { fewest_choices_to_win }

test "following the hints wins in par" {
  courtyard = atlas.courtyards[each(0..8)]
  var game = Game(courtyard)
  while game.outcome() == :playing and hint_for(game, courtyard) is :lay(tile) {
    expect game.choose(tile)
  }

  expect game.outcome() == :won and game.choices.size == courtyard.par()
}

test "another choice that forces the same paving is still on the route" {
  courtyard = star_court
  start = Game(courtyard).after(courtyard.route[0]) else panic("it's legal")
  wanted = start.after(courtyard.route[1]) else panic("it's legal")
  others =
    (start.paving.places(:kite) + start.paving.places(:dart)).filter(it => it != courtyard.route[1])
  twins = others
    .filter_map(tile => start.after(tile))
    .filter(game => Set.of(game.paving.tiles) == Set.of(wanted.paving.tiles))
  expect hint_for(twins[0], courtyard) == :lay(courtyard.route[2])
}

fn can_make_par(game: Game, courtyard: Courtyard) -> Bool {
  fewest_choices_to_win(game, most: courtyard.par()) is not none
}

// Follows the hints to a star, and checks each of them by trying every choice.
pub fn expect_hints_to_earn_the_star(take session: Session, courtyard: Courtyard) {
  while session.game.outcome() != :won {
    match hint_for(session.game, courtyard) {
      :lay(tile) => expect session.choose(tile)
      :undo(choices) => {
        for _ in 0..choices {
          expect not can_make_par(session.game, courtyard) and session.can_undo()
          session.undo()
        }

        expect hint_for(session.game, courtyard) is :lay(_)
      }
    }
  }

  expect session.game.choices.size == courtyard.par()
}

// The owner counted these, so this also shows that no other first choice is wrongly given up.
test "58 first choices that leave the route can still make par, and the hints make it" {
  set_time_limit(480s)
  var rescued = 0
  for courtyard in atlas.courtyards[..8] {
    paving = courtyard.first_paving()
    for tile in paving.places(:kite) + paving.places(:dart) {
      session = Session(courtyard, [tile])
      if next_on_route(session.game, courtyard) is not none { continue }
      if hint_for(session.game, courtyard) == :undo(1) { continue }
      expect_hints_to_earn_the_star(session, courtyard)
      rescued += 1
    }
  }

  expect rescued == 58
}

test "from any game that isn't won, the hints earn the star, and undo only what they must" (
  number: u8,
  picks: [u8; 5],
) {
  set_time_limit(120s)

  // The slow search takes too long for many games in the other three, whose par is higher.
  easiest = [garden_gate, star_court, the_clover, twin_courts, kite_yard]
  courtyard = easiest[Int(number) % 5]
  var session = Session(courtyard, [])
  for pick in picks[..Int(number) / 5 % 6] {
    places = session.game.paving.places(:kite) + session.game.paving.places(:dart)
    if not places.is_empty() { _ = session.choose(places[Int(pick) % places.size]) }
  }

  if session.game.outcome() == :won { session.undo() }
  expect_hints_to_earn_the_star(session, courtyard)
}
