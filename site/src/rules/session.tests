import ./game { first_choice, sample, second_choice }

test "undo and redo move a whole rush at a time" {
  var session = Session(sample(2), [first_choice, second_choice])
  won = copy session.game
  session.undo()
  expect session.game.paving.tiles.size == 27
  session.undo()
  expect session.game == Game(sample(2)) and not session.can_undo()

  session.redo()
  session.redo()
  expect session.game == won and not session.can_redo()
}

test "a refused choice leaves nothing to undo, and ends a replay" {
  session = Session(sample(2), [second_choice, first_choice])
  expect session.game.choices.is_empty() and not session.can_undo()
}

test "a new choice after an undo leaves nothing to redo, but a refused one doesn't" {
  var session = Session(sample(4), [first_choice, second_choice])
  session.undo()
  expect not session.choose(first_choice) and session.can_redo()

  other = copy session.game.paving.places(:kite)[0]
  expect session.choose(other) and not session.can_redo()
  session.redo()
  expect session.game == replayed(sample(4), [first_choice, other])
  session.undo()
  expect session.game == replayed(sample(4), [first_choice])
}

test "undone choices aren't resumed once a choice before them is refused" {
  trail = Trail { made: [first_choice, first_choice], undone: [second_choice] }
  expect Session.resume(sample(4), trail).trail() == Trail { made: [first_choice] }
}

fn replayed(courtyard: Courtyard, choices: [Tile]) -> Game {
  var game = Game(courtyard)
  for tile in choices { expect game.choose(tile) }

  game
}

type Step = choose(pick: u8) | undo | redo

test "after any steps, the game is what its remaining choices would make" (steps: List<Step>) {
  courtyard = sample(4, fountains: [])
  var session = Session(courtyard, []), chosen = List<Tile>(), kept = 0
  for step in steps {
    match step {
      :choose(pick) => {
        places = session.game.paving.places(:kite) + session.game.paving.places(:dart)
        if places.is_empty() { continue }
        tile = places[Int(pick) % places.size]
        expect session.choose(tile) == (kept < 4)
        if kept < 4 {
          chosen = chosen[..kept] + [tile]
          kept += 1
        }
      }
      :undo => {
        session.undo()
        kept = max(kept - 1, 0)
      }
      :redo => {
        session.redo()
        kept = min(kept + 1, chosen.size)
      }
    }

    expect session.game == replayed(courtyard, chosen[..kept])
    expect (session.can_undo(), session.can_redo()) == (kept > 0, kept < chosen.size)
    expect session.trail() == Trail { made: chosen[..kept], undone: chosen[kept..] }
    expect Session.resume(courtyard, session.trail()) == session
  }
}
