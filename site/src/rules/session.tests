import ./game { first_choice, sample, second_choice }

test "undo and redo move a whole rush at a time" {
  var session = Session(sample(2), [first_choice, second_choice])
  won = copy session.game
  session.undo()
  expect session.game.paving.tiles.size == 27
  session.undo()
  expect session.game == Game(sample(2)) and not session.can_undo()

  session.redo()
  session.redo()
  expect session.game == won and not session.can_redo()
}

test "a refused choice leaves nothing to undo, and ends a replay" {
  session = Session(sample(2), [second_choice, first_choice])
  expect session.game.choices.is_empty() and not session.can_undo()
}
