// A game, with its Undo and Redo.
import ./courtyard { Courtyard }
import ./game { Game }
import ./tile { Tile }

// Undo brings back the last of `earlier`, and Redo the last of `undone`.
pub type Session { pub readonly game: Game, earlier: List<Game> = [], undone: List<Game> = [] }
  // Every choice can be undone, and each step either way is one choice with all that it forced.
  claim @earlier.size == @game.choices.size
  claim every at in 1..@earlier.size { leads_to(@earlier[at - 1], @earlier[at]) }
  claim if @earlier.last() is some(previous) { leads_to(previous, @game) }
  claim if @undone.last() is some(next) { leads_to(@game, next) }
  claim every at in 1..@undone.size { leads_to(@undone[at], @undone[at - 1]) }

spec fn leads_to(game: Game, next: Game) -> Bool {
  opaque

  next.choices.last() is some(choice) and next.follows(game, choice.tile)
}

// All that it takes to open a session again. Redo makes `undone` from its first tile on.
pub data Trail { made: List<Tile> = [], undone: List<Tile> = [] }

// The game that redoing everything would bring back.
fn Session.furthest(self) -> read Game {
  if @undone.is_empty() { @game } else { @undone[0] }
}

pub fn Session.trail(self) -> Trail {
  claim result.made == @game.chosen()
  claim result.made + result.undone == @furthest().chosen()

  proof redo_only_adds_choices(self, 0)
  Trail { made: @game.chosen(), undone: @furthest().chosen()[@game.choices.size..] }
}

// Follows a trail as far as the first choice that's refused, and undoes those that were undone.
pub fn Session.resume(courtyard: Courtyard, trail: Trail) -> Session {
  spec saved = trail.made + trail.undone
  spec kept = result.furthest().chosen()
  claim kept.size <= saved.size and kept == saved[..kept.size]
  claim if saved.get(kept.size) is some(refused) { not result.furthest().can_choose(refused) }
  claim result.game.chosen() == kept[..min(kept.size, trail.made.size)]
  claim result.game.is_played_in(courtyard)

  var session = Session(courtyard, trail.made + trail.undone)
  spec replayed = session.game
  while session.game.choices.size > trail.made.size {
    invariant session.furthest() == replayed and session.game.is_played_in(courtyard)
    invariant session.game.choices.size >= min(replayed.choices.size, trail.made.size)

    session.undo()
  }

  proof redo_only_adds_choices(session, 0)
  session
}

proof fn redo_only_adds_choices(session: Session, at: Size) {
  spec later = session.undone.get(at) else session.game
  spec made = session.game.choices
  claim made.size <= later.choices.size and later.choices[..made.size] == made

  if at < session.undone.size { redo_only_adds_choices(session, at + 1) }
}

// Starts a courtyard and makes these choices, as far as the first that's refused.
pub fn Session.new(courtyard: Courtyard, choices: [Tile]) -> Session {
  spec made = result.game.chosen()
  claim made.size <= choices.size and made == choices[..made.size]
  claim if choices.get(made.size) is some(refused) { not result.game.can_choose(refused) }
  claim not result.can_redo() and result.game.is_played_in(courtyard)

  var session = Session { game: Game(courtyard) }
  for at, tile in choices {
    invariant session.game.chosen() == choices[..at]

    if not session.choose(tile) { break }
  }

  session
}

pub fn Session.choose(edit self, tile: Tile) -> Bool {
  claim result == (old @game).can_choose(tile)
  claim if result { @game.follows(old @game, tile) } else { identical(self, old self) }

  // Undo still goes all the way back, but what had been undone can't come back on top of this.
  claim if result {
    @earlier == old @earlier + [old @game] and @undone.is_empty()
  }

  next = @game.after(tile) else return false
  @earlier.push(replace(edit @game, next))
  @undone.clear()
  true
}

pub fn Session.can_undo(self) -> Bool {
  claim result == not @game.choices.is_empty()

  not @earlier.is_empty()
}

pub fn Session.can_redo(self) -> Bool { not @undone.is_empty() }

pub fn Session.undo(edit self) {
  claim if old @can_undo() {
    @earlier + [@game] == old @earlier and @undone == old @undone + [old @game]
  } else {
    identical(self, old self)
  }

  previous = @earlier.pop() else return
  @undone.push(replace(edit @game, previous))
}

pub fn Session.redo(edit self) {
  claim if old @can_redo() {
    @undone + [@game] == old @undone and @earlier == old @earlier + [old @game]
  } else {
    identical(self, old self)
  }

  next = @undone.pop() else return
  @earlier.push(replace(edit @game, next))
}

// Undo removes each choice together with everything that it forced, and gives the choice back.
// Nothing calls these two, which are here because a claim by itself can't make calls that edit.
pub fn undo_restores_the_game(edit session: Session, tiles: [Tile]) {
  claim session.game == old session.game and session.earlier == old session.earlier

  tile = tiles.first() else return
  is_laid = session.choose(tile)
  undo_restores_the_game(edit session, tiles[1..])
  if is_laid { session.undo() }
}

pub fn redo_restores_the_session(edit session: Session, steps: Size) {
  claim session == old session

  if steps == 0 or not session.can_undo() { return }
  session.undo()
  redo_restores_the_session(edit session, steps - 1)
  session.redo()
}
