// What's kept between visits. It has just the choices and the player's own courtyards, since the
// rest follows from them.
import json { Json }
import ./atlas
import ./courtyard { Courtyard }
import ./design { Puzzle, is_design_id }
import ./session { Session, Trail }
import ./tile { Tile }

// Its maps are keyed by the courtyards' ids.
pub type Progress {
  pub current: Text = "",
  choices: Map<Text, List<Tile>> = Map(),
  undone: Map<Text, List<Tile>> = Map(),
  pub readonly fewest_to_win: Map<Text, Int> = Map(),
  pub readonly mine: Map<Text, Puzzle> = Map(),  // These are in the order that they were added.
}

pub Progress is Json

pub fn Progress.new() -> Progress { Progress {} }

// `seen` is the trail that was saved there when this tab last looked. Returns false if another tab
// has played there since, and then keeps that tab's choices, or if the courtyard has been removed.
pub fn Progress.record(edit self, id: Str, session: Session, seen: Trail) -> Bool {
  spec game = session.game
  spec is_gone = (old self).is_removed(id)

  // Play never brings back any part of a courtyard that was removed, or adds or removes one.
  claim if is_gone { identical(self, old self) }
  claim identical(@mine, old @mine)

  // Nothing that's played later can spoil a best result.
  claim every won, fewest in old @fewest_to_win {
    @fewest_to_win.get(won) is some(now) and now <= fewest
  }

  // A best result comes only from a win, and is the fewest choices that any win there has used.
  spec best = min(game.choices.size, (old @fewest_to_win).get(id) else game.choices.size)
  claim if game.is_won() and not is_gone { @fewest_to_win.get(id) == best }
  claim every other: Text {
    (game.is_won() and other == id) or @fewest_to_win.get(other) == (old @fewest_to_win).get(other)
  }

  // Its choices are kept, both made and undone, but never in place of any that it hasn't seen.
  spec before = (old self).trail_in(id)
  claim result == (before == seen and not is_gone)
  claim is_gone or @current == id
  claim @trail_in(id) == if result { session.trail() } else { before }
  claim every other: Text {
    other == id or @trail_in(other) == (old self).trail_in(other)
  }

  if @is_removed(id) { return false }
  @current = id
  if session.game.outcome() == :won {
    used = session.game.choices.size
    @fewest_to_win[id] = min(used, @fewest_to_win.get(id) else used)
  }

  if @trail_in(id) != seen { return false }
  trail = session.trail()
  @choices[id] = trail.made
  @undone[id] = trail.undone
  true
}

pub fn Progress.trail_in(self, id: Str) -> Trail {
  Trail { made: @choices.get(id) else [], undone: @undone.get(id) else [] }
}

pub fn Progress.has_star(self, courtyard: Courtyard) -> Bool {
  @fewest_to_win.get(courtyard.id) is some(fewest) and fewest <= courtyard.par()
}

pub fn Progress.find(self, id: Str) -> Courtyard? {
  if @mine.get(id) is some(puzzle) { puzzle.courtyard() } else { atlas.find(id) }
}

fn Progress.is_removed(self, id: Str) -> Bool { is_design_id(id) and not @mine.has(id) }

// If the player has this courtyard already, theirs stays as it is.
pub fn Progress.add(edit self, puzzle: Puzzle) {
  spec id = puzzle.design.id()
  claim @mine.get(id) == ((old @mine).get(id) else puzzle)
  claim every other: Text { other == id or @mine.get(other) == (old @mine).get(other) }

  // No game or best result changes.
  claim identical(self, Progress { ..old self, mine: @mine })

  _ = @mine.get_or_insert(puzzle.design.id(), puzzle)
}

// Deletes one of the player's own courtyards, with its game and result. The nine can't be removed.
pub fn Progress.remove(edit self, id: Str) {
  claim if (old @mine).has(id) {
    not @mine.has(id) and @trail_in(id) == Trail {} and not @fewest_to_win.has(id)
  } else {
    identical(self, old self)
  }

  // No other courtyard, game or best result changes.
  claim every other: Text {
    other == id
      or (@mine.get(other) == (old @mine).get(other)
        and @trail_in(other) == (old self).trail_in(other)
        and @fewest_to_win.get(other) == (old @fewest_to_win).get(other))
  }

  if not @mine.has(id) { return }
  @mine.retain((other, _) => other != id)
  _ = @choices.swap_remove(id)
  _ = @undone.swap_remove(id)
  _ = @fewest_to_win.swap_remove(id)
  if @current == id { @current = "" }
}
