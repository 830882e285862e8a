// What's kept between visits. It has just the choices, since the rest follows from them.
import json { Json }
import ./courtyard { Courtyard }
import ./session { Session, Trail }
import ./tile { Tile }

// Its maps are keyed by the courtyards' ids.
pub type Progress {
  pub current: Text = "",
  choices: Map<Text, List<Tile>> = Map(),
  undone: Map<Text, List<Tile>> = Map(),
  pub readonly fewest_to_win: Map<Text, Int> = Map(),
}

pub Progress is Json

pub fn Progress.new() -> Progress { Progress {} }

// `seen` is the trail that was saved there when this tab last looked. Returns false if another tab
// has played there since, and then keeps that tab's choices.
pub fn Progress.record(edit self, id: Str, session: Session, seen: Trail) -> Bool {
  spec game = session.game

  // Nothing that's played later can spoil a best result.
  claim every won, fewest in old @fewest_to_win {
    @fewest_to_win.get(won) is some(now) and now <= fewest
  }

  // A best result comes only from a win, and is the fewest choices that any win there has used.
  spec best = min(game.choices.size, (old @fewest_to_win).get(id) else game.choices.size)
  claim if game.is_won() { @fewest_to_win.get(id) == best }
  claim every other: Text {
    (game.is_won() and other == id) or @fewest_to_win.get(other) == (old @fewest_to_win).get(other)
  }

  // Its choices are kept, both made and undone, but never in place of any that it hasn't seen.
  spec before = (old self).trail_in(id)
  claim result == (before == seen)
  claim @current == id and @trail_in(id) == if result { session.trail() } else { before }
  claim every other: Text {
    other == id or @trail_in(other) == (old self).trail_in(other)
  }

  @current = id
  if session.game.outcome() == :won {
    used = session.game.choices.size
    @fewest_to_win[id] = min(used, @fewest_to_win.get(id) else used)
  }

  if @trail_in(id) != seen { return false }
  trail = session.trail()
  @choices[id] = trail.made
  @undone[id] = trail.undone
  true
}

pub fn Progress.trail_in(self, id: Str) -> Trail {
  Trail { made: @choices.get(id) else [], undone: @undone.get(id) else [] }
}

pub fn Progress.has_star(self, courtyard: Courtyard) -> Bool {
  @fewest_to_win.get(courtyard.id) is some(fewest) and fewest <= courtyard.par()
}
