// What's kept between visits: the choices and the best result in each courtyard, the player's own
// courtyards, and which one was played last. Each game is made again from its choices.
import json { Json }
import ./atlas
import ./courtyard { Courtyard }
import ./design { Design, Puzzle }
import ./game { Game }
import ./session { Session, Trail }
import ./tile { Tile }

// Each of the player's own courtyards has an id that starts with this. The rest says nothing about
// its design, which may change.
const own_prefix = "mine/"

// Its maps are keyed by the courtyards' ids.
pub type Progress {
  pub current: Text = "",  // This is the id of the last that was visited or played.
  choices: Map<Text, List<Tile>> = Map(),
  undone: Map<Text, List<Tile>> = Map(),
  pub readonly fewest_to_win: Map<Text, Int> = Map(),
  pub readonly mine: Map<Text, Puzzle> = Map(),  // These are in the order that they were added.
}

pub Progress is Json

pub fn Progress.new() -> Progress { Progress {} }

// `seen` is the trail that was saved there when this tab last looked. Returns false if another tab
// has played there since, and then keeps that tab's choices, or if the courtyard has been removed
// or has other fountains now.
pub fn Progress.record(edit self, id: Str, session: Session, seen: Trail) -> Bool {
  spec game = session.game
  spec is_gone = match (old @mine).get(id) {
    some(puzzle) => puzzle.design.fountains != game.fountains.map(it => it.place)
    none => id.starts_with(own_prefix)
  }

  // Play never brings back any part of a courtyard that was removed, or adds or removes one. Nor
  // does a game with a courtyard's old fountains count for its new ones.
  claim if is_gone { identical(self, old self) }
  claim identical(@mine, old @mine)

  // Nothing that's played later can spoil a best result.
  claim every won, fewest in old @fewest_to_win {
    @fewest_to_win.get(won) is some(now) and now <= fewest
  }

  // A best result comes only from a win, and is the fewest choices that any win there has used.
  spec best = min(game.choices.size, (old @fewest_to_win).get(id) else game.choices.size)
  claim if game.is_won() and not is_gone { @fewest_to_win.get(id) == best }
  claim every other: Text {
    (game.is_won() and other == id) or @fewest_to_win.get(other) == (old @fewest_to_win).get(other)
  }

  // Its choices are kept, both made and undone, but never in place of any that it hasn't seen.
  spec before = (old self).trail_in(id)
  claim result == (before == seen and not is_gone)
  claim is_gone or @current == id
  claim @trail_in(id) == if result { session.trail() } else { before }
  claim every other: Text {
    other == id or @trail_in(other) == (old self).trail_in(other)
  }

  if @is_out_of_date(id, session.game) { return false }
  @current = id
  if session.game.outcome() == :won {
    used = session.game.choices.size
    @fewest_to_win[id] = min(used, @fewest_to_win.get(id) else used)
  }

  if @trail_in(id) != seen { return false }
  trail = session.trail()
  @choices[id] = trail.made
  @undone[id] = trail.undone
  true
}

pub fn Progress.trail_in(self, id: Str) -> Trail {
  Trail { made: @choices.get(id) else [], undone: @undone.get(id) else [] }
}

pub fn Progress.has_star(self, courtyard: Courtyard) -> Bool {
  @fewest_to_win.get(courtyard.id) is some(fewest) and fewest <= courtyard.par()
}

pub fn Progress.find(self, id: Str) -> Courtyard? {
  if @mine.get(id) is some(puzzle) { puzzle.courtyard(id) } else { atlas.find(id) }
}

// The game is in a courtyard that has been removed, or whose fountains have been edited.
fn Progress.is_out_of_date(self, id: Str, game: Game) -> Bool {
  puzzle = @mine.get(id) else return id.starts_with(own_prefix)
  game.fountains.map(it => it.place) != puzzle.design.fountains
}

// The id of the player's courtyard that has these walls, start and fountains, under any name.
pub fn Progress.id_matching(self, design: Design) -> Text? {
  claim if result is some(id) { @mine.get(id)?.design.fingerprint() == design.fingerprint() }
  claim if result is none {
    every _, puzzle in @mine { puzzle.design.fingerprint() != design.fingerprint() }
  }

  wanted = design.fingerprint()
  for id, puzzle in @mine {
    if puzzle.design.fingerprint() == wanted { return id }
  }

  none
}

// Returns the courtyard's id. If the player has it already, theirs stays as it is. `unique` is text
// that's never given twice, so that no tab can take a new courtyard for one that was removed.
pub fn Progress.add(edit self, puzzle: Puzzle, unique: Str) -> Text {
  claim if (old self).id_matching(puzzle.design) is some(known) {
    result == known and identical(self, old self)
  } else {
    not (old @mine).has(result) and @mine.get(result) == puzzle
  }

  claim every other: Text {
    other == result or @mine.get(other) == (old @mine).get(other)
  }

  // No game or best result changes.
  claim identical(self, Progress { ..old self, mine: @mine })

  if @id_matching(puzzle.design) is some(known) { return known }
  id = "{own_prefix}{unique}"
  if @mine.has(id) { panic("an id was given twice") }
  @mine[id] = puzzle
  id
}

// A courtyard as it was when it was added. `unique` is what `add` takes.
pub data Arrival { unique: Text, puzzle: Puzzle }
Arrival is Json { is_saved = true }

// It's given this id, unless another tab has added the same design first.
pub fn Arrival.proposed_id(self) -> Text { "{own_prefix}{@unique}" }

// The id that an arrival has in the list. That's the one that it proposed, even if it has been
// edited since, or else that of the courtyard that it matches.
pub fn Progress.id_given_to(self, arrival: Arrival) -> Text? {
  if @mine.has(arrival.proposed_id()) {
    arrival.proposed_id()
  } else {
    @id_matching(arrival.puzzle.design)
  }
}

// Adds each of these that the player doesn't have yet.
pub fn Progress.receive(edit self, arrivals: [Arrival]) {
  // None is lost, and neither is anything that was saved before.
  claim every arrival in arrivals { @id_given_to(arrival) is not none }
  claim every id, puzzle in old @mine { @mine.get(id) == puzzle }
  claim identical(self, Progress { ..old self, mine: @mine })

  // Whatever is new has arrived, and isn't the same as any other courtyard.
  claim every id, puzzle in @mine {
    (old @mine).has(id)
      or ((any arrival in arrivals { arrival.proposed_id() == id and arrival.puzzle == puzzle })
        and every other, it in @mine {
          other == id or it.design.fingerprint() != puzzle.design.fingerprint()
        })
  }

  for at, arrival in arrivals {
    invariant every done in arrivals[..at] {
      @mine.has(done.proposed_id())
        or any _, it in @mine { it.design.fingerprint() == done.puzzle.design.fingerprint() }
    }

    if not @mine.has(arrival.proposed_id()) { _ = @add(arrival.puzzle, arrival.unique) }
  }
}

// One of the player's courtyards, as it was when they began to edit it.
pub data Original { id: Text, design: Design }

// What came of an edit. It's out of date if its courtyard has been removed or has other fountains
// by now, and a duplicate if it would make that the same as another.
pub type Revision = saved | out_of_date | duplicate

// The best result that saving this edit would drop. Par is the fewest choices that can win, so a
// result below it can't stand for the new fountains.
pub fn Progress.result_dropped_by(self, original: Original, puzzle: Puzzle) -> Int? {
  fewest = try @fewest_to_win.get(original.id)
  if puzzle.design.fingerprint() == original.design.fingerprint() { return none }
  if fewest < puzzle.par() { fewest } else { none }
}

// Saves an edit over its courtyard, if that can be done.
pub fn Progress.revise(edit self, original: Original, puzzle: Puzzle) -> Revision {
  spec design = puzzle.design
  spec before = (old @mine).get(original.id)
  spec has_new_fountains = design.fingerprint() != original.design.fingerprint()
  spec is_duplicate = any other, it in old @mine {
    other != original.id and it.design.fingerprint() == design.fingerprint()
  }

  spec is_up_to_date = before?.design.fingerprint() == original.design.fingerprint()
  spec is_saved = is_up_to_date and not (has_new_fountains and is_duplicate)
  claim (result == :saved) == is_saved
  claim (result == :out_of_date) == not is_up_to_date
  claim is_saved or identical(self, old self)

  // The list keeps its order, and no other courtyard, game or best result changes.
  claim @mine.keys() == (old @mine).keys()
  claim every other: Text {
    other == original.id
      or (@mine.get(other) == (old @mine).get(other)
        and @trail_in(other) == (old self).trail_in(other)
        and @fewest_to_win.get(other) == (old @fewest_to_win).get(other))
  }

  // A new name changes nothing else.
  claim if is_saved and not has_new_fountains {
    identical(self, Progress { ..old self, mine: @mine })
      and before is some(was)
      and @mine.get(original.id) == Puzzle { design, route: was.route }
  }

  // New fountains come with their par, and keep the choices that can still be made.
  spec resumed = Session.resume(puzzle.courtyard(original.id), (old self).trail_in(original.id))
  claim if is_saved and has_new_fountains {
    @mine.get(original.id) == puzzle and @trail_in(original.id) == resumed.trail()
  }

  // A best result that isn't below the new par is kept or bettered. Any other comes from a new win.
  spec best = (old @fewest_to_win).get(original.id)
  spec standing = if best is some(fewest) and fewest >= puzzle.par() { best } else { none }
  spec used = resumed.game.choices.size
  claim if is_saved and has_new_fountains {
    @fewest_to_win.get(original.id)
      == if resumed.game.is_won() { some(min(used, standing else used)) } else { standing }
  }

  (id, fingerprint) = (original.id, original.design.fingerprint())
  if @mine.get(id)?.design.fingerprint() != fingerprint { return :out_of_date }
  if puzzle.design.fingerprint() == fingerprint {
    @mine[id].design = puzzle.design
    return :saved
  }

  if @id_matching(puzzle.design) is not none { return :duplicate }
  if @result_dropped_by(original, puzzle) is not none { _ = @fewest_to_win.swap_remove(id) }
  @mine[id] = puzzle
  trail = @trail_in(id)
  _ = @record(id, Session.resume(puzzle.courtyard(id), trail), trail)
  :saved
}

// Deletes one of the player's own courtyards, with its game and result. The nine can't be removed.
pub fn Progress.remove(edit self, id: Str) {
  claim if (old @mine).has(id) {
    not @mine.has(id) and @trail_in(id) == Trail {} and not @fewest_to_win.has(id)
  } else {
    identical(self, old self)
  }

  // No other courtyard, game or best result changes.
  claim every other: Text {
    other == id
      or (@mine.get(other) == (old @mine).get(other)
        and @trail_in(other) == (old self).trail_in(other)
        and @fewest_to_win.get(other) == (old @fewest_to_win).get(other))
  }

  if not @mine.has(id) { return }
  @mine.retain((other, _) => other != id)
  _ = @choices.swap_remove(id)
  _ = @undone.swap_remove(id)
  _ = @fewest_to_win.swap_remove(id)
  if @current == id { @current = "" }
}
