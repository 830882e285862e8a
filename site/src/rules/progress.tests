import random
import ../geometry/point { Point }
import ./design { Center, Design, solved, two_wells }
import ./game { first_choice, sample, second_choice }
import ./session { Session, Trail }

test "a star takes a win, in that courtyard, in par or better" {
  courtyard = sample(4)
  var progress = Progress()
  expect progress.record(courtyard.id, Session(courtyard, [first_choice]), Trail {})
  expect progress.fewest_to_win.is_empty() and not progress.has_star(courtyard)

  won = Session(courtyard, [first_choice, second_choice])
  expect progress.record(courtyard.id, won, Trail { made: [first_choice] })
  by_par = [1, 2, 3].map(par => Courtyard { ..courtyard, route: List.filled(par, first_choice) })
  expect by_par.map(it => progress.has_star(it)) == [false, true, true]
  expect not progress.has_star(Courtyard { ..courtyard, id: "another" })
}

test "what earlier visits have saved can still be read" {
  tile = `{"shape":"kite","center":{"a":1,"b":1,"c":0,"d":-1},"heading":4}`
  progress = json.decode<Progress>(
    `{"current":"sample","choices":{"sample":[` + tile + `]},"fewest_to_win":{"sample":2}}`
  )
  expect progress.current == "sample" and progress.has_star(sample(4))
  expect progress.trail_in("sample") == Trail { made: [first_choice] }
}

test "a win in a tab that's behind earns its star, and leaves the other tab's choices" {
  courtyard = sample(4)
  var progress = Progress()
  expect progress.record(courtyard.id, Session(courtyard, [first_choice]), Trail {})
  expect not progress.record(courtyard.id, Session(courtyard, courtyard.route), Trail {})
  expect progress.has_star(courtyard)
  expect progress.trail_in(courtyard.id) == Trail { made: [first_choice] }
}

fn titles(progress: Progress) -> List<Text> { progress.mine.values().map(it => it.design.title()) }

test "the player's courtyards are saved in the order that they came, and each just once" {
  others = [Point(5, 0, 0, 0), Point(3, 0, 0, 0)].map(center => Design {
    ..two_wells,
    fountains: [center],
    name: "At {center.a}",
  })

  again = Design { ..two_wells, fountains: two_wells.fountains.reversed(), name: "Other" }
  var progress = Progress()
  var ids = List<Text>()
  for at, design in [two_wells, others[0], again, others[1]] {
    ids.push(progress.add(solved(design), "{at}"))
  }

  expect titles(progress) == ["Two Wells", "At 5", "At 3"] and ids[2] == ids[0]

  progress.remove(ids[2])
  read = json.decode<Progress>(json.encode(progress))
  expect read == progress and titles(read) == ["At 5", "At 3"]
  expect read.find(ids[1])?.par() == 1 and read.find(ids[0]) is none
}

test "a removed courtyard leaves nothing behind, even if a tab that's behind wins there" {
  puzzle = solved(two_wells)
  var progress = Progress()
  id = progress.add(puzzle, "first")
  won = Session(puzzle.courtyard(id), [first_choice, second_choice])
  expect progress.record(id, won, Trail {}) and progress.has_star(puzzle.courtyard(id))

  progress.remove(id)
  expect not progress.record(id, won, Trail {})
  expect progress == Progress()
}

const left = Point(-1, 0, -4, -1)
const right = Point(1, 0, 4, 1)
const top = Point(5, 0, 0, 0)
const bottom = Point(-5, 0, 0, 0)

fn wells(fountains: [Center]) -> Puzzle { solved(Design { ..two_wells, fountains }) }

// Adds a courtyard, and plays this trail there.
fn Progress.add_played(edit self, puzzle: Puzzle, trail: Trail) -> Original {
  id = @add(puzzle, "{@mine.size}")
  expect @record(id, Session.resume(puzzle.courtyard(id), trail), Trail {})
  expect @trail_in(id) == trail
  Original { id, design: puzzle.design }
}

const both_made = Trail { made: [first_choice, second_choice] }

test "an edit keeps the choices that can still be made, and a game that's now won is a win" {
  just_first = Trail { made: [first_choice] }
  first_undone = Trail { undone: [first_choice] }
  (before, edited, after, best) = each<(Trail, Puzzle, Trail, Int?)>(
    (both_made, wells([right, left, bottom]), both_made, 2),
    (both_made, wells([right]), both_made, 2),
    (both_made, wells([left]), just_first, 1),
    (Trail { ..just_first, undone: [second_choice] }, wells([left]), just_first, 1),
    (Trail { undone: both_made.made }, wells([left]), first_undone, none),
  )
  var progress = Progress()
  original = progress.add_played(wells([right, left]), before)
  expect progress.revise(original, edited) == :saved
  expect progress.trail_in(original.id) == after and progress.fewest_to_win.get(original.id) == best
}

test "an edit drops a best result that's below the new par, until the courtyard is won again" {
  var progress = Progress()
  original = progress.add_played(wells([left]), Trail { made: [first_choice] })
  (id, harder) = (original.id, wells([left, right]))
  expect progress.fewest_to_win.get(id) == 1 and progress.result_dropped_by(original, harder) == 1
  expect progress.result_dropped_by(original, wells([right])) is none
  expect progress.revise(original, harder) == :saved
  expect not progress.fewest_to_win.has(id) and not progress.has_star(harder.courtyard(id))

  won = Session(harder.courtyard(id), both_made.made)
  expect progress.record(id, won, Trail { made: [first_choice] })
  expect progress.fewest_to_win.get(id) == 2
}

test "an edit isn't saved over a courtyard that has gone or changed, or to match another" {
  var progress = Progress()
  original = progress.add_played(wells([right, left]), both_made)
  change = each("removed", "removed and added again", "edited", "matches another")
  match change {
    "removed" => progress.remove(original.id)
    "removed and added again" => {
      progress.remove(original.id)
      _ = progress.add(wells([right, left]), "again")
    }
    "edited" => expect progress.revise(original, wells([right])) == :saved
    else => _ = progress.add_played(wells([top]), Trail {})
  }

  before = copy progress
  refusal: Revision = if change == "matches another" { :duplicate } else { :out_of_date }
  expect progress.revise(original, wells([top])) == refusal and progress == before
}

test "a win with a courtyard's old fountains counts for nothing" {
  var progress = Progress()
  original = progress.add_played(wells([left]), Trail {})
  expect progress.revise(original, wells([left, right])) == :saved

  (before, stale) = (copy progress, Session(wells([left]).courtyard(original.id), [first_choice]))
  expect stale.game.outcome() == :won
  expect not progress.record(original.id, stale, Trail {}) and progress == before
}

// No edit may leave the list saying something that can't be so.
test "after any run of edits and play, no result is below its par, and no courtyard is there twice" {
  set_time_limit(120s)
  puzzles = [wells([left]), wells([right]), wells([left, right]), wells([right, left, bottom])]
  var dice = random.new(each(0..4)), progress = Progress()
  ids = [progress.add(puzzles[0], "a"), progress.add(puzzles[2], "b")]
  for _ in 0..40 {
    id = ids[dice.below(2)]
    (puzzle, seen) = (copy progress.mine[id], progress.trail_in(id))
    if dice.below(2) == 0 {
      _ = progress.revise(Original { id, design: puzzle.design }, puzzles[dice.below(4)])
    } else {
      var session = Session(puzzle.courtyard(id), [puzzle.route, both_made.made][dice.below(2)])
      for _ in 0..dice.below(3) { session.undo() }
      expect progress.record(id, session, seen)
    }

    now = progress.mine[id].courtyard(id)
    expect (progress.fewest_to_win.get(id) else now.par()) >= now.par()
    expect Session.resume(now, progress.trail_in(id)).trail() == progress.trail_in(id)
    expect progress.mine.keys() == ids
    expect progress.mine[ids[0]].design.fingerprint() != progress.mine[ids[1]].design.fingerprint()
  }
}
