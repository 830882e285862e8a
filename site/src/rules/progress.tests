import ../geometry/point { Point }
import ./design { Design, solved, two_wells }
import ./game { first_choice, sample, second_choice }
import ./session { Session, Trail }

test "a star takes a win, in that courtyard, in par or better" {
  courtyard = sample(4)
  var progress = Progress()
  expect progress.record(courtyard.id, Session(courtyard, [first_choice]), Trail {})
  expect progress.fewest_to_win.is_empty() and not progress.has_star(courtyard)

  won = Session(courtyard, [first_choice, second_choice])
  expect progress.record(courtyard.id, won, Trail { made: [first_choice] })
  by_par = [1, 2, 3].map(par => Courtyard { ..courtyard, route: List.filled(par, first_choice) })
  expect by_par.map(it => progress.has_star(it)) == [false, true, true]
  expect not progress.has_star(Courtyard { ..courtyard, id: "another" })
}

test "what earlier visits have saved can still be read" {
  tile = `{"shape":"kite","center":{"a":1,"b":1,"c":0,"d":-1},"heading":4}`
  progress = json.decode<Progress>(
    `{"current":"sample","choices":{"sample":[` + tile + `]},"fewest_to_win":{"sample":2}}`
  )
  expect progress.current == "sample" and progress.has_star(sample(4))
  expect progress.trail_in("sample") == Trail { made: [first_choice] }
}

test "a win in a tab that's behind earns its star, and leaves the other tab's choices" {
  courtyard = sample(4)
  var progress = Progress()
  expect progress.record(courtyard.id, Session(courtyard, [first_choice]), Trail {})
  expect not progress.record(courtyard.id, Session(courtyard, courtyard.route), Trail {})
  expect progress.has_star(courtyard)
  expect progress.trail_in(courtyard.id) == Trail { made: [first_choice] }
}

fn titles(progress: Progress) -> List<Text> { progress.mine.values().map(it => it.design.title()) }

test "the player's courtyards are saved in the order that they came, and each just once" {
  others = [Point(5, 0, 0, 0), Point(3, 0, 0, 0)].map(center => Design {
    ..two_wells,
    fountains: [center],
    name: "At {center.a}",
  })

  again = Design { ..two_wells, fountains: two_wells.fountains.reversed(), name: "Other" }
  var progress = Progress()
  var ids = List<Text>()
  for at, design in [two_wells, others[0], again, others[1]] {
    ids.push(progress.add(solved(design), "{at}"))
  }

  expect titles(progress) == ["Two Wells", "At 5", "At 3"] and ids[2] == ids[0]

  progress.remove(ids[2])
  read = json.decode<Progress>(json.encode(progress))
  expect read == progress and titles(read) == ["At 5", "At 3"]
  expect read.find(ids[1])?.par() == 1 and read.find(ids[0]) is none
}

test "a removed courtyard leaves nothing behind, even if a tab that's behind wins there" {
  puzzle = solved(two_wells)
  var progress = Progress()
  id = progress.add(puzzle, "first")
  won = Session(puzzle.courtyard(id), [first_choice, second_choice])
  expect progress.record(id, won, Trail {}) and progress.has_star(puzzle.courtyard(id))

  progress.remove(id)
  expect not progress.record(id, won, Trail {})
  expect progress == Progress()
}
