import json
import test_tabs { BrowserTab, css, open_tab, wait }
import ../geometry/point { Point, Spot }
import ../rules/atlas
import ../rules/design { Design, Puzzle, Walls }
import ../rules/game { first_choice, second_choice, way_to_a_dead_end, way_to_run_out }
import ../rules/progress { Progress }
import ../rules/session { Session }
import ../rules/tile { Shape }
import ../testing/input { inside, point_to }
import ../testing/reading { remark, tiles_drawn }
import ../testing/steps { lay_by_mouse, opened }
import ../testing/stored { resume, saved_game }

with test_tabs

test "pointing at a laid tile says how it got there" {
  tab = resume("gate", [first_choice, second_choice])
  expect tab.texts(css(".choice text")) == ["1", "2"]
  point_to(tab, inside(second_choice))
  expect remark(tab) == ["This dart was your choice 2", "It forced 76 tiles."]
  point_to(tab, Spot { x: 0.0, y: -1.0 })
  expect remark(tab)[0] == "This kite was here at the start"
  expect tab.count(css(".rival")) == 0

  point_to(tab, Spot { x: 0.0, y: 5.0 })
  expect remark(tab)[0].starts_with("Choice 2 forced this")
  expect tab.count(css(".rival")) == 1

  tab.click("Undo")
  expect tab.count(css(".inspected")) == 0
}

test "a kite in a dart's notch is explained by that dart" {
  tab = resume("plaza", [])
  tab.click("Dart")
  point_to(tab, Spot { x: 0.1, y: -1.2 })
  expect remark(tab)[0] == "The first tiles forced this kite"
  expect tab.attribute(css(".blocker"), "d")
    == "M0.000 0.000L-0.951 -1.309L0.000 -1.000L0.951 -1.309Z"

  // The rival is that dart's mirror image in the side of its notch.
  expect tab.attribute(css(".rival"), "d")
    == "M-0.588 -1.809L0.951 -1.309L0.000 -1.000L-0.588 -0.191Z"
}

test "a dead end is shown before it's made, and stops play until it's undone" {
  mistake = way_to_a_dead_end[2]
  tab = resume("twins", way_to_a_dead_end[..2])
  tab.click("Kite")
  point_to(tab, inside(mistake))
  expect remark(tab)
    == ["This kite forces 55 tiles", "But it would leave a gap that neither tile fits."]
  expect tab.count(css(".dead-end")) == 1

  lay_by_mouse(tab, mistake)
  point_to(tab, Spot { x: 3.0, y: -3.0 })
  expect remark(tab)[0] == "A dead end" and tab.is_disabled("Kite")
  tab.click("Undo")
  expect tab.count(css(".dead-end")) == 0 and tab.is_enabled("Kite")
}

test "each place where the held shape fits is marked" {
  tab = resume("gate", [])
  expect tab.count(css(".place")) == 10
  tab.click("Dart")
  expect tab.count(css(".place")) == 5

  tab.store(:local, "progress", saved_game("gate", [first_choice]))
  paving = Session(atlas.garden_gate, [first_choice]).game.paving
  for (button, shape) in [("Dart", Shape.dart), ("Kite", Shape.kite)] {
    tab.click(button)
    expect tab.count(css(".place")) == paving.places(shape).size
    for tile in paving.places(shape) {
      expect tab.count(css(".place[transform='{drawing.moved_to(tile.middle())}']")) == 1
    }
  }
}

test "no place is marked in a rush, or once the game is over" {
  tab = resume("gate", way_to_run_out)
  expect tab.count(css(".place")) == 0
  tab.click("Start over")
  tab.click("Redo")
  expect tab.count(css(".place")) == 0
  wait(3s)
  expect tab.count(css(".place")) > 0
}

test "the held tile is drawn above the fountains" {
  tab = open_tab("/")
  expect (tab.count(css(".fountain ~ .held")), tab.count(css(".held ~ .fountain"))) == (1, 0)
}

// How many tiles get each note, as W goes through those that are there before any choice.
fn first_notes(tab: BrowserTab) -> Map<Text, Int> {
  var notes = Map<Text, Int>()
  for _ in 0..tiles_drawn(tab) {
    tab.press("w")
    headline = remark(tab)[0]
    notes.get_or_insert(headline, 0) += 1
    expect tab.count(css(".rival, .blocker")) == if headline.contains("forced") { 2 } else { 0 }
  }

  notes
}

test "all five of a puzzle's first kites were there at the start" {
  notes = first_notes(resume(atlas.courtyards[each(0..8)].id, []))
  expect notes.size == 1 and notes.get("This kite was here at the start") == 5
}

test "all five first darts were there at the start, and they forced ten kites" {
  is_mine = each(false, true)
  tab = if is_mine {
    opened("/?walls=gate&start=darts&fountains=5.0.0.0")
  } else {
    resume("plaza", [])
  }

  notes = first_notes(tab)
  expect notes.size == 2 and notes.get("This dart was here at the start") == 5
  expect notes.get("The first tiles forced this kite") == 10
}

test "once Garden Gate is won, pointing at each of its first five says so too" {
  tab = resume("gate", [first_choice, second_choice])
  for tile in atlas.garden_gate.first_tiles {
    point_to(tab, inside(tile))
    expect remark(tab)[0] == "This kite was here at the start"
    expect tab.count(css(".rival, .blocker")) == 0
  }
}

test "in any walls and from either start, just the given tiles were there at the start" {
  set_time_limit(120s)
  design = Design {
    walls: Walls.all[each(0..9)],
    start: each(Shape.kite, Shape.dart),
    fountains: [Point(99, 0, 0, 0)],  // No tile reaches this, so play goes on.
  }

  var progress = Progress()
  progress.current = progress.add(Puzzle { design, route: [first_choice] }, "any")
  tab = open_tab("/")
  for (key, text) in [("sound", "false"), ("progress", json.encode(progress)[..])] {
    tab.store(:local, key, text)
  }

  tab.reload()
  tab.click("Lay it")
  wait(3s)
  given = design.draft().first_tiles.map(tile => drawing.outline(tile.corners()))
  for _ in 0..tiles_drawn(tab) {
    tab.press("w")
    headline = remark(tab)[0]
    is_given = given.has(tab.attribute(css(".inspected"), "d") else "")
    is_forced = not is_given and not headline.ends_with("your choice 1")
    expect headline.ends_with("was here at the start") == is_given
    expect headline.contains("forced") == is_forced
    expect tab.count(css(".rival, .blocker")) == if is_forced { 2 } else { 0 }
  }
}
