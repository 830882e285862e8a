// The notes on the tiles that are there before any choice.
import json
import test_tabs { BrowserTab, css, open_tab, wait }
import ../geometry/point { Point, Spot }
import ../rules/atlas
import ../rules/courtyard { Courtyard }
import ../rules/design { Design, Puzzle, Walls }
import ../rules/game {
  first_choice, second_choice, way_to_a_dead_end, way_to_pave_the_plaza, way_to_run_out,
}
import ../rules/progress { Progress }
import ../rules/tile { Shape, Tile }
import ../testing/input { inside, point_to }
import ../testing/reading { invitation, no_invitation, remark, tiles_drawn }
import ../testing/steps { opened }
import ../testing/stored { resume }
import ./drawing

with test_tabs

// How many tiles get each note, as W goes through those that are there before any choice.
fn first_notes(tab: BrowserTab) -> Map<Text, Int> {
  var notes = Map<Text, Int>()
  for _ in 0..tiles_drawn(tab) {
    tab.press("w")
    headline = remark(tab)[0]
    notes.get_or_insert(headline, 0) += 1
    expect tab.count(css(".rival, .blocker")) == if headline.contains("forced") { 2 } else { 0 }
  }

  notes
}

test "all five of a puzzle's first kites were there at the start" {
  notes = first_notes(resume(atlas.courtyards[each(0..8)].id, []))
  expect notes.size == 1 and notes.get("This kite was here at the start") == 5
}

test "all five first darts were there at the start, and they forced ten kites" {
  is_mine = each(false, true)
  tab = if is_mine {
    opened("/?walls=gate&start=darts&fountains=5.0.0.0")
  } else {
    resume("plaza", [])
  }

  notes = first_notes(tab)
  expect notes.size == 2 and notes.get("This dart was here at the start") == 5
  expect notes.get("The first tiles forced this kite") == 10
}

test "once Garden Gate is won, pointing at each of its first five says so too" {
  tab = resume("gate", [first_choice, second_choice])
  for tile in atlas.garden_gate.first_tiles {
    point_to(tab, inside(tile))
    expect remark(tab)[0] == "This kite was here at the start"
    expect tab.count(css(".rival, .blocker")) == 0
  }
}

test "in any walls and from either start, just the given tiles were there at the start" {
  set_time_limit(120s)
  design = Design {
    walls: Walls.all[each(0..9)],
    start: each(Shape.kite, Shape.dart),
    fountains: [Point(99, 0, 0, 0)],  // No tile reaches this, so play goes on.
  }

  var progress = Progress()
  progress.current = progress.add(Puzzle { design, route: [first_choice] }, "any")
  tab = open_tab("/")
  for (key, text) in [("sound", "false"), ("progress", json.encode(progress)[..])] {
    tab.store(:local, key, text)
  }

  tab.reload()
  tab.click("Lay it")
  wait(3s)
  given = design.draft().first_tiles.map(tile => drawing.outline(tile.corners()))
  for _ in 0..tiles_drawn(tab) {
    tab.press("w")
    headline = remark(tab)[0]
    is_given = given.has(tab.attribute(css(".inspected"), "d") else "")
    is_forced = not is_given and not headline.ends_with("your choice 1")
    expect headline.ends_with("was here at the start") == is_given
    expect headline.contains("forced") == is_forced
    expect tab.count(css(".rival, .blocker")) == if is_forced { 2 } else { 0 }
  }
}

test "a kite in a dart's notch is explained by that dart" {
  tab = resume("plaza", [])
  tab.click("Dart")
  point_to(tab, Spot { x: 0.1, y: -1.2 })
  expect remark(tab)[0] == "The first tiles forced this kite"
  expect tab.attribute(css(".blocker"), "d")
    == "M0.000 0.000L-0.951 -1.309L0.000 -1.000L0.951 -1.309Z"

  // The rival is that dart's mirror image in the side of its notch.
  expect tab.attribute(css(".rival"), "d")
    == "M-0.588 -1.809L0.951 -1.309L0.000 -1.000L-0.588 -0.191Z"
}

test "in a lost game, a first tile's note doesn't invite the player to add to the paving" {
  (courtyard, choices, headline) = each<(Courtyard, List<Tile>, Text)>(
    (atlas.twin_courts, way_to_a_dead_end, "A dead end"),
    (atlas.garden_gate, way_to_run_out, "Out of choices"),
  )
  tab = resume(courtyard.id, choices)
  first_tile = courtyard.first_tiles[0]
  point_to(tab, inside(first_tile))
  expect remark(tab) == [headline, "This kite was here at the start", no_invitation]
  tab.click("Undo")
  point_to(tab, inside(first_tile))
  expect remark(tab) == ["This kite was here at the start", invitation]
}

test "nor does a first tile's note invite play in a game that's won, or paved from wall to wall" {
  set_time_limit(120s)
  is_won = each(true, false)
  courtyard = if is_won { atlas.garden_gate } else { atlas.open_plaza }
  tab = resume(courtyard.id, if is_won { courtyard.route } else { way_to_pave_the_plaza() })
  expect remark(tab)[0]
    == if is_won { "Every fountain is flowing" } else { "Paved from wall to wall" }

  first_tile = courtyard.first_tiles[0]
  point_to(tab, inside(first_tile))
  expect remark(tab) == ["This {first_tile.shape.name} was here at the start", no_invitation]
}
