import test_tabs { css, open_tab, wait }
import ../geometry/point { Spot }
import ../rules/atlas
import ../rules/game { first_choice, second_choice, way_to_a_dead_end, way_to_run_out }
import ../rules/session { Session }
import ../rules/tile { Shape }
import ../testing/input { inside, point_to }
import ../testing/reading { remark }
import ../testing/steps { lay_by_mouse }
import ../testing/stored { resume, saved_game }

with test_tabs

test "pointing at a laid tile says how it got there" {
  tab = resume("gate", [first_choice, second_choice])
  expect tab.texts(css(".choice text")) == ["1", "2"]
  point_to(tab, inside(second_choice))
  expect remark(tab) == ["This dart was your choice 2", "It forced 76 tiles."]
  point_to(tab, Spot { x: 0.0, y: -1.0 })
  expect remark(tab)[0] == "This kite was here at the start"
  expect tab.count(css(".rival")) == 0

  point_to(tab, Spot { x: 0.0, y: 5.0 })
  expect remark(tab)[0].starts_with("Choice 2 forced this")
  expect tab.count(css(".rival")) == 1

  tab.click("Undo")
  expect tab.count(css(".inspected")) == 0
}

test "a dead end is shown before it's made, and stops play until it's undone" {
  mistake = way_to_a_dead_end[2]
  tab = resume("twins", way_to_a_dead_end[..2])
  tab.click("Kite")
  point_to(tab, inside(mistake))
  expect remark(tab)
    == ["This kite forces 55 tiles", "But it would leave a gap that neither tile fits."]
  expect tab.count(css(".dead-end")) == 1

  lay_by_mouse(tab, mistake)
  point_to(tab, Spot { x: 3.0, y: -3.0 })
  expect remark(tab)[0] == "A dead end" and tab.is_disabled("Kite")
  tab.click("Undo")
  expect tab.count(css(".dead-end")) == 0 and tab.is_enabled("Kite")
}

test "each place where the held shape fits is marked" {
  tab = resume("gate", [])
  expect tab.count(css(".place")) == 10
  tab.click("Dart")
  expect tab.count(css(".place")) == 5

  tab.store(:local, "progress", saved_game("gate", [first_choice]))
  paving = Session(atlas.garden_gate, [first_choice]).game.paving
  for (button, shape) in [("Dart", Shape.dart), ("Kite", Shape.kite)] {
    tab.click(button)
    expect tab.count(css(".place")) == paving.places(shape).size
    for tile in paving.places(shape) {
      expect tab.count(css(".place[transform='{drawing.moved_to(tile.middle())}']")) == 1
    }
  }
}

test "no place is marked in a rush, or once the game is over" {
  tab = resume("gate", way_to_run_out)
  expect tab.count(css(".place")) == 0
  tab.click("Start over")
  tab.click("Redo")
  expect tab.count(css(".place")) == 0
  wait(3s)
  expect tab.count(css(".place")) > 0
}

test "the held tile is drawn above the fountains" {
  tab = open_tab("/")
  expect (tab.count(css(".fountain ~ .held")), tab.count(css(".held ~ .fountain"))) == (1, 0)
}
