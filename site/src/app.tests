import test_tabs { css, open_tab, wait }
import ./rules/atlas
import ./rules/game { way_to_pave_the_plaza }
import ./testing/input { board }
import ./testing/reading { remark, scores, tiles_drawn, tiles_foreseen }
import ./testing/steps { lay_after }
import ./testing/stored { resume }

with test_tabs

test "the page opens on a sun of five kites, and two dry fountains" {
  tab = open_tab("/")
  expect (tab.count(css(".tile .kite")), tab.count(css(".tile .dart"))) == (5, 0)
  expect tab.attribute(css(".tile:nth-child(2)"), "transform")
    == "translate(0.951 -0.309) rotate(72)"
  expect (tab.count(css(".fountain")), tab.count(css(".fountain.flowing"))) == (2, 0)
}

test "the first game in README.md goes just as it says" {
  tab = open_tab("/")
  expect remark(tab)[0] == "This kite forces 21 tiles"
  tab.click("Lay it")
  wait(4s)
  expect scores(tab) == ["3 of 4", "1 of 2", "27"]

  tab.click("Dart")
  expect remark(tab) == ["This dart forces 57 tiles", "That would set every fountain flowing."]
  tab.click("Lay it")
  wait(4s)
  expect scores(tab) == ["2 of 4", "2 of 2", "85"] and tab.is_visible("Next courtyard")
  expect remark(tab)
    == ["Every fountain is flowing", "You used just 2 choices, which earns a star."]
}

test "a tile lays just what its preview showed, for one choice" {
  tab = open_tab("/")
  expect remark(tab) == ["This kite forces 21 tiles", "That would reach 1 dry fountain."]
  expect scores(tab) == ["4 of 4", "0 of 2", "5"] and tiles_foreseen(tab) == 22

  tab.click("Lay it")
  wait(4s)
  expect remark(tab)[0] == "Your kite forced 21 tiles"
  expect scores(tab) == ["3 of 4", "1 of 2", "27"]
  expect (tiles_drawn(tab), tiles_foreseen(tab), tab.count(css(".flowing"))) == (27, 0, 1)
  expect tab.is_disabled("Lay it")
}

test "undo takes back a choice with all that it forced, and redo lays them again" {
  tab = open_tab("/")
  expect tab.is_disabled("Undo") and tab.is_disabled("Redo")
  tab.click("Lay it")
  wait(4s)
  tab.click(each("Undo", "Start over"))
  expect scores(tab) == ["4 of 4", "0 of 2", "5"]
  expect (tiles_drawn(tab), tab.count(css(".flowing"))) == (5, 0)

  tab.click("Redo")
  wait(4s)
  expect scores(tab) == ["3 of 4", "1 of 2", "27"] and tiles_drawn(tab) == 27
}

test "starting over undoes every choice, and a new one leaves nothing to redo" {
  tab = resume("great", atlas.great_court.route[..3])
  tab.set_reduced_motion(true)
  tab.click("Start over")
  expect tiles_drawn(tab) == 5 and tab.is_disabled("Undo")
  tab.click("Redo")
  tab.click("Redo")
  expect tiles_drawn(tab) == 171 and tab.is_enabled("Redo")

  tab.click("Start over")
  lay_after(tab, ["Dart"])
  expect scores(tab) == ["4 of 5", "0 of 6", "6"] and tab.is_disabled("Redo")
  tab.reload()
  expect scores(tab) == ["4 of 5", "0 of 6", "6"]
}

test "a tile is laid the way that it was turned" {
  tab = open_tab("/")

  // It starts at 216°, and a kite only fits beside the sun at multiples of 72°.
  (button, ending) = each(("Turn right", "rotate(288)"), ("Turn left", "rotate(144)"))
  tab.click(button)
  tab.click("Lay it")
  wait(4s)
  expect (tab.attribute(css(".tile:nth-child(6)"), "transform") else "").ends_with(ending)
}

test "a dart beside the sun forces nothing" {
  tab = open_tab("/")
  tab.click("Dart")
  expect remark(tab)[0] == "This dart forces nothing"
  tab.click("Lay it")
  expect (tab.count(css(".tile .kite")), tab.count(css(".tile .dart"))) == (5, 1)
}

test "the courtyard and all its buttons fit the screen" {
  tab = open_tab("/")
  for (width, height) in [(360, 700), (844, 390), (768, 1024), (1366, 650)] {
    tab.resize(width, height)
    (ground, last) = (tab.bounding_box(board()), tab.bounding_box("Hint"))
    expect min(ground.width, ground.height) > 250.0 and not ground.overlaps(last)
    expect last.y + last.height <= F64(height) and not tab.overflows_horizontally(css("html"))
  }
}

test "the plaza can be paved from wall to wall" {
  tab = resume("plaza", way_to_pave_the_plaza())
  expect remark(tab)[0] == "Paved from wall to wall"

  // The plaza's area is 752.4, a kite's is 1.539 and a dart's is 0.951. Some go under the wall.
  (kites, darts) = (tab.count(css(".tile .kite")), tab.count(css(".tile .dart")))
  expect 752.4 < 1.539 * F64(kites) + 0.951 * F64(darts) < 900.0
}

test "nothing that's pressed at random breaks the page" {
  set_time_limit(120s)
  tab = open_tab("/")
  tab.run_random_steps(80)
  tab.reload()
  expect scores(tab).last() == "{tiles_drawn(tab)}"
}
