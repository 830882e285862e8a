import test_tabs { css, open_tab, wait }
import ../geometry/point { Spot }
import ../reading { inside, lay_by_mouse, point_to, remark, resume, scores }
import ../rules/game { first_choice, second_choice, way_to_a_dead_end }

with test_tabs

test "pointing at a laid tile says how it got there" {
  tab = resume("gate", [first_choice, second_choice])
  expect tab.texts(css(".choice text")) == ["1", "2"]
  point_to(tab, inside(second_choice))
  expect remark(tab) == ["This dart was your choice 2", "It forced 76 tiles."]
  point_to(tab, Spot { x: 0.0, y: -1.0 })
  expect remark(tab)[0] == "This kite was here at the start"
  expect tab.count(css(".rival")) == 0

  point_to(tab, Spot { x: 0.0, y: 5.0 })
  expect remark(tab)[0].starts_with("Choice 2 forced this")
  expect tab.count(css(".rival")) == 1

  tab.click("Undo")
  expect tab.count(css(".inspected")) == 0
}

test "a kite in a dart's notch is explained by that dart" {
  tab = resume("plaza", [])
  tab.click("Dart")
  point_to(tab, Spot { x: 0.1, y: -1.2 })
  expect remark(tab)[0] == "The first tiles forced this kite"
  expect tab.attribute(css(".blocker"), "d")
    == "M0.000 0.000L-0.951 -1.309L0.000 -1.000L0.951 -1.309Z"

  // The rival is that dart's mirror image in the side of its notch.
  expect tab.attribute(css(".rival"), "d")
    == "M-0.588 -1.809L0.951 -1.309L0.000 -1.000L-0.588 -0.191Z"
}

test "a dead end is shown before it's made, and stops play until it's undone" {
  mistake = way_to_a_dead_end[2]
  tab = resume("twins", way_to_a_dead_end[..2])
  tab.click("Kite")
  point_to(tab, inside(mistake))
  expect remark(tab)
    == ["This kite forces 55 tiles", "But it would leave a gap that neither tile fits."]
  expect tab.count(css(".dead-end")) == 1

  lay_by_mouse(tab, mistake)
  point_to(tab, Spot { x: 3.0, y: -3.0 })
  expect remark(tab)[0] == "A dead end" and tab.is_disabled("Kite")
  tab.click("Undo")
  expect tab.count(css(".dead-end")) == 0 and tab.is_enabled("Kite")
}
