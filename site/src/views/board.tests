import random
import test_tabs { css, open_tab, wait }
import ../geometry/point { Point }
import ../rules/atlas
import ../rules/game { first_choice, second_choice, way_to_a_dead_end }
import ../rules/hand { Hand }
import ../rules/tile { Tile }
import ../testing/input {
  board, click_at, inside, open_phone, pixel_of, point_to, tap_at, tap_twice, touch,
}
import ../testing/reading { is_on_the_board, remark, scores, tiles_drawn }
import ../testing/steps { lay_by_mouse }
import ../testing/stored { resume }

with test_tabs

test "two clicks win the first courtyard" {
  tab = open_tab("/")
  lay_by_mouse(tab, first_choice)
  lay_by_mouse(tab, second_choice)
  expect scores(tab) == ["2 of 4", "2 of 2", "104"] and tiles_drawn(tab) == 104
  expect remark(tab)
    == ["Every fountain is flowing", "You used just 2 choices, which earns a star."]
}

test "a click far from the paving lays nothing, and a double click lays one tile" {
  tab = open_tab("/")
  tab.click("Dart")
  click_at(tab, Spot { x: 0.0, y: 6.0 })
  expect scores(tab) == ["4 of 4", "0 of 2", "5"]
  expect remark(tab)[0] == "Point at the edge of the paving"

  click_at(tab, Spot { x: 0.5, y: -2.0 })
  click_at(tab, Spot { x: 0.52, y: -2.0 })
  expect scores(tab) == ["3 of 4", "0 of 2", "6"]
}

test "the right button swaps the shape, and lays nothing" {
  tab = open_tab("/")
  tab.right_click(board())
  expect tab.attribute("Dart", "aria-pressed") == "true" and tiles_drawn(tab) == 5
}

test "after a zoom, a drag pans, and a click still lands where it points" {
  tab = open_tab("/")
  tab.click("Zoom in")
  before = pixel_of(tab, inside(first_choice))
  point_to(tab, inside(first_choice))
  tab.pointer_down()
  tab.point_at(board(), before.0 + 90.0, before.1 + 60.0)
  tab.pointer_up()
  expect (pixel_of(tab, inside(first_choice)).0 - before.0).round() == 90.0
  expect tiles_drawn(tab) == 5

  lay_by_mouse(tab, first_choice)
  expect tab.attribute(css(".tile:nth-child(6)"), "transform") == drawing.placement(first_choice)
}

test "one tap aims, a second lays, and a canceled touch does neither" {
  tab = open_phone()
  tap_at(tab, inside(first_choice))
  touch(tab, inside(first_choice))
  tab.cancel_touch()
  expect tiles_drawn(tab) == 5

  tap_at(tab, inside(first_choice))
  wait(4s)
  expect tab.attribute(css(".tile:nth-child(6)"), "transform") == drawing.placement(first_choice)
  expect not tab.overflows_horizontally(css("html"))
}

test "a dragged finger moves the tile without laying it" {
  tab = open_phone()
  touch(tab, Spot { x: 0.0, y: 5.0 })
  (x, y) = pixel_of(tab, inside(first_choice))
  tab.finger_move(board(), x, y)
  tab.finger_up()
  expect tiles_drawn(tab) == 5

  tab.tap("Lay it")
  expect tab.attribute(css(".tile:nth-child(6)"), "transform") == drawing.placement(first_choice)
}

test "a pinch zooms in, and lays nothing" {
  tab = open_phone()
  unit_before = pixel_of(tab, Spot { x: 1.0, y: 0.0 }).0 - pixel_of(tab, Spot { x: 0.0, y: 0.0 }).0
  tab.finger_down(board(), 170.0, 150.0)
  tab.finger_down(board(), 220.0, 150.0, finger: 2)
  tab.finger_move(board(), 270.0, 150.0, finger: 2)
  tab.finger_up(finger: 2)
  tab.finger_up()
  unit = pixel_of(tab, Spot { x: 1.0, y: 0.0 }).0 - pixel_of(tab, Spot { x: 0.0, y: 0.0 }).0
  expect (unit / unit_before).to_fixed(2) == "2.00" and tiles_drawn(tab) == 5
}

test "a first tap only aims, even on the tile that a courtyard opens with" {
  tab = open_phone()
  tap_at(tab, Spot { x: 0.5, y: -2.0 })
  expect tab.is_disabled("Undo") and tab.is_enabled("Lay it")
}

// A dialog lies over the board, and is gone by the second press.
test "two presses on any button of a dialog lay no tile" {
  set_time_limit(120s)
  is_finger = each(false, true)
  tab = if is_finger { open_phone() } else { open_tab("/") }
  plans = List.filled_by(9, at => (css(".current"), css(".plan:nth-child({9 - at})")))
  for (opener, button) in plans + [(css(".current"), "Close"), ("How to play", "Close")] {
    if is_finger {
      tab.tap(opener)
      _ = tap_twice(tab, button, board())
    } else {
      tab.click(opener)
      tab.double_click(button)
    }

    expect tab.is_disabled("Undo")
    wait(1s)  // Otherwise the next press, if it's in the same place, is dropped as part of these.
  }
}

test "in any courtyard, it takes two taps on the held tile to lay it" {
  set_time_limit(120s)
  tab = open_phone()
  for at, courtyard in atlas.courtyards {
    tab.tap(css(".current"))
    tab.tap(css(".plan:nth-child({at + 1})"))
    for is_laid in [false, true] {
      tap_at(tab, Hand(courtyard.first_paving()).spot())
      expect tab.is_enabled("Undo") == is_laid
    }
  }
}

test "on a zoomed board, a hint's tile is brought into view" {
  tab = resume("great", atlas.great_court.route[..2])
  tab.set_reduced_motion(true)
  tab.click("Zoom in")
  tab.click("Zoom in")
  tab.press("h")
  expect is_on_the_board(tab, ".held .glaze")
}

test "whatever a key picks out is in view, at any zoom and in a window of any shape" {
  set_time_limit(120s)
  (width, height, zooms) = each((1280, 800, 1), (1280, 800, 2), (720, 1100, 2), (1000, 400, 2))
  tab = resume("twins", atlas.twin_courts.route[..1])
  tab.set_reduced_motion(true)
  tab.resize(width, height)
  for _ in 0..zooms { tab.click("Zoom in") }
  expect is_on_the_board(tab, ".held .glaze")

  keys = ["k", "d", "h", "left", "right", "up", "down", "down", "w", "shift+w"]
  var dice = random.new(width)
  for _ in 0..30 {
    key = keys[dice.below(keys.size)]
    tab.press(key)
    expect is_on_the_board(tab, if key.ends_with("w") { ".inspected" } else { ".held .glaze" })
  }
}

test "a zoomed board that's been dragged away from the held tile stays there until a hint" {
  tab = resume("great", [])
  tab.set_reduced_motion(true)
  tab.click("Zoom in")
  tab.point_at(board(), 400.0, 20.0)
  tab.press("h")
  tab.pointer_down()
  tab.point_at(board(), 400.0, 700.0)
  tab.pointer_up()
  expect not is_on_the_board(tab, ".held .glaze")

  tab.press_in("Zoom in", "enter")
  expect not is_on_the_board(tab, ".held .glaze")
  tab.press("h")
  expect is_on_the_board(tab, ".held .glaze")
}

test "on a zoomed board, asking about a far tile leaves a dead end's red mark in view" {
  tab = resume("twins", way_to_a_dead_end)
  tab.click("Zoom in")
  tab.click("Zoom in")
  tab.press("w")
  expect is_on_the_board(tab, ".dead-end")
  tab.press("shift+w")
  expect is_on_the_board(tab, ".inspected") and is_on_the_board(tab, ".dead-end")
}

// This leaves two red marks in The Cloister, at the far end of the paving.
const way_to_two_dead_ends: List<Tile> = [
  Tile(:kite, Point(-8, -1, 2, -1), 6),
  Tile(:kite, Point(-11, 0, -2, 1), 0),
  Tile(:kite, Point(-7, 1, 4, -1), 5),
]

test "at a dead end, every red mark is in view with whichever tile W picks out, at any zoom" {
  set_time_limit(120s)
  (width, height, zooms) = each((1280, 800, 2), (360, 700, 1), (1000, 400, 2))
  tab = resume("cloister", way_to_two_dead_ends)
  tab.resize(width, height)
  for _ in 0..zooms { tab.click("Zoom in") }
  for _ in 0..tiles_drawn(tab) {
    tab.press("w")
    for mark in [".inspected", ".dead-end:has(+ .dead-end)", ".dead-end + .dead-end"] {
      expect is_on_the_board(tab, mark)
    }
  }
}

test "the buttons zoom right in on a tile that's far from a red mark, and W keeps a zoom that fits" {
  tab = resume("twins", way_to_a_dead_end)
  for key in ["w", "shift+w"] { tab.press(key) }
  for _ in 0..2 { tab.click("Zoom in") }
  expect tab.is_disabled("Zoom in") and is_on_the_board(tab, ".inspected")
  tab.press("w")
  expect tab.is_disabled("Zoom in") and is_on_the_board(tab, ".dead-end")
}

test "a narrow window has zoom buttons, unless there are fingers to pinch it" {
  tab = open_tab("/")
  tab.resize(640, 800)
  expect tab.is_visible("Zoom in")
  tab.close()
  expect not open_phone().is_visible("Zoom in")
}
