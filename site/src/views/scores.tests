// A lost game says why its tiles were laid, and still says that it's lost.
import test_tabs { BrowserTab, css }
import ../reading {
  inside, is_on_the_board, open_phone, point_to, remark, resume, saved_game, scores, tiles_drawn,
  touch,
}
import ../rules/game { way_to_a_dead_end, way_to_run_out }
import ./drawing

with test_tabs

const still_dry = "1 fountain is still dry. Undo gives a choice back."

test "at a dead end, W says which choice forced a tile" {
  tab = resume("twins", way_to_a_dead_end)
  expect remark(tab)[0] == "A dead end" and tiles_drawn(tab) == 169

  tab.press("w")
  expect remark(tab) == ["A dead end", "This kite was your choice 3", "It forced 55 tiles."]
  expect tab.attribute(css(".inspected"), "d") == drawing.outlines([way_to_a_dead_end[2]])
  expect is_on_the_board(tab, ".dead-end")

  tab.press("w")
  tab.press("enter")
  expect remark(tab)[0] == "A dead end" and remark(tab)[1].starts_with("Choice 3 forced this")
  for mark in [".rival", ".blocker", ".dead-end"] { expect is_on_the_board(tab, mark) }
  expect tiles_drawn(tab) == 169

  tab.click("Undo")
  expect tiles_drawn(tab) == 113 and tab.count(css(".inspected")) == 0
  expect remark(tab)
    == ["Your kite forced 85 tiles", "Get the paving ready before you send it through the gap."]
}

test "out of choices, a note takes the place of the second line until the mouse leaves" {
  tab = resume("gate", way_to_run_out)
  point_to(tab, inside(way_to_run_out[1]))
  expect remark(tab) == ["Out of choices", "This dart was your choice 2", "It forced 26 tiles."]
  tab.hover(css("h1"))
  expect remark(tab) == ["Out of choices", still_dry] and scores(tab) == ["0 of 4", "1 of 2", "84"]
}

fn has_every_button_in_view(tab: BrowserTab, width: Int, height: Int) -> Bool {
  tab.bounding_boxes(css("button")).all(box => {
    0.0 <= box.x <= F64(width) - box.width and 0.0 <= box.y <= F64(height) - box.height
  })
}

test "on a phone, a tap gives the same note, and leaves every button on the screen" {
  tab = open_phone()
  tab.resize(360, 700)
  tab.store(:local, "progress", saved_game("gate", way_to_run_out))
  touch(tab, inside(way_to_run_out[1]))
  tab.finger_up()
  expect remark(tab) == ["Out of choices", "This dart was your choice 2", "It forced 26 tiles."]
  expect has_every_button_in_view(tab, 360, 700)
}

test "a hint doesn't hide the news that the game is lost" {
  tab = resume("gate", way_to_run_out)
  tab.click("Hint")
  expect remark(tab) == [
    "Out of choices",
    "The hints go another way",
    "To follow them, undo 3 choices and ask again.",
  ]
}
