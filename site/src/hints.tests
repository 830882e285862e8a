// Hints, which take a search once the game has left its courtyard's route.
import test_tabs { BrowserTab, css, open_tab, wait }
import ./geometry/point { Point }
import ./rules/game { way_to_run_out }
import ./rules/tile { Tile }
import ./testing/reading { held_at, remark, results, scores, tiles_drawn, title }
import ./testing/steps { ask_for_hint, follow_hints, go_to, lay_after, lay_by_mouse, opened }
import ./testing/stored { resume, saved_game }

with test_tabs

const good_start = Tile(:kite, Point(6, -1, 0, -1), 3)

const undo_one: List<Text> = [
  "Par can't be made from here",
  "To make it, undo 1 choice and ask again.",
]

fn shows_a_hint(tab: BrowserTab) -> Bool {
  tab.count(css(".held")) > 0 or remark(tab).has(undo_one[0])
}

test "hints lead to a star" {
  tab = open_tab("/")
  lay_after(tab, ["Hint", "Hint"])
  expect scores(tab) == ["2 of 4", "2 of 2", "104"]
  expect tab.texts(css(".victory p")) == ["2 tiles chosen, 97 forced"]
  expect tab.count(css(".prize.earned")) == 1 and tab.is_disabled("Hint")
}

test "in every courtyard, the hints earn its star" {
  set_time_limit(120s)
  tab = open_tab("/")
  tab.set_reduced_motion(true)
  pars = [2, 3, 3, 3, 4, 3, 4, 5]
  for par in pars {
    follow_hints(tab, par)
    tab.click("Next courtyard")
  }

  expect results(tab) == pars.map(par => "Par {par}, won in {par} ★") + ["Free play"]
}

test "when the choices run out, a hint says how far to go back" {
  tab = resume("gate", way_to_run_out)
  expect remark(tab) == ["Out of choices", "1 fountain is still dry. Undo gives a choice back."]
  expect scores(tab) == ["0 of 4", "1 of 2", "84"]
  expect tab.is_disabled("Kite") and tab.is_disabled("Lay it")

  tab.click("Undo")
  ask_for_hint(tab)
  expect remark(tab)[1] == "To make it, undo 2 choices and ask again."
}

test "in one of mine, a hint backs out of a dead end, and is dropped by Start over" {
  set_time_limit(120s)
  tab = opened("/?walls=twins&start=darts&fountains=-1.0.-2.0_-4.0.11.0")
  expect title(tab) == "My courtyard Par 3" and tiles_drawn(tab) == 15
  lay_by_mouse(tab, Tile(:dart, Point(2, 0, -3, -6), 1))
  lay_by_mouse(tab, Tile(:kite, Point(4, 0, -1, -8), 5))
  ask_for_hint(tab)
  expect remark(tab)
    == ["A dead end", "Par can't be made from here", "To make it, undo 1 choice and ask again."]

  for button in ["Undo", "Hint", "Start over"] { tab.click(button) }
  for _ in 0..2 {
    expect tiles_drawn(tab) == 15 and tab.count(css(".held")) == 0
    expect remark(tab)[0] == "Point at the edge of the paving"
    wait(10s)
  }
}

test "in Star Court, hints go on from another start, and say when par is out of reach" {
  set_time_limit(120s)
  tab = resume("star", [])
  lay_by_mouse(tab, good_start)
  follow_hints(tab, 2)
  expect remark(tab)[1] == "You used just 3 choices, which earns a star."

  tab.click("Undo")
  tab.click("Undo")
  lay_by_mouse(tab, Tile(:dart, Point(4, 1, 0, 1), 7))
  ask_for_hint(tab)
  expect tiles_drawn(tab) == 52 and remark(tab) == undo_one

  tab.click("Start over")
  lay_by_mouse(tab, Tile(:kite, Point(5, 0, 1, -2), 5))
  ask_for_hint(tab)
  expect remark(tab) == undo_one
}

test "the page says that it's looking for a hint, and can be stopped" {
  tab = resume("star", [good_start])
  before = tab.screen()
  tab.click("Hint")
  expect remark(tab)[0] == "Looking for a hint…"
  if each(true, false) { tab.click("Stop") } else { tab.press("escape") }
  wait(10s)
  expect tab.screen() == before

  tab.press("w")
  expect not shows_a_hint(tab)
  ask_for_hint(tab)
  expect shows_a_hint(tab) and not tab.is_visible("Stop")
}

test "a lost game keeps its headline during the search" {
  tab = resume("gate", way_to_run_out)
  tab.click("Hint")
  expect remark(tab)[..2] == ["Out of choices", "Looking for a hint…"]
}

test "a hint for a game that has since changed is dropped" {
  tab = resume("star", [good_start])
  tab.click("Hint")
  match each("Undo", "Start over", "Lay it", "another tab") {
    "another tab" => tab.store(:local, "progress", saved_game("star", []))
    button => tab.click(button)
  }

  expect not tab.is_visible("Stop")
  wait(10s)
  expect not shows_a_hint(tab)
}

test "a double click on Hint doesn't stop its own search" {
  tab = resume("gate", way_to_run_out)
  tab.double_click("Hint")
  wait(100ms)
  expect shows_a_hint(tab)
}

test "Open Plaza has no par, and so no hint" {
  tab = open_tab("/")
  go_to(tab, "Open Plaza")
  expect title(tab) == "Open Plaza" and scores(tab) == ["0", "15"] and tab.is_disabled("Hint")
  expect remark(tab)[0] == "This kite forces 71 tiles" and tab.count(css(".held .kite")) == 1

  before = (remark(tab), held_at(tab))
  tab.press("h")
  wait(1s)
  expect (remark(tab), held_at(tab)) == before
}
