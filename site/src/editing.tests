// Editing one of the player's courtyards.
import test_tabs { BrowserTab, css, open_tab, wait }
import ./geometry/point { Point }
import ./mine { copied_link, follow, go_to, opened, remove, two_wells }
import ./reading { follow_hints, lay_by_mouse, open_phone, remark, scores, tiles_drawn, title }
import ./rules/game { first_choice, second_choice }
import ./rules/tile { Tile }
import ./views/designer { click_at, tab_to, verdict }

with test_tabs

const left = Point(-1, 0, -4, -1)
const right = Point(1, 0, 4, 1)
const top = Point(5, 0, 0, 0)
const bottom = Point(-5, 0, 0, 0)

fn win_two_wells(tab: BrowserTab) {
  tab.set_reduced_motion(true)
  follow(tab, two_wells)
  for tile in [first_choice, second_choice] { lay_by_mouse(tab, tile) }
  expect remark(tab)[0] == "Every fountain is flowing"
}

fn two_wells_won() -> BrowserTab {
  tab = open_tab("/")
  win_two_wells(tab)
  tab
}

fn press_edit(tab: BrowserTab, name: Str) {
  tab.click(css(".current"))
  tab.click("Edit {name}")
}

fn press_done(tab: BrowserTab) {
  tab.click("Done")
  wait(100ms)
}

// Places a fountain there, or removes the one that's there.
fn toggle(tab: BrowserTab, center: Point) { click_at(tab, center.spot()) }

fn edit_fountain(tab: BrowserTab, name: Str, center: Point) {
  press_edit(tab, name)
  toggle(tab, center)
  press_done(tab)
}

// The name and result of each courtyard after the nine.
fn listed(tab: BrowserTab) -> List<Text> {
  tab.click(css(".current"))
  found = tab.texts(css(".mine .plan :is(strong, small)"))
  tab.click("Close")
  found
}

test "a new name needs no search, and keeps the game, the star and the place in the list" {
  set_time_limit(240s)
  way = each("mouse", "finger", "keys")
  tab = if way == "finger" { open_phone() } else { open_tab("/") }
  if way == "finger" { tab.resize(360, 700) }
  win_two_wells(tab)
  follow(tab, "/?walls=gate&start=kites&fountains=5.0.0.0&name=Well")

  for target in [css(".current"), "Edit Two Wells", "Done"] {
    if target == "Done" {
      expect tab.value("Name") == "Two Wells" and tab.count(css(".placed")) == 2
      expect tab.is_focused("Name")
      tab.type("Name", "Twin Wells")
    }

    wait(1s)
    match way {
      "mouse" => tab.click(target)
      "finger" => tab.tap(target)
      else => {
        tab_to(tab, target)
        tab.press("enter")
      }
    }
  }

  // No time passes here, so there's no search.
  for next in ["reload", "link", "end"] {
    expect title(tab) == "Twin Wells Par 2" and tiles_drawn(tab) == 104
    expect remark(tab)[0] == "Every fountain is flowing"
    expect listed(tab) == ["Twin Wells", "Par 2, won in 2 ★", "Well", "Par 1"]
    if next == "reload" { tab.reload() }
    if next == "link" { tab.visit(two_wells) }
  }
}

test "both tabs follow a new fountain, and the old link gives the old design" {
  set_time_limit(240s)
  first = two_wells_won()
  second = open_tab("/")
  edit_fountain(first, "Two Wells", bottom)
  for tab in [first, second] {
    expect title(tab) == "Two Wells Par 2" and scores(tab) == ["1 of 3", "3 of 3", "104"]
    expect listed(tab) == ["Two Wells", "Par 2, won in 2 ★"]
  }

  expect copied_link(first)
    == "/?walls=gate&start=kites&fountains=1.0.4.1_-1.0.-4.-1_-5.0.0.0&name=Two%20Wells"

  follow(first, two_wells)
  expect scores(first) == ["3 of 3", "0 of 2", "5"]
  expect listed(first) == ["Two Wells", "Par 2, won in 2 ★", "Two Wells", "Par 2"]
  expect scores(second) == ["1 of 3", "3 of 3", "104"]
}

test "a lower par keeps the best result, and takes its star" {
  set_time_limit(120s)
  tab = two_wells_won()
  edit_fountain(tab, "Two Wells", left)
  expect title(tab) == "Two Wells Par 1" and scores(tab) == ["0 of 2", "1 of 1", "104"]
  expect listed(tab) == ["Two Wells", "Par 1, won in 2"] and tab.count(css(".toast")) == 0
}

test "a par that's above the best result drops it, the page says so, and hints earn the star" {
  set_time_limit(120s)
  tab = opened("/?walls=gate&start=kites&fountains=5.0.0.0&name=Well")
  lay_by_mouse(tab, first_choice)
  expect listed(tab) == ["Well", "Par 1, won in 1 ★"]
  edit_fountain(tab, "Well", bottom)
  expect tab.is_visible("Par is now 2, so your win in 1 no longer counts.")
  expect scores(tab) == ["2 of 3", "1 of 2", "27"] and listed(tab) == ["Well", "Par 2"]
  follow_hints(tab, 1)
  expect listed(tab) == ["Well", "Par 2, won in 2 ★"]
}

test "an edit that matches another of mine opens that one, changes neither, and says so" {
  set_time_limit(120s)
  tab = opened("/?walls=gate&start=kites&fountains=1.0.4.1&name=Right")
  win_two_wells(tab)
  edit_fountain(tab, "Two Wells", left)
  expect tab.is_visible("You already have that one, as Right. Two Wells hasn't changed.")
  expect title(tab) == "Right Par 1" and tiles_drawn(tab) == 5
  expect listed(tab) == ["Right", "Par 1", "Two Wells", "Par 2, won in 2 ★"]
  go_to(tab, "Two Wells")
  expect scores(tab) == ["1 of 3", "2 of 2", "104"]
}

test "if an earlier choice now wins, that's the best result, and there's nothing to redo" {
  set_time_limit(120s)
  tab = two_wells_won()
  edit_fountain(tab, "Two Wells", right)
  expect title(tab) == "Two Wells Par 1" and scores(tab) == ["1 of 2", "1 of 1", "27"]
  expect tab.is_disabled("Redo") and listed(tab) == ["Two Wells", "Par 1, won in 1 ★"]
}

test "an edit keeps what Redo would bring back" {
  set_time_limit(120s)
  tab = opened("/?walls=gate&start=kites&fountains=-5.0.0.0")
  lay_by_mouse(tab, first_choice)
  expect title(tab) == "My courtyard Par 1" and scores(tab) == ["1 of 2", "0 of 1", "27"]
  tab.click("Undo")
  edit_fountain(tab, "My courtyard", top)
  expect title(tab) == "My courtyard Par 2" and scores(tab) == ["3 of 3", "0 of 2", "5"]

  tab.click("Redo")
  wait(3s)
  expect scores(tab) == ["2 of 3", "1 of 2", "27"]
  lay_by_mouse(tab, second_choice)
  expect listed(tab) == ["My courtyard", "Par 2, won in 2 ★"]
}

test "the walls and start are fixed, and an edit that's refused and cancelled changes nothing" {
  set_time_limit(120s)
  tab = opened("/?walls=cloister&start=kites&fountains=0.1.7.4&name=Ring")
  lay_by_mouse(tab, Tile(:kite, Point(-12, 1, 0, 1), 8))
  before = tab.stored(:local, "progress")
  press_edit(tab, "Ring")
  expect tab.is_disabled("Walls") and tab.is_disabled("Start")
  expect tab.value("Walls") == "cloister" and tab.value("Start") == "kite"

  far = Point(9, 0, -1, -1)
  tab.type("Name", "Far")
  toggle(tab, far)
  press_done(tab)
  expect verdict(tab)[0] == "Four choices can't win it."

  for center in [far, Point(0, 1, 7, 4)] { toggle(tab, center) }
  expect tab.is_disabled("Done") and verdict(tab)[0] == "Place a fountain"
  tab.click("Cancel")
  expect title(tab) == "Ring Par 3" and scores(tab)[..2] == ["3 of 4", "0 of 1"]
  expect tab.stored(:local, "progress") == before
}

test "an edit of a courtyard that another tab has removed makes a new one" {
  set_time_limit(120s)
  tab = two_wells_won()
  press_edit(tab, "Two Wells")
  remove(open_tab("/"), "Two Wells")
  tab.type("Name", "Again")
  press_done(tab)
  expect title(tab) == "Again Par 2" and tiles_drawn(tab) == 5
  expect listed(tab) == ["Again", "Par 2"]
}

test "none of the nine has an Edit button" {
  tab = opened(two_wells)
  tab.click(css(".current"))
  expect tab.count(css(".plan")) == 10 and tab.count(css("button", text: "Edit")) == 1
  expect tab.count(css(".mine button", text: "Edit")) == 1
}
