// Editing one of the player's courtyards.
import test_tabs { BrowserTab, css, open_tab, wait }
import ./geometry/point { Point }
import ./rules/game { first_choice, second_choice }
import ./rules/tile { Tile }
import ./testing/input { open_phone, sketch, tab_to, tap_twice }
import ./testing/reading { listed, remark, scores, tiles_drawn, title, verdict }
import ./testing/steps {
  copied_link, follow, follow_hints, go_to, lay_by_mouse, opened, press_done, press_edit, remove,
  toggle_fountain, two_wells, well,
}
import ./testing/stored { old_save, save_unheard, saved }

with test_tabs

const left = Point(-1, 0, -4, -1)
const right = Point(1, 0, 4, 1)
const top = Point(5, 0, 0, 0)
const bottom = Point(-5, 0, 0, 0)

fn win_two_wells(tab: BrowserTab) {
  tab.set_reduced_motion(true)
  follow(tab, two_wells)
  for tile in [first_choice, second_choice] { lay_by_mouse(tab, tile) }
  expect remark(tab)[0] == "Every fountain is flowing"
}

fn two_wells_won() -> BrowserTab {
  tab = open_tab("/")
  win_two_wells(tab)
  tab
}

fn edit_fountain(tab: BrowserTab, name: Str, center: Point) {
  press_edit(tab, name)
  toggle_fountain(tab, center.spot())
  press_done(tab)
}

test "a new name needs no search, and keeps the game, the star and the place in the list" {
  set_time_limit(240s)
  way = each("mouse", "finger", "keys")
  tab = if way == "finger" { open_phone() } else { open_tab("/") }
  if way == "finger" { tab.resize(360, 700) }
  win_two_wells(tab)
  follow(tab, well)

  for target in [css(".current"), "Edit Two Wells", "Done"] {
    if target == "Done" {
      expect tab.value("Name") == "Two Wells" and tab.count(css(".placed")) == 2
      expect tab.is_focused("Name")
      tab.type("Name", "Twin Wells")
    }

    wait(1s)
    match way {
      "mouse" => tab.click(target)
      "finger" => tab.tap(target)
      else => {
        tab_to(tab, target)
        tab.press("enter")
      }
    }
  }

  // No time passes here, so there's no search.
  for next in ["reload", "link", "end"] {
    expect title(tab) == "Twin Wells Par 2" and tiles_drawn(tab) == 104
    expect remark(tab)[0] == "Every fountain is flowing"
    expect listed(tab) == ["Twin Wells Par 2, won in 2 ★", "Well Par 1"]
    if next == "reload" { tab.reload() }
    if next == "link" { tab.visit(two_wells) }
  }
}

test "both tabs follow a new fountain, and the old link gives the old design" {
  set_time_limit(240s)
  first = two_wells_won()
  second = open_tab("/")
  edit_fountain(first, "Two Wells", bottom)
  for tab in [first, second] {
    expect title(tab) == "Two Wells Par 2" and scores(tab) == ["1 of 3", "3 of 3", "104"]
    expect listed(tab) == ["Two Wells Par 2, won in 2 ★"]
  }

  expect copied_link(first)
    == "/?walls=gate&start=kites&fountains=1.0.4.1_-1.0.-4.-1_-5.0.0.0&name=Two%20Wells"

  follow(first, two_wells)
  expect scores(first) == ["3 of 3", "0 of 2", "5"]
  expect listed(first) == ["Two Wells Par 2, won in 2 ★", "Two Wells Par 2"]
  expect scores(second) == ["1 of 3", "3 of 3", "104"]
}

test "removing an edited courtyard sends its tabs to Garden Gate, though its old design is back" {
  first = opened(well)
  edit_fountain(first, "Well", bottom)
  second = opened("{well}%20Again")
  remove(second, "Well")
  expect title(first) == "Garden Gate Par 2" and listed(first) == ["Well Again Par 1"]
}

test "a lower par keeps the best result, and takes its star" {
  set_time_limit(120s)
  tab = two_wells_won()
  edit_fountain(tab, "Two Wells", left)
  expect title(tab) == "Two Wells Par 1" and scores(tab) == ["0 of 2", "1 of 1", "104"]
  expect listed(tab) == ["Two Wells Par 1, won in 2"] and tab.count(css(".toast")) == 0
}

test "a par that's above the best result drops it, the page says so, and hints earn the star" {
  set_time_limit(120s)
  tab = opened(well)
  lay_by_mouse(tab, first_choice)
  expect listed(tab) == ["Well Par 1, won in 1 ★"]
  edit_fountain(tab, "Well", bottom)
  expect tab.is_visible("Par is now 2, so your win in 1 no longer counts.")
  expect scores(tab) == ["2 of 3", "1 of 2", "27"] and listed(tab) == ["Well Par 2"]
  follow_hints(tab, 1)
  expect listed(tab) == ["Well Par 2, won in 2 ★"]
}

test "an edit that matches another of mine opens that one, changes neither, and says so" {
  set_time_limit(120s)
  tab = opened("/?walls=gate&start=kites&fountains=1.0.4.1&name=Right")
  win_two_wells(tab)
  edit_fountain(tab, "Two Wells", left)
  expect tab.is_visible("You already have that one, as Right. Two Wells hasn't changed.")
  expect title(tab) == "Right Par 1" and tiles_drawn(tab) == 5
  expect listed(tab) == ["Right Par 1", "Two Wells Par 2, won in 2 ★"]
  go_to(tab, "Two Wells")
  expect scores(tab) == ["1 of 3", "2 of 2", "104"]
}

test "if an earlier choice now wins, that's the best result, and there's nothing to redo" {
  set_time_limit(120s)
  tab = two_wells_won()
  edit_fountain(tab, "Two Wells", right)
  expect title(tab) == "Two Wells Par 1" and scores(tab) == ["1 of 2", "1 of 1", "27"]
  expect tab.is_disabled("Redo") and listed(tab) == ["Two Wells Par 1, won in 1 ★"]
}

test "an edit keeps what Redo would bring back" {
  set_time_limit(120s)
  tab = opened("/?walls=gate&start=kites&fountains=-5.0.0.0")
  lay_by_mouse(tab, first_choice)
  expect title(tab) == "My courtyard Par 1" and scores(tab) == ["1 of 2", "0 of 1", "27"]
  tab.click("Undo")
  edit_fountain(tab, "My courtyard", top)
  expect title(tab) == "My courtyard Par 2" and scores(tab) == ["3 of 3", "0 of 2", "5"]

  tab.click("Redo")
  wait(3s)
  expect scores(tab) == ["2 of 3", "1 of 2", "27"]
  lay_by_mouse(tab, second_choice)
  expect listed(tab) == ["My courtyard Par 2, won in 2 ★"]
}

test "the walls and start are fixed, and an edit that's refused and cancelled changes nothing" {
  set_time_limit(120s)
  tab = opened("/?walls=cloister&start=kites&fountains=0.1.7.4&name=Ring")
  lay_by_mouse(tab, Tile(:kite, Point(-12, 1, 0, 1), 8))
  before = saved(tab)
  press_edit(tab, "Ring")
  expect tab.is_disabled("Walls") and tab.is_disabled("Start")
  expect tab.value("Walls") == "cloister" and tab.value("Start") == "kite"

  far = Point(9, 0, -1, -1)
  tab.type("Name", "Far")
  toggle_fountain(tab, far.spot())
  press_done(tab)
  expect verdict(tab)[0] == "Four choices can't win it."

  for center in [far, Point(0, 1, 7, 4)] { toggle_fountain(tab, center.spot()) }
  expect tab.is_disabled("Done") and verdict(tab)[0] == "Place a fountain"
  tab.click("Cancel")
  expect title(tab) == "Ring Par 3" and scores(tab)[..2] == ["3 of 4", "0 of 1"]
  expect saved(tab) == before
}

test "an edit of a courtyard that another tab has removed makes a new one" {
  set_time_limit(120s)
  tab = two_wells_won()
  press_edit(tab, "Two Wells")
  remove(open_tab("/"), "Two Wells")
  tab.type("Name", "Again")
  press_done(tab)
  expect title(tab) == "Again Par 2" and tiles_drawn(tab) == 5
  expect listed(tab) == ["Again Par 2"]
}

test "none of the nine has an Edit button" {
  tab = opened(two_wells)
  tab.click(css(".current"))
  expect tab.count(css(".plan")) == 10 and tab.count(css("button", text: "Edit")) == 1
  expect tab.count(css(".mine button", text: "Edit")) == 1
}

fn rename(tab: BrowserTab, name: Str, new_name: Str) {
  press_edit(tab, name)
  tab.type("Name", new_name)
  press_done(tab)
}

test "a new name changes nothing else that's saved, or that any tab shows" {
  set_time_limit(120s)
  first = two_wells_won()
  first.click("Undo")
  second = open_tab("/")
  for tab in [first, second] {
    for button in ["Dart", "Turn left", "Zoom in"] { tab.click(button) }
  }

  (screens, before) = ([first.screen(), second.screen()], saved(first))
  rename(first, "Two Wells", "Twin Wells")
  expect [first.screen(), second.screen()] == screens.map(it => it.replace("Two W", "Twin W"))
  expect saved(first)["progress"] == before["progress"].replace("Two Wells", "Twin Wells")
}

test "an edit changes nothing if it's cancelled or stopped, even during its search" {
  set_time_limit(120s)
  tab = opened(two_wells)
  follow_hints(tab, 1)
  before = (tab.screen(), saved(tab))
  press_edit(tab, "Two Wells")
  tab.type("Name", "Other")
  toggle_fountain(tab, left.spot())
  way = each("escape", "Cancel", "Stop")
  if way == "escape" {
    tab.press("escape")
  } else {
    tab.click("Done")
    expect verdict(tab)[0] == "Finding its par…"
    tab.click(way)
  }

  wait(10s)
  if way == "Stop" { tab.click("Cancel") }
  expect (tab.screen(), saved(tab)) == before

  // Nor is any of it left in the designer.
  press_edit(tab, "Two Wells")
  expect tab.value("Name") == "Two Wells" and tab.count(css(".placed")) == 2
  tab.click("Cancel")
  wait(1s)
  tab.click(css(".current"))
  wait(1s)
  tab.click("Make your own")
  expect tab.value("Name") == "" and tab.count(css(".placed")) == 0 and tab.is_enabled("Walls")
}

test "an edit is saved over another tab's move or new name, but not over its new fountains" {
  set_time_limit(240s)
  tab = opened(two_wells)
  other = open_tab("/")
  press_edit(tab, "Two Wells")
  toggle_fountain(tab, bottom.spot())
  change = each("move", "name", "fountains")
  match change {
    "move" => follow_hints(other, 1)
    "name" => rename(other, "Two Wells", "Theirs")
    else => edit_fountain(other, "Two Wells", left)
  }

  press_done(tab)
  expect scores(tab)[0] == if change == "move" { "2 of 3" } else { "3 of 3" }
  if change == "fountains" {
    expect listed(tab) == ["Two Wells Par 1", "Two Wells Par 2"]
    expect scores(tab)[1] == "0 of 3" and scores(other)[1] == "0 of 1"
  } else {
    expect listed(tab) == ["Two Wells Par 2"] and scores(other) == scores(tab)
  }
}

test "of two tabs that save new fountains at the same time, the later makes a new courtyard" {
  set_time_limit(120s)
  tabs = [opened(two_wells), open_tab("/")]
  for at, tab in tabs {
    press_edit(tab, "Two Wells")
    tab.type("Name", "Tab {at}")
    toggle_fountain(tab, [left, right][at].spot())
  }

  for tab in tabs { tab.click("Done") }
  wait(100ms)
  for at, tab in tabs {
    expect title(tab) == "Tab {at} Par 1" and listed(tab) == ["Tab 0 Par 1", "Tab 1 Par 1"]
  }
}

// A tab of another browser, which has what's saved in this one, and hears nothing more from it.
fn sleeping_copy(tab: BrowserTab) -> BrowserTab {
  sleeper = open_tab("/", browser: "asleep")
  save_unheard(sleeper, saved(tab))
  sleeper.reload()
  sleeper
}

test "a tab that slept through new fountains can't win with the old ones, and follows the edit" {
  set_time_limit(120s)
  tab = opened(well)
  sleeper = sleeping_copy(tab)
  edit_fountain(tab, "Well", bottom)
  follow(tab, well)  // The old design is back, as another courtyard.
  go_to(tab, "Garden Gate")

  save_unheard(sleeper, saved(tab))
  expect remark(sleeper)[1] == "That would set every fountain flowing."
  sleeper.click("Lay it")
  wait(3s)
  expect title(sleeper) == "Well Par 2" and scores(sleeper) == ["3 of 3", "0 of 2", "5"]
  expect saved(sleeper) == saved(tab)
}

test "a tab that slept through a new name keeps its move, and takes the name" {
  set_time_limit(120s)
  tab = opened(well)
  sleeper = sleeping_copy(tab)
  rename(tab, "Well", "Spring")
  save_unheard(sleeper, saved(tab))
  sleeper.click("Lay it")
  wait(3s)
  expect title(sleeper) == "Spring Par 1" and listed(sleeper) == ["Spring Par 1, won in 1 ★"]
}

test "a designer that slept through new fountains doesn't save over them" {
  set_time_limit(120s)
  tab = opened(well)
  sleeper = sleeping_copy(tab)
  press_edit(sleeper, "Well")
  edit_fountain(tab, "Well", bottom)
  save_unheard(sleeper, saved(tab))
  sleeper.type("Name", "Spring")
  press_done(sleeper)
  expect title(sleeper) == "Spring Par 1" and listed(sleeper) == ["Well Par 2", "Spring Par 1"]
}

test "a courtyard that an earlier build saved can be edited, and its old link then adds another" {
  set_time_limit(120s)
  tab = open_tab("/")
  tab.store(:local, "progress", old_save)
  edit_fountain(tab, "Two Wells", left)
  follow(tab, two_wells)
  expect listed(tab) == ["Two Wells Par 1, won in 2", "Two Wells Par 2"]
}

test "the second half of a double tap on Edit or Done does nothing to what comes under it" {
  set_time_limit(120s)
  tab = open_phone()
  tab.resize(360, 700)
  win_two_wells(tab)
  for a in [5, 3, -3] {
    follow(tab, "/?walls=gate&start=kites&fountains={a}.0.0.0&name=At{a}")
  }

  tab.tap(css(".current"))
  wait(1s)
  tab.focus("Remove At-3")

  expect tap_twice(tab, "Edit Two Wells", css(sketch))
  wait(1s)
  expect tab.count(css(".placed")) == 2
  expect tap_twice(tab, "Done", "Undo")
  wait(1s)
  expect scores(tab) == ["1 of 3", "2 of 2", "104"]
}
