import test_tabs { BrowserTab, css, open_tab, wait }
import ./geometry/point { Point }
import ./rules/game { first_choice, second_choice }
import ./rules/tile { Tile }
import ./testing/input { open_phone }
import ./testing/reading { remark, result_of, results, scores, tiles_drawn, title }
import ./testing/steps {
  ask_for_hint, copied_link, follow, follow_hints, go_to, lay_by_mouse, opened, remove, two_wells,
}
import ./testing/stored { old_save, save_unheard, saved }

with test_tabs

test "a link adds its courtyard once, and leaves Garden Gate's game alone" {
  set_time_limit(120s)
  tab = open_tab("/")
  tab.click("Lay it")
  follow(tab, two_wells)
  expect title(tab) == "Two Wells Par 2" and scores(tab) == ["3 of 3", "0 of 2", "5"]

  for tile in [first_choice, second_choice] { lay_by_mouse(tab, tile) }
  expect remark(tab)[0] == "Every fountain is flowing" and tiles_drawn(tab) == 104
  expect result_of(tab, "Garden Gate") == "Par 2"
    and results(tab)[8..] == ["Free play", "Par 2, won in 2 ★"]

  go_to(tab, "Garden Gate")
  tab.reload()
  wait(100ms)
  expect title(tab) == "Garden Gate Par 2" and scores(tab) == ["3 of 4", "1 of 2", "27"]

  // No time passes here, so there's no search.
  tab.visit("/?walls=gate&start=kites&fountains=-1.0.-4.-1_1.0.4.1&name=Other")
  expect title(tab) == "Two Wells Par 2" and remark(tab)[0] == "Every fountain is flowing"
  tab.reload()
  expect title(tab) == "Two Wells Par 2" and results(tab).size == 10
}

test "a courtyard that an earlier build saved keeps its game and star, and its link finds it" {
  tab = open_tab("/")
  tab.store(:local, "progress", old_save)
  tab.visit(each("/", "{two_wells}%20Again"))
  expect title(tab) == "Two Wells Par 2" and tiles_drawn(tab) == 104
  expect results(tab)[9..] == ["Par 2, won in 2 ★"]
}

test "a link's par is found and not believed, and its hints earn its star" {
  set_time_limit(120s)
  tab = opened("/?walls=cloister&start=darts&fountains=8.0.-1.0_-5.0.-7.0_2.0.-12.0&par=2")
  expect title(tab) == "My courtyard Par 4" and scores(tab) == ["5 of 5", "0 of 3", "15"]
  follow_hints(tab, 4)
  expect remark(tab)[1] == "You used just 4 choices, which earns a star."
}

test "a fountain that's just clear of the wall, or of the first tiles, has a par of 1" {
  tab = opened("/?walls=gate&start=kites&fountains={each("5.0.0.0", "3.0.0.0")}")
  expect title(tab) == "My courtyard Par 1" and scores(tab) == ["2 of 2", "0 of 1", "5"]
  follow_hints(tab, 1)
  expect tab.texts(css(".victory p"))[0].starts_with("1 tile chosen, ")
}

const in_gate = "walls=gate&start=kites"
const not_numbers = "Fountain 1 has to be four whole numbers, each from -99 to 99."
const outside = "Fountain 1 has a corner on or outside the walls."

const refusals: List<(Text, Text)> = [
  ("{in_gate}&fountains=6.0.0.0", outside),
  ("{in_gate}&fountains=3.0.0.0_5.0.0.0", "Fountain 2 touches fountain 1."),
  ("{in_gate}&fountains=1.0.4", not_numbers),
  ("{in_gate}&fountains=100.0.0.0", not_numbers),
  ("{in_gate}&fountains=99999999999999999999.0.0.0", not_numbers),
  ("{in_gate}&fountains=99.-99.99.-99", outside),
  ("{in_gate}&fountains=%FF%", not_numbers),
  ("{in_gate}&fountains=", "A courtyard needs at least one fountain."),
  (in_gate, "A courtyard needs at least one fountain."),
  (
    "{in_gate}&fountains={"5.0.0.0_".repeat(8)}5.0.0.0",
    "A courtyard can't have more than 8 fountains.",
  ),
  (
    "walls=gate&start=darts&fountains=3.0.0.0",
    "Fountain 1 touches a tile that's there at the start.",
  ),
  ("walls=cloister&start=kites&fountains=0.0.0.0", outside),
  (
    "walls=moon&start=kites&fountains=5.0.0.0",
    "Its walls have to be one of gate, star, clover, twins, great, kite, rose, cloister, plaza.",
  ),
  ("walls=gate&fountains=5.0.0.0", "Its start has to be kites or darts."),
  ("{in_gate}&fountains=5.0.0.0&name={"a".repeat(31)}", "The name is longer than 30 characters."),
  (
    "walls=cloister&start=kites&fountains=0.1.7.4_9.0.-1.-1_-8.0.1.4_-8.0.-2.-2",
    "Four choices can't win it.",
  ),
]

test "a bad link says why, changes nothing, and leaves the page to be played" {
  set_time_limit(120s)
  (query, reason) = refusals[each(0..refusals.size)]
  tab = opened("/?{query}")
  expect tab.is_visible("That link can't be opened. {reason}")
  expect saved(tab).is_empty() and tab.address() == "/"

  tab.press("d")
  tab.press("enter")
  expect title(tab) == "Garden Gate Par 2" and scores(tab) == ["3 of 4", "0 of 2", "6"]
}

test "on a phone, the longest reason covers no button" {
  tab = open_phone()
  tab.resize(360, 700)
  follow(tab, "/?walls=moon")
  wait(1s)
  expect not tab.bounding_box(css(".toast")).overlaps(tab.bounding_box(css(".current")))
}

test "an address with only other parameters isn't a link" {
  tab = opened("/?from=a-friend")
  expect tab.count(css(".toast")) == 0 and tab.address() == "/?from=a-friend"
}

test "the page says that it's finding a link's par, and that can be stopped or left behind" {
  tab = open_tab(two_wells)
  expect remark(tab)[0] == "Finding the link's par…"
  match each("Stop", "escape", "reload", "Star Court") {
    "Stop" => tab.click("Stop")
    "escape" => tab.press("escape")
    "reload" => tab.reload()
    name => go_to(tab, name)
  }

  wait(10s)
  expect results(tab).size == 9 and not tab.is_visible("Stop")
}

test "in one of mine, a hint backs out of a dead end, and is dropped by Start over" {
  set_time_limit(120s)
  tab = opened("/?walls=twins&start=darts&fountains=-1.0.-2.0_-4.0.11.0")
  expect title(tab) == "My courtyard Par 3" and tiles_drawn(tab) == 15
  lay_by_mouse(tab, Tile(:dart, Point(2, 0, -3, -6), 1))
  lay_by_mouse(tab, Tile(:kite, Point(4, 0, -1, -8), 5))
  ask_for_hint(tab)
  expect remark(tab)
    == ["A dead end", "Par can't be made from here", "To make it, undo 1 choice and ask again."]

  for button in ["Undo", "Hint", "Start over"] { tab.click(button) }
  for _ in 0..2 {
    expect tiles_drawn(tab) == 15 and tab.count(css(".held")) == 0
    expect remark(tab)[0] == "Point at the edge of the paving"
    wait(10s)
  }
}

test "two tabs that open one link at the same time add it once, under the first name" {
  tabs = [open_tab(two_wells), open_tab("{two_wells}%20Again")]
  wait(100ms)
  for tab in tabs {
    expect title(tab) == "Two Wells Par 2" and results(tab).size == 10
  }
}

test "a link's tab stays on its courtyard through a reload, and a new tab opens the latest" {
  first = opened(two_wells)
  second = opened("/?{in_gate}&fountains=5.0.0.0&name=Well")
  expect title(open_tab("/")) == "Well Par 1"
  go_to(second, "Star Court")
  expect title(open_tab("/")) == "Star Court Par 3"
  for tab in [first, second] { tab.reload() }
  expect [title(first), title(second)] == ["Two Wells Par 2", "Star Court Par 3"]
}

test "courtyards are listed in the order that they came, with or without play in between" {
  set_time_limit(120s)
  tab = open_tab("/")
  names: List<Text> = [
    "5.0.0.0", "-5.0.0.0", "0.5.0.0", "0.-5.0.0", "0.0.5.0", "0.0.-5.0", "0.0.0.5",
  ]
  for at, name in names {
    follow(tab, "/?{in_gate}&fountains={name}&name={name}")
    if at == 2 { remove(tab, names[0]) }
  }

  tab.click(css(".current"))
  expect tab.texts(css(".mine strong")) == names[1..]
}

fn ask_for_a_surprise(tab: BrowserTab) {
  tab.click(css(".current"))
  tab.click(css("dialog button", text: "Surprise me"))
}

test "Surprise me says that it's searching, and can be stopped" {
  tab = open_tab("/")
  ask_for_a_surprise(tab)
  expect remark(tab)[0] == "Searching for a surprise…"
  tab.click("Stop")
  wait(10s)
  expect title(tab) == "Garden Gate Par 2" and results(tab).size == 9
}

test "five surprises are added and kept, and each has a link with its par, and hints to its star" {
  set_time_limit(240s)
  tab = open_tab("/")
  tab.set_reduced_motion(true)
  ask_for_a_surprise(tab)
  var stars = List<Text>()
  for number in 1..=5 {
    wait(100ms)
    friend = opened(copied_link(tab), browser: "friend")
    expect title(friend) == title(tab)
    friend.close()

    par = if title(tab).ends_with("Par 3") { 3 } else { 4 }
    expect title(tab).starts_with("Surprise") and title(tab).ends_with("Par {par}")
    expect tab.count(css(".fountain")) is 3..=6 and scores(tab)[0] == "{par + 1} of {par + 1}"

    follow_hints(tab, par)
    stars.push("Par {par}, won in {par} ★")
    if number < 5 { tab.double_click("Surprise me") }
  }

  tab.reload()
  expect results(tab)[9..] == stars
}

test "Copy link gives the page's address with just the courtyard's query" {
  tab = opened("{two_wells}&par=1#top")
  expect copied_link(tab) == two_wells
}

test "a name comes through its link as it was typed, whatever is in it" {
  name = each("a+b & c=d? #1 100%25", "🌸".repeat(30), "\"'<script>")
  tab = opened("/?{in_gate}&fountains=5.0.0.0&name={name.percent_encode()}")
  expect title(opened(copied_link(tab), browser: "friend")) == "{name} Par 1"
}

test "removing a courtyard sends each tab that shows it to Garden Gate, and leaves nothing of it" {
  set_time_limit(120s)
  first = opened(two_wells)
  follow_hints(first, 2)
  second = open_tab("/")
  remove(first, "Two Wells", answer: "Cancel")
  expect title(second) == "Two Wells Par 2" and results(first)[9] == "Par 2, won in 2 ★"

  remove(first, "Two Wells")
  for tab in [first, second] {
    expect title(tab) == "Garden Gate Par 2" and tiles_drawn(tab) == 5 and results(tab).size == 9
    tab.reload()
    wait(100ms)
    expect title(tab) == "Garden Gate Par 2" and results(tab).size == 9
  }

  expect not saved(first).any((_, text) => text.contains("mine/") or text.contains("Two Wells"))
  follow(second, two_wells)
  expect title(second) == "Two Wells Par 2" and tiles_drawn(second) == 5
  expect results(second)[9] == "Par 2" and second.is_disabled("Redo")
}

test "a tab that slept through a removal brings nothing back, and lays nothing in Garden Gate" {
  tab = opened(two_wells)
  follow_hints(tab, 1)
  ask_for_hint(tab)
  save_unheard(tab, Map())
  tab.click(each("Lay it", "Undo"))
  wait(3s)
  expect title(tab) == "Garden Gate Par 2" and tiles_drawn(tab) == 5
  expect not saved(tab).any((_, text) => text.contains("mine/"))
}

test "courtyards come and go in one tab, and no other game or result changes in any" {
  set_time_limit(120s)
  links = ["3", "5"].map(it => "/?{in_gate}&fountains={it}.0.0.0&name=At{it}")
  in_mine = opened(two_wells)
  follow_hints(in_mine, 2)
  in_mine.click("Undo")
  in_star = open_tab("/")
  go_to(in_star, "Star Court")
  follow_hints(in_star, 1)
  before = [in_mine.screen(), in_star.screen()]

  busy = open_tab("/")
  for link in links {
    follow(busy, link)
    follow_hints(busy, 1)
  }

  for name in ["At3", "At5"] { remove(busy, name) }
  expect [in_mine.screen(), in_star.screen()] == before
  expect results(busy)[..2] == ["Par 2", "Par 3"] and results(busy)[9..] == ["Par 2, won in 2 ★"]
  for name in ["Two Wells", "Star Court"] {
    go_to(busy, name)
    expect tiles_drawn(busy) == 27 and busy.is_enabled("Redo") == (name == "Two Wells")
  }
}

test "when nothing can be saved, a link still opens, and its courtyard can be removed" {
  tab = open_tab("/")
  tab.set_storage_full(true)
  follow(tab, two_wells)
  expect title(tab) == "Two Wells Par 2"
  remove(tab, "Two Wells")
  expect title(tab) == "Garden Gate Par 2"
}
