// Courtyards that come by a link or as a surprise, and sharing them.
import test_tabs { BrowserTab, css, open_tab, wait }
import ./rules/game { first_choice, second_choice }
import ./testing/input { open_phone }
import ./testing/reading { remark, result_of, results, scores, tiles_drawn, title }
import ./testing/steps { copied_link, follow, follow_hints, go_to, lay_by_mouse, opened, two_wells }
import ./testing/stored { saved }

with test_tabs

test "a link adds its courtyard once, and leaves Garden Gate's game alone" {
  set_time_limit(120s)
  tab = open_tab("/")
  tab.click("Lay it")
  follow(tab, two_wells)
  expect title(tab) == "Two Wells Par 2" and scores(tab) == ["3 of 3", "0 of 2", "5"]

  for tile in [first_choice, second_choice] { lay_by_mouse(tab, tile) }
  expect remark(tab)[0] == "Every fountain is flowing" and tiles_drawn(tab) == 104
  expect result_of(tab, "Garden Gate") == "Par 2"
    and results(tab)[8..] == ["Free play", "Par 2, won in 2 ★"]

  go_to(tab, "Garden Gate")
  tab.reload()
  wait(100ms)
  expect title(tab) == "Garden Gate Par 2" and scores(tab) == ["3 of 4", "1 of 2", "27"]

  // No time passes here, so there's no search.
  tab.visit("/?walls=gate&start=kites&fountains=-1.0.-4.-1_1.0.4.1&name=Other")
  expect title(tab) == "Two Wells Par 2" and remark(tab)[0] == "Every fountain is flowing"
  tab.reload()
  expect title(tab) == "Two Wells Par 2" and results(tab).size == 10
}

test "a link's par is found and not believed, and its hints earn its star" {
  set_time_limit(120s)
  tab = opened("/?walls=cloister&start=darts&fountains=8.0.-1.0_-5.0.-7.0_2.0.-12.0&par=2")
  expect title(tab) == "My courtyard Par 4" and scores(tab) == ["5 of 5", "0 of 3", "15"]
  follow_hints(tab, 4)
  expect remark(tab)[1] == "You used just 4 choices, which earns a star."
}

test "a fountain that's just clear of the wall, or of the first tiles, has a par of 1" {
  tab = opened("/?walls=gate&start=kites&fountains={each("5.0.0.0", "3.0.0.0")}")
  expect title(tab) == "My courtyard Par 1" and scores(tab) == ["2 of 2", "0 of 1", "5"]
  follow_hints(tab, 1)
  expect tab.texts(css(".victory p"))[0].starts_with("1 tile chosen, ")
}

const in_gate = "walls=gate&start=kites"
const not_numbers = "Fountain 1 has to be four whole numbers, each from -99 to 99."
const outside = "Fountain 1 has a corner on or outside the walls."

const refusals: List<(Text, Text)> = [
  ("{in_gate}&fountains=6.0.0.0", outside),
  ("{in_gate}&fountains=3.0.0.0_5.0.0.0", "Fountain 2 touches fountain 1."),
  ("{in_gate}&fountains=1.0.4", not_numbers),
  ("{in_gate}&fountains=100.0.0.0", not_numbers),
  ("{in_gate}&fountains=99999999999999999999.0.0.0", not_numbers),
  ("{in_gate}&fountains=99.-99.99.-99", outside),
  ("{in_gate}&fountains=%FF%", not_numbers),
  ("{in_gate}&fountains=", "A courtyard needs at least one fountain."),
  (in_gate, "A courtyard needs at least one fountain."),
  (
    "{in_gate}&fountains={"5.0.0.0_".repeat(8)}5.0.0.0",
    "A courtyard can't have more than 8 fountains.",
  ),
  (
    "walls=gate&start=darts&fountains=3.0.0.0",
    "Fountain 1 touches a tile that's there at the start.",
  ),
  ("walls=cloister&start=kites&fountains=0.0.0.0", outside),
  (
    "walls=moon&start=kites&fountains=5.0.0.0",
    "Its walls have to be one of gate, star, clover, twins, great, kite, rose, cloister, plaza.",
  ),
  ("walls=gate&fountains=5.0.0.0", "Its start has to be kites or darts."),
  ("{in_gate}&fountains=5.0.0.0&name={"a".repeat(31)}", "The name is longer than 30 characters."),
  (
    "walls=cloister&start=kites&fountains=0.1.7.4_9.0.-1.-1_-8.0.1.4_-8.0.-2.-2",
    "Four choices can't win it.",
  ),
]

test "a bad link says why, changes nothing, and leaves the page to be played" {
  set_time_limit(120s)
  (query, reason) = refusals[each(0..refusals.size)]
  tab = opened("/?{query}")
  expect tab.is_visible("That link can't be opened. {reason}")
  expect saved(tab).is_empty() and tab.address() == "/"

  tab.press("d")
  tab.press("enter")
  expect title(tab) == "Garden Gate Par 2" and scores(tab) == ["3 of 4", "0 of 2", "6"]
}

test "on a phone, the longest reason covers no button" {
  tab = open_phone()
  tab.resize(360, 700)
  follow(tab, "/?walls=moon")
  wait(1s)
  expect not tab.bounding_box(css(".toast")).overlaps(tab.bounding_box(css(".current")))
}

test "an address with only other parameters isn't a link" {
  tab = opened("/?from=a-friend")
  expect tab.count(css(".toast")) == 0 and tab.address() == "/?from=a-friend"
}

test "the page says that it's finding a link's par, and that can be stopped or left behind" {
  tab = open_tab(two_wells)
  expect remark(tab)[0] == "Finding the link's par…"
  match each("Stop", "escape", "reload", "Star Court") {
    "Stop" => tab.click("Stop")
    "escape" => tab.press("escape")
    "reload" => tab.reload()
    name => go_to(tab, name)
  }

  wait(10s)
  expect results(tab).size == 9 and not tab.is_visible("Stop")
}

fn ask_for_a_surprise(tab: BrowserTab) {
  tab.click(css(".current"))
  tab.click(css("dialog button", text: "Surprise me"))
}

test "Surprise me says that it's searching, and can be stopped" {
  tab = open_tab("/")
  ask_for_a_surprise(tab)
  expect remark(tab)[0] == "Searching for a surprise…"
  tab.click("Stop")
  wait(10s)
  expect title(tab) == "Garden Gate Par 2" and results(tab).size == 9
}

test "five surprises are added and kept, and each has a link with its par, and hints to its star" {
  set_time_limit(240s)
  tab = open_tab("/")
  tab.set_reduced_motion(true)
  ask_for_a_surprise(tab)
  var stars = List<Text>()
  for number in 1..=5 {
    wait(100ms)
    friend = opened(copied_link(tab), browser: "friend")
    expect title(friend) == title(tab)
    friend.close()

    par = if title(tab).ends_with("Par 3") { 3 } else { 4 }
    expect title(tab).starts_with("Surprise") and title(tab).ends_with("Par {par}")
    expect tab.count(css(".fountain")) is 3..=6 and scores(tab)[0] == "{par + 1} of {par + 1}"

    follow_hints(tab, par)
    stars.push("Par {par}, won in {par} ★")
    if number < 5 { tab.double_click("Surprise me") }
  }

  tab.reload()
  expect results(tab)[9..] == stars
}

test "Copy link gives the page's address with just the courtyard's query" {
  tab = opened("{two_wells}&par=1#top")
  expect copied_link(tab) == two_wells
}

test "a name comes through its link as it was typed, whatever is in it" {
  name = each("a+b & c=d? #1 100%25", "🌸".repeat(30), "\"'<script>")
  tab = opened("/?{in_gate}&fountains=5.0.0.0&name={name.percent_encode()}")
  expect title(opened(copied_link(tab), browser: "friend")) == "{name} Par 1"
}
