import test_tabs { BrowserTab, css, open_tab, wait }
import ../geometry/point { Spot }
import ../rules/atlas
import ../testing/input { open_phone, point_to, sketch, tab_to, tap_at }
import ../testing/reading { results, scores, title, verdict }
import ../testing/steps { copied_link, follow_hints, go_to, north, opened, south, toggle_fountain }
import ../testing/stored { resume, saved }

with test_tabs

fn open_designer(tab: BrowserTab) {
  tab.click(css(".current"))
  tab.click("Make your own")
}

fn designer() -> BrowserTab {
  tab = open_tab("/")
  open_designer(tab)
  tab
}

fn wrong_ones(tab: BrowserTab) -> List<Text> { tab.texts(css(".wrong text")) }

// The name, par and scores, and the drawing of the walls, the tiles and the fountains.
fn picture(tab: BrowserTab) -> List<Text> {
  var parts = scores(tab) + [title(tab), tab.attribute(css(".earth"), "d") else ""]
  for kind in [".tile", ".fountain"] {
    for number in 1..=tab.count(css(kind)) {
      parts.push(tab.attribute(css(":nth-child({number} of {kind})"), "transform") else "")
    }
  }

  parts
}

const name = "<b>A & B</b>"

fn expect_it_opens_and_can_be_shared(tab: BrowserTab) {
  wait(100ms)
  expect title(tab).starts_with("{name} Par ") and tab.count(css("dialog, b")) == 0
  expect scores(tab)[1..] == ["0 of 2", "5"]
  expect picture(opened(copied_link(tab), browser: "friend")) == picture(tab)
}

test "a courtyard is made with a finger, in a phone's window" {
  set_time_limit(120s)
  tab = open_phone()
  tab.resize(360, 700)
  tab.tap(css(".current"))
  wait(1s)  // The next button is in the same place, so a quicker tap would be half of a double one.
  tab.tap("Make your own")
  tab.type("Name", name)
  expect tab.is_disabled("Done") and verdict(tab)[0] == "Place a fountain"

  on_the_wall = Spot { x: 6.2, y: 0.0 }
  for spot in [north, on_the_wall, south] { tap_at(tab, spot, within: sketch) }
  expect tab.is_disabled("Done") and wrong_ones(tab) == ["2"]
  expect verdict(tab)[1] == "Fountain 2 has a corner on or outside the walls."

  tap_at(tab, on_the_wall, within: sketch)
  tab.tap("Done")
  expect_it_opens_and_can_be_shared(tab)
}

fn press(tab: BrowserTab, key: Str, times: Int) {
  for _ in 0..times { tab.press(key) }
}

test "a courtyard is made by keys alone, which do nothing to the game behind" {
  set_time_limit(120s)
  tab = open_tab("/")
  for target in [css(".current"), "Make your own"] {
    tab_to(tab, target)
    tab.press("enter")
  }

  tab_to(tab, "Name")
  tab.type("Name", name)
  tab.press("enter")
  expect verdict(tab)[0] == "Place a fountain"

  tab.press("tab")
  expect tab.is_focused(css("#sketch")) and tab.is_visible(css(".cursor"))
  for _ in 0..2 {
    tab.press("enter")
    press(tab, "down", 8)
  }

  expect verdict(tab)[1] == "Fountain 2 touches a tile that's there at the start."
  expect tab.is_disabled("Done")
  tab.press("space")
  press(tab, "up", 8)
  tab.press("space")
  tab_to(tab, "Done")
  tab.press("enter")
  expect_it_opens_and_can_be_shared(tab)
  expect not (tab.stored(:local, "progress") else "").contains(`"gate":[`)
}

test "each fountain that's wrong is marked, with the reason, as the walls and the start change" {
  tab = designer()
  for y in [-3.0, -5.0, 5.0] { toggle_fountain(tab, Spot { x: 0.0, y }) }
  expect wrong_ones(tab) == ["2"] and verdict(tab)[1] == "Fountain 2 touches fountain 1."

  tab.type("Start", "Five darts")
  expect wrong_ones(tab) == ["1", "2"] and tab.count(css("#sketch .tile")) == 15
  expect verdict(tab)[1]
    == "Fountain 1 touches a tile that's there at the start. Fountain 2 touches fountain 1."

  tab.type("Walls", "The Cloister")
  expect wrong_ones(tab) == ["1", "2", "3"]
}

test "a fountain that smaller walls leave far outside can still be removed" {
  tab = designer()
  far = Spot { x: 10.0, y: 10.0 }
  tab.type("Walls", "Great Court")
  toggle_fountain(tab, far)
  tab.type("Walls", "Garden Gate")
  expect wrong_ones(tab) == ["1"]
  toggle_fountain(tab, far)
  expect tab.count(css(".placed")) == 0
}

test "a double click places one fountain, there's no ninth, and a long name is refused" {
  tab = designer()
  point_to(tab, north, within: sketch)
  tab.double_click(css("#sketch"))
  for heading in 1..9 {
    toggle_fountain(tab, point.short_step(heading).scaled(5).spot())
  }

  expect tab.count(css(".placed")) == 8 and verdict(tab)[0] == "8 of 8 fountains"

  tab.type("Name", "a".repeat(31))
  expect tab.is_disabled("Done") and verdict(tab)[1] == "The name is longer than 30 characters."
  tab.type("Name", " ")
  tab.click("Done")
  wait(100ms)
  expect title(tab).starts_with("My courtyard Par") and scores(tab)[1] == "0 of 8"
}

test "if four choices can't win it, the designer says so, and editing goes on" {
  set_time_limit(120s)
  tab = designer()
  tab.type("Walls", "The Cloister")
  spots = [Spot { x: 0.0, y: -11.0 }, Spot { x: 11.0, y: 0.0 }, Spot { x: -11.0, y: 0.0 }]
  for spot in spots { toggle_fountain(tab, spot) }
  tab.click("Done")
  wait(100ms)
  expect verdict(tab)[0] == "Four choices can't win it." and saved(tab).is_empty()

  for spot in spots[..2] { toggle_fountain(tab, spot) }
  expect verdict(tab)[0] == "1 of 8 fountains"
  tab.click("Done")
  wait(100ms)
  expect results(tab).size == 10
}

test "the search for a par can be stopped, and is dropped if the design changes" {
  set_time_limit(120s)
  tab = designer()
  toggle_fountain(tab, north)
  tab.click("Done")
  expect verdict(tab)[0] == "Finding its par…"
  match each("Stop", "escape", "fountain", "name", "start") {
    "Stop" => tab.click("Stop")
    "escape" => tab.press("escape")
    "fountain" => toggle_fountain(tab, south)
    "name" => tab.type("Name", "x")
    else => tab.type("Start", "Five darts")
  }

  wait(10s)
  expect verdict(tab)[0].ends_with("of 8 fountains") and saved(tab).is_empty()
}

test "after Stop, Enter starts the search again" {
  tab = designer()
  toggle_fountain(tab, north)
  tab.click("Done")
  tab.press_in("Stop", "enter")
  wait(1s)
  tab.press("enter")
  wait(100ms)
  expect title(tab) == "My courtyard Par 1"
}

test "Cancel leaves everything as it was, even during a search" {
  tab = resume("star", atlas.star_court.route[..1])
  before = (tab.screen(), saved(tab))
  open_designer(tab)
  toggle_fountain(tab, north)
  if each(true, false) {
    tab.click("Done")
    tab.click("Cancel")
  } else {
    tab.press("escape")
  }

  wait(10s)
  expect (tab.screen(), saved(tab)) == before
}

test "making one that I have just opens mine, with no search" {
  tab = opened("/?walls=gate&start=kites&fountains=5.0.0.0&name=First")
  follow_hints(tab, 1)
  go_to(tab, "Star Court")
  open_designer(tab)
  toggle_fountain(tab, north)
  tab.click("Done")
  expect title(tab) == "First Par 1" and results(tab)[9..] == ["Par 1, won in 1 ★"]
}

test "the designer fits a window of any shape, and its board stays still" {
  set_time_limit(120s)
  (width, height) = each((320, 700), (360, 700), (844, 390), (768, 1024), (1366, 650))
  tab = designer()
  tab.resize(width, height)
  board = tab.bounding_box(css("#sketch"))
  for heading in 0..8 {
    toggle_fountain(tab, point.short_step(heading).scaled(2).spot())
  }

  expect tab.bounding_box(css("#sketch")) == board and min(board.width, board.height) > 250.0

  parts = tab.bounding_boxes(css("dialog :is(button, select, input, .verdict, #sketch)"))
  for at, box in parts {
    expect 0.0 <= box.x <= F64(width) - box.width and 0.0 <= box.y <= F64(height) - box.height
    expect not parts[..at].any(other => other.overlaps(box))
  }
}

test "the longest name leaves a phone's buttons on the screen" {
  tab = open_phone()
  tab.resize(360, 700)
  tab.visit("/?walls=gate&start=kites&fountains=5.0.0.0&name={"W".repeat(30)}")
  wait(100ms)
  last = tab.bounding_box("Hint")
  expect last.y + last.height <= 700.0 and not tab.overflows_horizontally(css("html"))
  tab.click(css(".current"))
  expect not tab.overflows_horizontally(css("dialog"))
}
