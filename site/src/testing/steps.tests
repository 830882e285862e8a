// Helpers that do one thing that a player might, from start to finish.
import test_tabs { BrowserTab, css, open_tab, wait }
import ../geometry/point { Spot }
import ../rules/tile { Tile }
import ./input { click_at, inside, sketch }

pub const two_wells = "/?walls=gate&start=kites&fountains=1.0.4.1_-1.0.-4.-1&name=Two%20Wells"
pub const well = "/?walls=gate&start=kites&fountains=5.0.0.0&name=Well"

// A link to a courtyard with Garden Gate's walls and start.
pub fn gate_link(name: Str, fountains: Str) -> Text {
  "/?walls=gate&start=kites&fountains={fountains}&name={name}"
}

// Within Garden Gate's walls, a fountain has room at either of these.
pub const north = Spot { x: 0.0, y: -5.0 }
pub const south = Spot { x: 0.0, y: 5.0 }

pub fn lay_by_mouse(tab: BrowserTab, tile: Tile) {
  tab.click(if tile.shape == :kite { "Kite" } else { "Dart" })
  click_at(tab, inside(tile))
  wait(4s)
}

// Presses each of these buttons, and lays the tile that it brings out.
pub fn lay_after(tab: BrowserTab, buttons: [Str]) {
  for button in buttons {
    tab.click(button)
    tab.click("Lay it")
    wait(4s)
  }
}

pub fn ask_for_hint(tab: BrowserTab) {
  tab.click("Hint")
  wait(100ms)
}

pub fn follow_hints(tab: BrowserTab, choices: Int) {
  for _ in 0..choices {
    ask_for_hint(tab)
    tab.click("Lay it")
    wait(3s)
  }
}

pub fn go_to(tab: BrowserTab, name: Str) {
  tab.click(css(".current"))
  tab.click(css(".plan", showing: name))
}

pub fn follow(tab: BrowserTab, link: Str) {
  tab.visit(link)
  wait(100ms)
}

pub fn opened(link: Str, browser: Str = "tab") -> BrowserTab {
  tab = open_tab(link, browser: browser)
  wait(100ms)
  tab
}

// The link to the newest of the player's courtyards, without its origin.
pub fn copied_link(tab: BrowserTab) -> Text {
  tab.click(css(".current"))
  tab.click(css(".mine:last-child button", text: "Copy link"))
  expect tab.is_visible("Link copied")
  tab.click("Close")
  (page, query) = (tab.copied() else panic("it was copied")).cut('?')
  expect page.starts_with("http") and page.ends_with("/") and page.split('/').list().size == 4
  "/?{query else panic("it has a query")}"
}

pub fn press_edit(tab: BrowserTab, name: Str) {
  tab.click(css(".current"))
  tab.click("Edit {name}")
}

pub fn press_done(tab: BrowserTab) {
  tab.click("Done")
  wait(100ms)
}

// Places a fountain in the designer, or removes the one that's there.
pub fn toggle_fountain(tab: BrowserTab, spot: Spot) { click_at(tab, spot, within: sketch) }

pub fn remove(tab: BrowserTab, name: Str, answer: Str = "Remove") {
  tab.click(css(".current"))
  tab.click("Remove {name}")
  expect tab.is_visible("Remove {name}?")
  tab.click(css("dialog.confirm button", text: answer))
  tab.click("Close")
}
