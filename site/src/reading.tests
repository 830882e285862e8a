// Helpers that read the page back, and play on it.
import json
import test_tabs { BrowserTab, css, open_blank_tab, open_tab, wait }
import ./geometry/point { Spot }
import ./rules/tile { Tile }

pub fn scores(tab: BrowserTab) -> List<Text> { tab.texts(css("main > dl dd")) }
pub fn remark(tab: BrowserTab) -> List<Text> { tab.texts(css(".remark p")) }
pub fn tiles_drawn(tab: BrowserTab) -> Int { tab.count(css(".tile")) }

// This counts the outline under the held tile too.
pub fn tiles_foreseen(tab: BrowserTab) -> Int {
  path = tab.attribute(css(".foreseen"), "d") else panic("there's no forecast")
  path.bytes.count(letter => letter == 'M')
}

pub fn title(tab: BrowserTab) -> Text { tab.texts(css(".current")).join("") }

// What the list says under each courtyard's name.
pub fn results(tab: BrowserTab) -> List<Text> {
  tab.click(css(".current"))
  found = tab.texts(css(".plan small"))
  tab.click("Close")
  found
}

pub fn board() -> Text { css("#board") }

// Where the browser draws this spot on the board, going by the picture's viewBox.
pub fn pixel_of(tab: BrowserTab, spot: Spot, within: Str = "#board") -> (F64, F64) {
  view_box = tab.attribute(css("{within} > svg:first-child"), "viewBox") else panic("no viewBox")
  numbers = view_box.split(' ').list().filter_map(word => word.to_float())
  [left, top, width, height] = numbers else panic("a viewBox has four numbers")
  box = tab.bounding_box(css(within))
  unit = min(box.width / width, box.height / height)
  x = box.width / 2.0 + (spot.x - left - width / 2.0) * unit
  y = box.height / 2.0 + (spot.y - top - height / 2.0) * unit
  (x, y)
}

// A spot that's well inside a tile, between its tip and its center.
pub fn inside(tile: Tile) -> Spot { tile.center.spot() * 0.8 + tile.corner(0).spot() * 0.2 }

pub fn point_to(tab: BrowserTab, spot: Spot) {
  (x, y) = pixel_of(tab, spot)
  tab.point_at(board(), x, y)
}

pub fn click_at(tab: BrowserTab, spot: Spot) {
  point_to(tab, spot)
  tab.pointer_down()
  tab.pointer_up()
}

pub fn lay_by_mouse(tab: BrowserTab, tile: Tile) {
  tab.click(if tile.shape == :kite { "Kite" } else { "Dart" })
  click_at(tab, inside(tile))
  wait(4s)
}

pub fn ask_for_hint(tab: BrowserTab) {
  tab.click("Hint")
  wait(100ms)
}

pub fn follow_hints(tab: BrowserTab, choices: Int) {
  for _ in 0..choices {
    ask_for_hint(tab)
    tab.click("Lay it")
    wait(3s)
  }
}

pub fn open_phone() -> BrowserTab {
  tab = open_blank_tab()
  tab.add_touch_screen()
  tab.resize(390, 800)
  tab.visit("/")
  tab
}

pub fn touch(tab: BrowserTab, spot: Spot) {
  (x, y) = pixel_of(tab, spot)
  tab.finger_down(board(), x, y)
}

pub fn is_on_the_board(tab: BrowserTab, mark: Str) -> Bool {
  (ground, box) = (tab.bounding_box(board()), tab.bounding_box(css(mark)))
  ground.x <= box.x <= ground.x + ground.width - box.width
    and ground.y <= box.y <= ground.y + ground.height - box.height
}

// All that the browser keeps for the page, by key.
pub fn saved(tab: BrowserTab) -> Map<Text, Text> {
  Map.of(
    tab.stored_keys(:local),
    key => (copy key, tab.stored(:local, key) else panic("it's a key")),
  )
}

// Leaves just this in the tab's storage, as other tabs might while it's asleep.
pub fn save_unheard(tab: BrowserTab, texts: Map<Text, Text>) {
  for key in tab.stored_keys(:local) { tab.store(:local, key, none, is_heard: false) }
  for key, text in texts { tab.store(:local, key, text, is_heard: false) }
}

pub fn saved_game(id: Str, choices: [Tile]) -> Text {
  `{"current":"` + id + `","choices":{"` + id + `":` + json.encode(copy choices) + "}}"
}

// Opens the page as someone would who had made these choices on an earlier visit.
pub fn resume(id: Str, choices: [Tile]) -> BrowserTab {
  tab = open_tab("/")
  tab.store(:local, "progress", saved_game(id, choices))
  tab.reload()
  tab
}
