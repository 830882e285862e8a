// Helpers that work a mouse, a finger or the keys. A spot is on the game's board, unless it's said
// to be `within` the designer's.
import test_tabs { BrowserTab, css, open_blank_tab }
import ../geometry/point { Spot }
import ../rules/tile { Tile }

pub const sketch = "#sketch"

pub fn board() -> Text { css("#board") }

// Where the browser draws this spot on the board, going by the picture's viewBox.
pub fn pixel_of(tab: BrowserTab, spot: Spot, within: Str = "#board") -> (F64, F64) {
  view_box = tab.attribute(css("{within} > svg:first-child"), "viewBox") else panic("no viewBox")
  numbers = view_box.split(' ').list().filter_map(word => word.to_float())
  [left, top, width, height] = numbers else panic("a viewBox has four numbers")
  box = tab.bounding_box(css(within))
  unit = min(box.width / width, box.height / height)
  x = box.width / 2.0 + (spot.x - left - width / 2.0) * unit
  y = box.height / 2.0 + (spot.y - top - height / 2.0) * unit
  (x, y)
}

// A spot that's well inside a tile, between its tip and its center.
pub fn inside(tile: Tile) -> Spot { tile.center.spot() * 0.8 + tile.corner(0).spot() * 0.2 }

pub fn point_to(tab: BrowserTab, spot: Spot, within: Str = "#board") {
  (x, y) = pixel_of(tab, spot, within: within)
  tab.point_at(css(within), x, y)
}

// Clicks wherever the mouse is.
pub fn click(tab: BrowserTab) {
  tab.pointer_down()
  tab.pointer_up()
}

pub fn click_at(tab: BrowserTab, spot: Spot, within: Str = "#board") {
  point_to(tab, spot, within: within)
  click(tab)
}

pub fn open_phone() -> BrowserTab {
  tab = open_blank_tab()
  tab.add_touch_screen()
  tab.resize(390, 800)
  tab.visit("/")
  tab
}

pub fn touch(tab: BrowserTab, spot: Spot, within: Str = "#board") {
  (x, y) = pixel_of(tab, spot, within: within)
  tab.finger_down(css(within), x, y)
}

pub fn tap_at(tab: BrowserTab, spot: Spot, within: Str = "#board") {
  touch(tab, spot, within: within)
  tab.finger_up()
}

// Taps a button, and at once taps the same place again if `under` has come there. Returns whether
// it had.
pub fn tap_twice(tab: BrowserTab, button: Str, under: Str) -> Bool {
  box = tab.bounding_box(button)
  tab.tap(button)
  next = tab.bounding_box(under)
  (x, y) = (box.x + box.width / 2.0 - next.x, box.y + box.height / 2.0 - next.y)
  if not (0.0 < x < next.width and 0.0 < y < next.height) { return false }
  tab.finger_down(under, x, y)
  tab.finger_up()
  true
}

pub fn tab_to(tab: BrowserTab, target: Str) {
  for _ in 0..20 {
    if not tab.is_focused(target) { tab.press("tab") }
  }

  expect tab.is_focused(target)
}
