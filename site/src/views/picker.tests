import test_tabs { BrowserTab, css, open_tab }
import ../testing/reading { held_at, scores }
import ../testing/steps { go_to }

with test_tabs

test "a double click on a plan opens its courtyard, and lays nothing there" {
  tab = open_tab("/")
  tab.click(css(".current"))
  tab.double_click(css(".plan", showing: "The Clover"))
  expect scores(tab) == ["5 of 5", "0 of 5", "5"] and tab.is_disabled("Undo")
}

fn view_box(tab: BrowserTab) -> Text? { tab.attribute(css("#board > svg:first-child"), "viewBox") }

test "choosing the courtyard that's showing changes nothing, but coming back to it starts afresh" {
  tab = open_tab("/")
  tab.resize(1280, 800)
  whole = view_box(tab)
  tab.click("Dart")
  tab.click("Zoom in")
  (held, zoomed) = (held_at(tab), view_box(tab))
  go_to(tab, "Garden Gate")
  expect tab.count(css("dialog")) == 0 and tab.count(css(".held .dart")) == 1
  expect held_at(tab) == held and view_box(tab) == zoomed and zoomed != whole

  for name in ["Star Court", "Garden Gate"] { go_to(tab, name) }
  expect tab.count(css(".held .kite")) == 1 and view_box(tab) == whole
}
