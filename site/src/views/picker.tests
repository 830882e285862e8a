import test_tabs { css, open_tab }
import ../testing/reading { scores }

with test_tabs

test "a double click on a plan opens its courtyard, and lays nothing there" {
  tab = open_tab("/")
  tab.click(css(".current"))
  tab.double_click(css(".plan", showing: "The Clover"))
  expect scores(tab) == ["5 of 5", "0 of 5", "5"] and tab.is_disabled("Undo")
}
