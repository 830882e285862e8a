// Nothing that a player has made is lost.
import test_tabs { BrowserTab, css, open_tab, wait }
import ./reading { resume, tiles_drawn }

with test_tabs

fn go_to(tab: BrowserTab, number: Int) {
  tab.click(css(".current"))
  tab.click(css(".plan:nth-child({number})"))
}

test "after Start over, Redo outlasts a reload and a look at another courtyard" {
  tab = resume("gate", atlas.courtyards[0].route)
  tab.click("Start over")
  if each(true, false) {
    tab.reload()
  } else {
    go_to(tab, 2)
    go_to(tab, 1)
  }

  expect tiles_drawn(tab) == 5 and tab.is_enabled("Redo")
  tab.click("Redo")
  tab.click("Redo")
  wait(3s)
  expect tiles_drawn(tab) == 104
}
