import test_tabs { css, open_tab }

test "the help says what par is, and that tiles have to match under the wall" with test_tabs {
  tab = open_tab("/")
  tab.click("How to play")
  expect tab.has_text(css("dialog"), "Par is the fewest choices that can win")
  expect tab.has_text(css("dialog"), "Tiles carry on under the wall, and have to match there too")
}
