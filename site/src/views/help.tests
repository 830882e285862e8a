import test_tabs { css, open_tab }

test "the help says what par is, and that tiles have to match under the wall" with test_tabs {
  tab = open_tab("/")
  tab.click("How to play")
  expect tab.has_text(css("dialog"), "Par is the fewest choices that can win")
  expect tab.has_text(css("dialog"), "Tiles carry on under the wall, and have to match there too")
}

test "the help explains the dots, hints, and making and sharing courtyards" with test_tabs {
  tab = open_tab("/")
  tab.click("How to play")
  for words in [
    "Faint dots", "a win in par", "Stop or Escape", "Make your own", "Surprise me", "Copy link",
    "Remove",
  ] {
    expect tab.has_text(css("dialog"), words)
  }
}

test "the help says what Edit changes, and what it keeps" with test_tabs {
  tab = open_tab("/")
  tab.click("How to play")
  for words in ["Edit changes the name or the fountains", "keeps your choices", "best result"] {
    expect tab.has_text(css("dialog"), words)
  }
}
