import test_tabs { css, open_tab }

with test_tabs

test "the page opens on a sun of five kites, and two dry fountains" {
  tab = open_tab("/")
  expect (tab.count(css(".tile .kite")), tab.count(css(".tile .dart"))) == (5, 0)
  expect tab.attribute(css(".tile:nth-child(2)"), "transform")
    == "translate(0.951 -0.309) rotate(72)"
  expect (tab.count(css(".fountain")), tab.count(css(".fountain.flowing"))) == (2, 0)
}
