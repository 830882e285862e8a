// Pars, best results and stars, as the page shows them.
import json
import test_tabs { css, open_tab }
import ./geometry/point { Point }
import ./rules/atlas
import ./rules/tile { Tile }
import ./testing/reading { remark, result_of, results, scores, tiles_drawn }
import ./testing/steps { follow_hints, lay_after, lay_by_mouse }
import ./testing/stored { resume }

with test_tabs

test "every courtyard can be won with the mouse, one after another" {
  set_time_limit(3m)
  tab = open_tab("/")
  tab.set_reduced_motion(true)
  for at, tiles in [104, 250, 301, 308, 639, 130, 475, 253] {
    for tile in atlas.courtyards[at].route { lay_by_mouse(tab, tile) }
    expect tiles_drawn(tab) == tiles and tab.count(css(".prize.earned")) == 1
    tab.double_click("Next courtyard")
  }

  expect scores(tab) == ["0", "15"]
  expect results(tab)[6..] == ["Par 4, won in 4 ★", "Par 5, won in 5 ★", "Free play"]
}

test "a win that's only previewed is no best result" {
  tab = open_tab("/")
  lay_after(tab, ["Hint"])
  tab.click("Hint")
  expect remark(tab)[1] == "That would set every fountain flowing."
  expect result_of(tab, "Garden Gate") == "Par 2"
}

test "a win that's over par earns no star" {
  tab = open_tab("/")
  lay_after(tab, ["Dart", "Dart", "Dart"])
  expect remark(tab)[1] == "You used 3 choices. Do it in 2 to earn a star."
  expect (tab.count(css(".prize")), tab.count(css(".prize.earned"))) == (1, 0)
  expect result_of(tab, "Garden Gate") == "Par 2, won in 3"
}

test "The Clover is won in its par of 3, by hand or by hints" {
  set_time_limit(120s)
  tab = resume("clover", [])
  expect tab.texts(css(".current")) == ["The Clover Par 3"]
  for (tile, tiles) in [
    (Tile(:dart, Point(-1, 0, -1, 1), 0), 6),
    (Tile(:kite, Point(1, 0, -1, -1), 4), 55),
    (Tile(:kite, Point(-4, -1, -4, 1), 7), 301),
  ] {
    lay_by_mouse(tab, tile)
    expect tiles_drawn(tab) == tiles
  }

  expect remark(tab)[1] == "You used just 3 choices, which earns a star."
  tab.click("Start over")
  follow_hints(tab, 3)
  expect remark(tab)[1] == "You used just 3 choices, which earns a star."
  expect scores(tab)[..2] == ["2 of 5", "5 of 5"]
}

test "a win in 4 from when that was The Clover's par is kept, but has no star" {
  set_time_limit(120s)
  choices: List<Tile> = [
    Tile(:kite, Point(1, 1, 0, -1), 4),
    Tile(:dart, Point(-1, 1, 0, 1), 8),
    Tile(:kite, Point(-2, 3, 1, 4), 5),
    Tile(:kite, Point(7, 0, 4, -5), 8),
  ]
  saved = `{"current":"clover","choices":{"clover":`
    + json.encode(choices)
    + `},"undone":{"clover":[]},"fewest_to_win":{"clover":4}}`
  tab = open_tab("/")
  tab.store(:local, "progress", saved)
  tab.reload()
  expect remark(tab)
    == ["Every fountain is flowing", "You used 4 choices. Do it in 3 to earn a star."]
  expect tiles_drawn(tab) == 365 and tab.count(css(".prize.earned")) == 0
  expect result_of(tab, "The Clover") == "Par 3, won in 4"

  tab.click("Start over")
  follow_hints(tab, 3)
  expect result_of(tab, "The Clover") == "Par 3, won in 3 ★"
}
