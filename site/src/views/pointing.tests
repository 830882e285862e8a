// What's held or noted is what the pointer is on, however it got there.
import test_tabs { BrowserTab, css }
import ../geometry/point { Point }
import ../reading { board, pixel_of, point_to, remark, resume, tiles_drawn }
import ../rules/atlas
import ../rules/game { first_choice }
import ../rules/tile { Tile }
import ./drawing

with test_tabs

fn garden_gate(choices: [Tile]) -> BrowserTab {
  tab = resume("gate", choices)
  tab.resize(1280, 800)
  tab.set_reduced_motion(true)
  tab
}

fn is_holding(tab: BrowserTab, tile: Tile) -> Bool {
  path = tab.attribute(css(".foreseen"), "d") else panic("there's no forecast")
  path.starts_with(drawing.outlines([tile]))
}

fn click(tab: BrowserTab) {
  tab.pointer_down()
  tab.pointer_up()
}

test "a slow mouse that passes through one dart's dot holds and lays the next one's" {
  set_time_limit(120s)
  tab = garden_gate([first_choice])
  tab.click("Dart")
  box = tab.bounding_box(board())
  for step in each(0, 3, 6, 9, 20, 38)..=41 {
    part = F64(step) / 41.0
    tab.point_at(board(), 1009.0 - 41.0 * part - box.x, 212.0 - 38.0 * part - box.y)
  }

  expect remark(tab)[0] == "This dart forces 76 tiles"
  click(tab)
  expect tiles_drawn(tab) == 104
  expect tab.attribute(css(".tile:nth-child(28)"), "transform")
    == drawing.placement(Tile(:dart, Point(3, 1, 3, -1), 9))
}

test "a nudge leaves the tile where a key put it, and any other dot takes it" {
  set_time_limit(120s)
  tab = garden_gate([])
  places = atlas.courtyards[0].first_paving().places(:kite)
  for other in places.filter(it => it != first_choice) {
    (x, y) = pixel_of(tab, first_choice.middle())
    tab.point_at(board(), x, y)
    tab.press("right")
    turned = tab.attribute(css(".foreseen"), "d")
    expect not is_holding(tab, first_choice)

    tab.point_at(board(), x + 2.0, y)
    expect tab.attribute(css(".foreseen"), "d") == turned
    point_to(tab, other.middle())
    expect is_holding(tab, other)
  }
}
