// What's held or noted is what the pointer is on, however it got there.
import random
import test_tabs { BrowserTab, css, wait }
import ./geometry/point { Point }
import ./rules/atlas
import ./rules/game { first_choice, second_choice }
import ./rules/hand { rim_of_dot }
import ./rules/session { Session }
import ./testing/input { board, click, open_phone, pixel_of, point_to, tap_at }
import ./testing/reading { remark, tiles_drawn }
import ./testing/stored { resume, saved_game }
import ./views/drawing

with test_tabs

fn garden_gate(choices: [Tile]) -> BrowserTab {
  tab = resume("gate", choices)
  tab.resize(1280, 800)
  tab.set_reduced_motion(true)
  tab
}

fn is_holding(tab: BrowserTab, tile: Tile) -> Bool {
  path = tab.attribute(css(".foreseen"), "d") else panic("there's no forecast")
  path.starts_with(drawing.outlines([tile]))
}

test "a slow mouse that passes through one dart's dot holds and lays the next one's" {
  set_time_limit(120s)
  tab = garden_gate([first_choice])
  tab.click("Dart")
  box = tab.bounding_box(board())
  for step in each(0, 3, 6, 9, 20, 38)..=41 {
    part = F64(step) / 41.0
    tab.point_at(board(), 1009.0 - 41.0 * part - box.x, 212.0 - 38.0 * part - box.y)
  }

  expect remark(tab)[0] == "This dart forces 76 tiles"
  click(tab)
  expect tiles_drawn(tab) == 104
  expect tab.attribute(css(".tile:nth-child(28)"), "transform")
    == drawing.placement(Tile(:dart, Point(3, 1, 3, -1), 9))
}

test "a nudge leaves the tile where a key put it, and any other dot takes it" {
  set_time_limit(120s)
  tab = garden_gate([])
  places = atlas.garden_gate.first_paving().places(:kite)
  for other in places.filter(it => it != first_choice) {
    (x, y) = pixel_of(tab, first_choice.middle())
    tab.point_at(board(), x, y)
    tab.press("right")
    turned = tab.attribute(css(".foreseen"), "d")
    expect not is_holding(tab, first_choice)

    tab.point_at(board(), x + 2.0, y)
    expect tab.attribute(css(".foreseen"), "d") == turned
    point_to(tab, other.middle())
    expect is_holding(tab, other)
  }
}

// Brings the mouse to the spot a pixel at a time, from seven away.
fn creep_to(tab: BrowserTab, spot: Spot, from: Spot, at_first: fn()) {
  (x, y) = pixel_of(tab, spot)
  for left in reverse 0..=7 {
    tab.point_at(board(), x + from.x * F64(left), y + from.y * F64(left))
    if left == 7 { at_first() }
  }
}

// Each is a way for a dot and the mouse to come together. test/pointers.py has the wheel.
type Way = slowly | zoomed_in | after_a_key | shape_key | right_click | rush | undo

fn meet_dot(tab: BrowserTab, way: Way, shape: Shape, spot: Spot, from: Spot) {
  key = shape.name[..1]
  tab.press(if way is :shape_key | :right_click { shape.other().name[..1] } else { key })
  match way {
    :slowly => creep_to(tab, spot, from, () => {})
    :zoomed_in => {
      point_to(tab, spot)
      for _ in 0..2 { tab.press_in("Zoom in", "enter") }
      expect tab.is_disabled("Zoom in")
      creep_to(tab, spot, from, () => {})
    }
    :after_a_key => creep_to(tab, spot, from, () => tab.press("down"))
    :shape_key => {
      point_to(tab, spot)
      tab.press(key)
    }
    :right_click => {
      point_to(tab, spot)
      tab.right_click(board())
    }
    :rush => {
      tab.set_reduced_motion(false)
      for button in ["Undo", "Redo"] { tab.click(button) }
      point_to(tab, spot)
      wait(3s)
      tab.set_reduced_motion(true)
    }
    :undo => {
      point_to(tab, spot)
      for _ in 0..2 { tab.press("ctrl+z") }
      tab.press("ctrl+shift+z")
    }
  }
}

test "however the mouse comes to be in a dot, it holds that dot's tile, and a click lays it" {
  set_time_limit(120s)
  way = Way.all[each(0..Way.all.size)]
  var dice = random.new(Int(way))
  paving = Session(atlas.garden_gate, [first_choice]).game.paving
  places = (paving.places(:kite) + paving.places(:dart)).filter(
    tile => tile.middle().distance_to(Spot { x: 0.0, y: 0.0 }) < 6.0
  )
  tab = garden_gate([first_choice])
  for _ in 0..8 {
    tile = places[dice.below(places.size)]
    from = point.short_step(dice.below(10)).spot()
    meet_dot(tab, way, tile.shape, rim_of_dot(tile, dice.below(10)), from)
    expect is_holding(tab, tile)

    wait(1s)
    click(tab)
    expect tab.attribute(css(".tile:nth-child(28)"), "transform") == drawing.placement(tile)
    tab.click("Undo")
    while tab.is_enabled("Zoom out") { tab.press_in("Zoom out", "enter") }
  }
}

test "a tap at the edge of any dart's dot holds its tile" {
  set_time_limit(120s)
  tab = open_phone()
  tab.store(:local, "progress", saved_game("gate", [first_choice]))
  tab.tap("Dart")
  heading = 2 * each(0..5)
  for tile in Session(atlas.garden_gate, [first_choice]).game.paving.places(:dart) {
    tap_at(tab, rim_of_dot(tile, heading))
    expect is_holding(tab, tile)
  }
}

test "a note is about the tile under a slow mouse, at any zoom" {
  set_time_limit(120s)
  tab = garden_gate([first_choice, second_choice])
  for _ in 0..each(0, 2) { tab.click("Zoom in") }
  tiles = Session(atlas.garden_gate, [first_choice, second_choice]).game.paving.tiles
  (start, end) = (Spot { x: -0.7, y: -0.13 }, Spot { x: 0.7, y: -0.41 })
  for step in 0..=60 {
    spot = start + (end - start) * (F64(step) / 60.0)
    point_to(tab, spot)
    under = tiles.first_where(tile => tile.covers(spot)) else panic("it's paved")
    expect tab.attribute(css(".inspected"), "d") == drawing.outlines([under])
  }
}

test "a tremor undoes no key, at any zoom, even if the board has panned to follow it" {
  set_time_limit(120s)
  tab = garden_gate([first_choice])
  for _ in 0..each(0, 2) { tab.click("Zoom in") }
  var dice = random.new(1)
  for key in ["left", "right", "up", "down", "down", "h", "w", "shift+w"] {
    (x, y) = (F64(200 + dice.below(400)), F64(200 + dice.below(400)))
    tab.point_at(board(), x, y)
    tab.press(key)
    shown = (tab.attribute(css(".foreseen"), "d"), remark(tab))
    for (right, down) in [(1.0, 0.0), (2.0, 2.0), (-3.0, 0.0), (0.0, -2.0)] {
      tab.point_at(board(), x + right, y + down)
      expect (tab.attribute(css(".foreseen"), "d"), remark(tab)) == shown
    }
  }
}

test "a click with Ctrl held changes the shape, and lays nothing" {
  tab = garden_gate([])
  point_to(tab, Spot { x: 0.5, y: -2.0 })
  tab.key_down("ctrl")
  for headline in ["This dart forces nothing", "This kite forces 21 tiles"] {
    click(tab)
    expect remark(tab)[0] == headline and tiles_drawn(tab) == 5
  }
}

test "when the mouse leaves the board, a tile that has a place stays, and a loose one goes" {
  tab = garden_gate([])
  point_to(tab, Spot { x: 0.5, y: -2.0 })
  tab.hover(css("h1"))
  expect tab.count(css(".held .kite")) == 1 and tab.is_enabled("Lay it")
  expect remark(tab)[0] == "This kite forces 21 tiles"

  point_to(tab, Spot { x: 0.0, y: 6.0 })
  expect tab.count(css(".held.loose")) == 1
  tab.hover(css("h1"))
  expect tab.count(css(".held")) == 0 and tab.is_disabled("Lay it")
  expect remark(tab)[0] == "Point at the edge of the paving"
}

test "a key has the last word until the mouse has moved more than four pixels" {
  tab = garden_gate([])
  (x, y) = pixel_of(tab, first_choice.middle())
  tab.point_at(board(), x.round(), y.round())
  tab.press("right")
  turned = tab.attribute(css(".foreseen"), "d")
  expect not is_holding(tab, first_choice)
  for pixels in 1..=4 {
    tab.point_at(board(), x.round() + F64(pixels), y.round())
    expect tab.attribute(css(".foreseen"), "d") == turned
  }

  tab.point_at(board(), x.round() + 5.0, y.round())
  expect is_holding(tab, first_choice)
}
