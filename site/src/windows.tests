// The page can be played in any window of at least 320 by 220.
import random
import test_tabs { BrowserTab, css, open_tab, wait }
import ./rules/game { first_choice, second_choice }
import ./testing/input { board, inside, open_phone, sketch, tap_at }
import ./testing/reading { remark, title }
import ./testing/steps { north, opened, two_wells }

with test_tabs

fn expect_room_for(tab: BrowserTab, picture: Str) {
  box = tab.bounding_box(css(picture))
  expect min(box.width, box.height) >= 220.0 and not tab.overflows_horizontally(css("html"))
}

// Each of these may come where the last one was, so a quicker tap would be half of a double one.
fn tap_slowly(tab: BrowserTab, targets: [Str]) {
  for target in targets {
    wait(1s)
    tab.tap(target)
  }
}

test "neither board is a thumbnail in a small, wide window" {
  set_time_limit(120s)
  (width, height, has_fingers) =
    each((412, 380, true), (360, 340, true), (568, 320, true), (455, 220, false), (320, 256, false))
  tab = if has_fingers { open_phone() } else { open_tab("/") }
  tab.resize(width, height)
  expect_room_for(tab, "#board")
  tab.click(css(".current"))
  wait(1s)
  tab.click("Make your own")
  expect_room_for(tab, "#sketch")
}

test "in half of a phone's screen, a finger wins Garden Gate and makes a courtyard" {
  set_time_limit(120s)
  tab = open_phone()
  tab.resize(412, 380)
  for (shape, tile) in [("Kite", first_choice), ("Dart", second_choice)] {
    tab.tap(shape)
    for _ in 0..2 { tap_at(tab, inside(tile)) }

    wait(3s)
  }

  expect remark(tab)[0] == "Every fountain is flowing"
  tap_slowly(tab, [css(".current"), "Make your own"])
  wait(1s)
  tap_at(tab, north, within: sketch)
  tap_slowly(tab, ["Done"])
  wait(100ms)
  expect title(tab) == "My courtyard Par 1"
}

const app_css: [u8] = embed "app.css"
const controls_css: [u8] = embed "views/controls.css"
const designer_css: [u8] = embed "views/designer.css"
const scores_css: [u8] = embed "views/scores.css"

test "the style sheets agree on which windows are compact" {
  query = "\n@media (max-width: 700px), (max-height: 640px), (orientation: portrait) \{\n"
  expect each(app_css, controls_css, designer_css, scores_css).contains(query)
}

// Sizes on both sides of each that a style sheet names, and others at random.
fn windows() -> List<(Int, Int)> {
  var sizes = List<(Int, Int)>(), dice = random.new(1)
  for width in [320, 412, 600, 601, 700, 701, 1280] {
    for height in [220, 256, 320, 460, 461, 640, 641] { sizes.push((width, height)) }
  }

  for _ in 0..40 { sizes.push((320 + dice.below(500), 220 + dice.below(500))) }

  sizes
}

// These are all within the window's width, and none is over another.
fn expect_in_reach(tab: BrowserTab, parts: Str, width: Int) {
  boxes = tab.bounding_boxes(css(parts))
  for at, box in boxes {
    expect 0.0 <= box.x and box.x + box.width <= F64(width) + 0.5
    expect not boxes[..at].any(other => other.overlaps(box))
  }
}

test "in any window, the board has room, and a finger can scroll past it to every button" {
  set_time_limit(120s)
  tab = if each(true, false) { open_phone() } else { open_tab("/") }
  for (width, height) in windows() {
    tab.resize(width, height)
    expect_room_for(tab, "#board")
    expect_in_reach(tab, "#board, .remark, :is(header, .controls) button", width)

    // A finger on the board moves the tile, so it can only scroll beside, above or below that.
    box = tab.bounding_box(board())
    expect box.x >= 32.0 or F64(height) - box.height >= 64.0
  }
}

test "in any window, each dialog fits from side to side, and the designer's board has room" {
  set_time_limit(120s)
  buttons = each<List<Text>>(
    ["How to play"],
    [css(".current")],
    [css(".current"), "Remove Two Wells"],
    [css(".current"), "Edit Two Wells"],
  )
  tab = opened(two_wells)
  for button in buttons { tab.click(button) }

  dialog = if buttons.has("Remove Two Wells") { "dialog.confirm" } else { "dialog" }
  wait(1s)
  for (width, height) in windows() {
    tab.resize(width, height)
    expect not tab.overflows_horizontally(css(dialog))
    expect_in_reach(tab, "{dialog} :is(button, select, input, .verdict, #sketch)", width)
    if buttons.has("Edit Two Wells") { expect_room_for(tab, "#sketch") }
  }
}
