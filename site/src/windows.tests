// The page can be played in any window of at least 320 by 220.
import test_tabs { BrowserTab, css, open_tab, wait }
import ./reading { board, inside, open_phone, remark, title, touch }
import ./rules/game { first_choice, second_choice }
import ./views/designer { north, tap_at }

with test_tabs

fn expect_room_for(tab: BrowserTab, picture: Str) {
  box = tab.bounding_box(css(picture))
  expect min(box.width, box.height) >= 220.0 and not tab.overflows_horizontally(css("html"))
}

// Each of these may come where the last one was, so a quicker tap would be half of a double one.
fn tap_slowly(tab: BrowserTab, targets: [Str]) {
  for target in targets {
    wait(1s)
    tab.tap(target)
  }
}

test "neither board is a thumbnail in a small, wide window" {
  set_time_limit(120s)
  (width, height, has_fingers) =
    each((412, 380, true), (360, 340, true), (568, 320, true), (455, 220, false), (320, 256, false))
  tab = if has_fingers { open_phone() } else { open_tab("/") }
  tab.resize(width, height)
  expect_room_for(tab, "#board")
  tab.click(css(".current"))
  wait(1s)
  tab.click("Make your own")
  expect_room_for(tab, "#sketch")
}

test "in half of a phone's screen, a finger wins Garden Gate and makes a courtyard" {
  set_time_limit(120s)
  tab = open_phone()
  tab.resize(412, 380)
  for (shape, tile) in [("Kite", first_choice), ("Dart", second_choice)] {
    tab.tap(shape)
    for _ in 0..2 {
      touch(tab, inside(tile))
      tab.finger_up()
    }

    wait(3s)
  }

  expect remark(tab)[0] == "Every fountain is flowing"
  tap_slowly(tab, [css(".current"), "Make your own"])
  wait(1s)
  tap_at(tab, north)
  tap_slowly(tab, ["Done"])
  wait(100ms)
  expect title(tab) == "My courtyard Par 1"
}
