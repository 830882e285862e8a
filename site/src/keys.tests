import test_tabs { BrowserTab, css, open_tab, wait }
import ./rules/atlas
import ./rules/game { first_choice, second_choice }
import ./rules/session { Session }
import ./rules/tile { Shape }
import ./testing/input { board, inside, point_to, tab_to }
import ./testing/reading { remark, scores, tiles_drawn, tiles_foreseen }
import ./testing/stored { resume }
import ./views/drawing

with test_tabs

test "a courtyard can be won with the keyboard alone" {
  tab = open_tab("/")
  for key in ["h", "enter", "ctrl+z", "ctrl+shift+z", "h", "enter"] {
    tab.press(key)
    wait(3s)
  }

  expect scores(tab) == ["2 of 4", "2 of 2", "104"]
}

test "the arrows move the tile, and Enter lays it whichever button was last used" {
  tab = open_tab("/")
  tab.click("Dart")

  // The kite starts at 216°, against the right half of the sun's top kite.
  (key, ending) = each(("right", "(288)"), ("left", "(144)"), ("up", "(144)"), ("down", "(216)"))
  for pressed in ["k", key, "enter", "enter"] { tab.press(pressed) }
  wait(3s)
  expect (tab.attribute(css(".tile:nth-child(6)"), "transform") else "").ends_with(ending)
  expect scores(tab)[0] == "3 of 4"
}

test "keys do nothing behind the help" {
  tab = open_tab("/")
  tab.click("How to play")
  expect tab.is_visible("Hold a dart")
  tab.press("d")
  tab.press("escape")
  expect tab.attribute("Kite", "aria-pressed") == "true" and tiles_drawn(tab) == 5
}

test "a key asks why a tile was laid, as pointing at it does" {
  tab = resume("gate", [first_choice])
  tab.press("w")
  expect remark(tab) == ["This kite was your choice 1", "It forced 21 tiles."]
  tab.press("w")
  expect remark(tab)[0].starts_with("Choice 1 forced this") and tab.count(css(".rival")) == 1
}

// What one mark on the board is after each of these presses.
fn outlines_after(tab: BrowserTab, key: Str, presses: Int, mark: Str) -> Set<Text> {
  var found = Set<Text>()
  for _ in 0..presses {
    tab.press(key)
    expect tab.count(css(mark)) == 1
    found.add(tab.attribute(css(mark), "d") else panic("a path has an outline"))
  }

  found
}

test "the keys reach all that a pointer can: each laid tile, and each place for a new one" {
  set_time_limit(120s)
  courtyard = atlas.garden_gate
  choices = courtyard.route[..each(0, 1, 2)]
  game = Session(courtyard, choices).game
  tab = resume(courtyard.id, choices)

  laid = Set.of(game.paving.tiles.map(tile => drawing.outlines([tile])))
  expect outlines_after(tab, each("w", "shift+w"), laid.size, ".inspected") == laid

  for (key, shape) in [("k", Shape.kite), ("d", Shape.dart)] {
    previews = game.paving.places(shape).filter_map(tile => game.after(tile))
    rushes = previews.map(next => drawing.outlines(next.paving.tiles[laid.size..]))
    tab.press(key)
    expect outlines_after(tab, "down", rushes.size, ".foreseen") == Set.of(rushes)
  }
}

test "without a touch screen, no size of window hides a button" {
  tab = open_tab("/")
  buttons = tab.count(css("button"))
  for width in [320, 700, 701, 1920] {
    for height in [320, 640, 1100] {
      tab.resize(width, height)
      expect tab.bounding_boxes(css("button")).size == buttons
    }
  }
}

test "Enter lays the kite that a new page holds out, and then has nothing to lay" {
  tab = open_tab("/")
  expect remark(tab)[0] == "This kite forces 21 tiles"
  for _ in 0..2 {
    tab.press("enter")
    wait(3s)
    expect scores(tab) == ["3 of 4", "1 of 2", "27"]
  }
}

test "Enter opens the help and chooses a courtyard without laying a tile" {
  tab = open_tab("/")
  tab_to(tab, "How to play")
  tab.press("enter")
  expect tab.is_visible("Hold a dart") and tiles_drawn(tab) == 5

  tab.press("escape")
  for target in [css(".current"), css(".plan", showing: "Star Court")] {
    tab_to(tab, target)
    tab.press("enter")
  }

  wait(3s)
  expect tab.texts(css(".current")) == ["Star Court Par 3"]
  expect scores(tab) == ["4 of 4", "0 of 4", "5"]
}

// Ways to come to a preview with no shortcut. Each leaves the focus somewhere other than a button.
type Arrival = reload | pointing | click_on_text | focus_on_board | button_disabled | button_removed

fn arrive(way: Arrival) -> BrowserTab {
  tab = resume("gate", [first_choice, second_choice][..if way == :button_removed { 2 } else { 1 }])
  match way {
    :reload => {}
    :pointing => point_to(tab, inside(second_choice))
    :click_on_text => {
      tab.click("Dart")
      tab.click(css("h1"))
    }
    :focus_on_board => tab.focus(board())
    :button_disabled => {
      tab.click("Undo")
      point_to(tab, inside(first_choice))
    }
    :button_removed => tab.click("Next courtyard")
  }

  tab
}

test "however a preview came to be showing, Enter lays just that, for one choice" {
  tab = arrive(Arrival.all[each(0..Arrival.all.size)])
  (laid, foreseen, made) = (tiles_drawn(tab), tiles_foreseen(tab), tab.count(css(".choice")))
  expect foreseen > 0
  tab.press("enter")
  wait(3s)
  expect tiles_drawn(tab) == laid + foreseen and tab.count(css(".choice")) == made + 1
}

test "on any button, Enter does just what a click does, though a tile is held out" {
  set_time_limit(120s)
  (clicked, entered) = (open_tab("/", browser: "mouse"), open_tab("/", browser: "keyboard"))
  buttons: List<Text> = [
    css(".current"), "Turn the sound off", "How to play", "Zoom in", "Zoom out", "Kite", "Dart",
    "Turn left", "Turn right", "Hint", "Lay it", "Undo", "Redo", "Start over",
  ]
  for button in buttons {
    for tab in [clicked, entered] {
      tab.set_reduced_motion(true)
      tab.press("escape")
      tab.press("k")
    }

    expect entered.is_enabled("Lay it")
    clicked.click(button)
    entered.press_in(button, "enter")
    expect entered.screen() == clicked.screen()
  }
}

test "an Enter that's held down on Next courtyard lays nothing there" {
  tab = resume("gate", [first_choice, second_choice])
  tab.focus("Next courtyard")
  tab.key_down("enter")
  tab.key_repeat("enter")
  tab.key_up("enter")
  expect scores(tab) == ["4 of 4", "0 of 4", "5"]
}

test "Enter lays nothing behind a dialog, even when no button there has the focus" {
  tab = open_tab("/")
  tab.click(each("How to play", css(".current")))
  tab.click(css("dialog h2"))
  tab.press("enter")
  expect tab.is_visible(css("dialog")) and tab.count(css(".choice")) == 0
}
