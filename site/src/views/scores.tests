// A lost game says why its tiles were laid, and still says that it's lost.
import random
import test_tabs { BoundingBox, BrowserTab, css, open_tab }
import ../geometry/point { Spot }
import ../rules/atlas
import ../rules/game { way_to_a_dead_end, way_to_run_out }
import ../rules/session { Session }
import ../rules/tile { Tile }
import ../testing/input { board, click_at, inside, open_phone, point_to, tap_at }
import ../testing/reading {
  invitation, is_on_the_board, no_invitation, remark, scores, tiles_drawn,
}
import ../testing/steps { ask_for_hint }
import ../testing/stored { resume, saved_game }
import ./drawing

with test_tabs

const still_dry = "1 fountain is still dry. Undo gives a choice back."

test "at a dead end, W says which choice forced a tile" {
  tab = resume("twins", way_to_a_dead_end)
  expect remark(tab)[0] == "A dead end" and tiles_drawn(tab) == 169

  tab.press("w")
  expect remark(tab) == ["A dead end", "This kite was your choice 3", "It forced 55 tiles."]
  expect tab.attribute(css(".inspected"), "d") == drawing.outlines([way_to_a_dead_end[2]])
  expect is_on_the_board(tab, ".dead-end")

  tab.press("w")
  tab.press("enter")
  expect remark(tab)[0] == "A dead end" and remark(tab)[1].starts_with("Choice 3 forced this")
  for mark in [".rival", ".blocker", ".dead-end"] { expect is_on_the_board(tab, mark) }
  expect tiles_drawn(tab) == 169

  tab.click("Undo")
  expect tiles_drawn(tab) == 113 and tab.count(css(".inspected")) == 0
  expect remark(tab)
    == ["Your kite forced 85 tiles", "Get the paving ready before you send it through the gap."]
}

test "out of choices, a note takes the place of the second line until the mouse leaves" {
  tab = resume("gate", way_to_run_out)
  point_to(tab, inside(way_to_run_out[1]))
  expect remark(tab) == ["Out of choices", "This dart was your choice 2", "It forced 26 tiles."]
  tab.hover(css("h1"))
  expect remark(tab) == ["Out of choices", still_dry] and scores(tab) == ["0 of 4", "1 of 2", "84"]
}

fn has_every_button_in_view(tab: BrowserTab, width: Int, height: Int) -> Bool {
  tab.bounding_boxes(css("button")).all(box => {
    0.0 <= box.x <= F64(width) - box.width and 0.0 <= box.y <= F64(height) - box.height
  })
}

test "on a phone, a tap gives the same note, and leaves every button on the screen" {
  tab = open_phone()
  tab.resize(360, 700)
  tab.store(:local, "progress", saved_game("gate", way_to_run_out))
  tap_at(tab, inside(way_to_run_out[1]))
  expect remark(tab) == ["Out of choices", "This dart was your choice 2", "It forced 26 tiles."]
  expect has_every_button_in_view(tab, 360, 700)
}

test "a hint doesn't hide the news that the game is lost" {
  tab = resume("gate", way_to_run_out)
  ask_for_hint(tab)
  expect remark(tab) == [
    "Out of choices",
    "Par can't be made from here",
    "To make it, undo 3 choices and ask again.",
  ]
}

data Loss { id: Text, choices: List<Tile>, headline: Text, red_marks: Int }

const losses: List<Loss> = [
  Loss { id: "twins", choices: way_to_a_dead_end, headline: "A dead end", red_marks: 1 },
  Loss { id: "gate", choices: way_to_run_out, headline: "Out of choices", red_marks: 0 },
]

fn expect_news_of(loss: Loss, tab: BrowserTab) {
  expect remark(tab)[0] == loss.headline and tab.count(css(".dead-end")) == loss.red_marks
}

// The outline of the tile that's asked about, then its other marks, and its two lines of words.
fn answer(tab: BrowserTab) -> List<Text> {
  marks = [".inspected", ".rival", ".blocker"].filter(mark => tab.count(css(mark)) > 0)
  lines = remark(tab)
  marks.filter_map(mark => tab.attribute(css(mark), "d")) + lines[lines.size - 2..]
}

fn answers_by_key(tab: BrowserTab, key: Str) -> Set<List<Text>> {
  var answers = Set<List<Text>>()
  for _ in 0..tiles_drawn(tab) {
    tab.press(key)
    answers.add(answer(tab))
  }

  answers
}

test "after a loss, the keys reach every tile, and get the answers that they did before it" {
  set_time_limit(120s)
  (loss, key) = each((losses[0], "w"), (losses[1], "shift+w"))
  tab = resume(loss.id, loss.choices)
  after = answers_by_key(tab, key)
  expect after.size == tiles_drawn(tab)

  tab.click("Undo")
  for before in answers_by_key(tab, key) {
    expect after.has(before.map(line => if line == invitation { no_invitation } else { line }))
  }
}

test "after a loss, a mouse and a finger get the answers that the keys do" {
  set_time_limit(120s)
  (loss, is_finger) = (losses[each(0, 1)], each(false, true))
  tab = if is_finger { open_phone() } else { open_tab("/") }
  tab.store(:local, "progress", saved_game(loss.id, loss.choices))
  tab.reload()
  tiles = Session(atlas.find(loss.id) else panic("it's there"), loss.choices).game.paving.tiles
  for at in 0..tiles.size by 11 {
    if is_finger { tap_at(tab, inside(tiles[at])) } else { point_to(tab, inside(tiles[at])) }

    pointed_out = answer(tab)
    expect pointed_out[0] == drawing.outlines([tiles[at]])
    expect_news_of(loss, tab)
    tab.press("w")
    tab.press("shift+w")
    expect answer(tab) == pointed_out
  }
}

test "whatever is pointed at or asked, a lost game says so, and stays as it is" {
  set_time_limit(120s)
  loss = losses[each(0, 1)]
  tab = resume(loss.id, loss.choices)
  before = (scores(tab), tab.stored(:local, "progress"))
  keys = ["w", "shift+w", "h", "enter", "k", "d", "left", "down"]
  var dice = random.new(1)
  for _ in 0..80 {
    spot = Spot { x: dice.float() * 14.0 - 7.0, y: dice.float() * 14.0 - 7.0 }
    match dice.below(8) {
      0 => point_to(tab, spot)
      1 => click_at(tab, spot)
      2 => tab.right_click(board())
      3 => tab.hover(css("h1"))
      else => tab.press(keys[dice.below(keys.size)])
    }

    expect_news_of(loss, tab)
    expect (scores(tab), tab.stored(:local, "progress")) == before
  }
}

fn layout(tab: BrowserTab) -> List<BoundingBox> {
  [board(), "Undo"].map(part => tab.bounding_box(part))
}

test "in a window of any shape, a loss and its notes can be read, and nothing moves for them" {
  set_time_limit(120s)
  loss = losses[each(0, 1)]
  tab = resume(loss.id, loss.choices)
  tab.set_reduced_motion(true)
  for (width, height) in [(320, 700), (360, 700), (844, 390), (768, 1024), (1366, 650)] {
    tab.resize(width, height)
    tab.click("Undo")
    before = layout(tab)

    // These give the loss's own words, a hint's, a choice's and a forced tile's.
    for key in ["ctrl+shift+z", "h", "w", "w"] {
      tab.press(key)
      expect_news_of(loss, tab)
      expect layout(tab) == before and has_every_button_in_view(tab, width, height)
      expect not tab.overflows_horizontally(css(".remark"))
      lines = tab.bounding_boxes(css(".remark p"))
      for at, line in lines {
        others = lines[..at] + tab.bounding_boxes(css("button, #board"))
        expect line.height > 16.0 and not others.any(other => other.overlaps(line))
      }
    }
  }
}
