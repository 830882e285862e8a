// Nothing that a player has made is lost.
import random
import test_tabs { BrowserTab, css, open_tab, wait }
import ./testing/reading { scores, tiles_drawn, title }
import ./testing/steps { go_to }
import ./testing/stored { resume, saved_game }

with test_tabs

test "after Start over, Redo outlasts a reload and a look at another courtyard" {
  tab = resume("gate", atlas.garden_gate.route)
  tab.click("Start over")
  if each(true, false) {
    tab.reload()
  } else {
    go_to(tab, "Star Court")
    go_to(tab, "Garden Gate")
  }

  expect tiles_drawn(tab) == 5 and tab.is_enabled("Redo")
  tab.click("Redo")
  tab.click("Redo")
  wait(3s)
  expect tiles_drawn(tab) == 104
}

test "a move in a tab that was left open doesn't erase what was played in another" {
  set_time_limit(120s)
  idle = resume("star", atlas.star_court.route[..1])
  busy = open_tab("/")
  for _ in 0..2 {
    busy.click("Hint")
    busy.click("Lay it")
    wait(3s)
  }

  idle.click("Undo")
  busy.reload()
  expect tiles_drawn(busy) == 55
  busy.click("Redo")
  wait(3s)
  expect tiles_drawn(busy) == 250
}

test "nor does one in a tab that was asleep, which catches up instead" {
  route = atlas.star_court.route
  tab = resume("star", route[..1])
  tab.store(:local, "progress", saved_game("star", route), is_heard: false)
  tab.click(each("Undo", "Start over", "Lay it"))
  wait(3s)
  expect tiles_drawn(tab) == 250
  tab.reload()
  expect tiles_drawn(tab) == 250
}

test "play in one courtyard leaves a tab that's in another as it was" {
  first = open_tab("/")
  first.click("Dart")
  second = open_tab("/")
  go_to(second, "Star Court")
  second.click("Lay it")
  first.click("Lay it")
  expect courtyard_in(first) == "Garden Gate" and tiles_drawn(first) == 6
}

test "a tab that slept through play in another courtyard keeps its move, and that play too" {
  tab = open_tab("/")
  tab.store(:local, "progress", saved_game("star", atlas.star_court.route), is_heard: false)
  tab.click("Lay it")
  wait(3s)
  expect tiles_drawn(tab) == 27
  go_to(tab, "Star Court")
  expect tiles_drawn(tab) == 250
}

test "play goes on when nothing can be saved, and the page says so" {
  tab = open_tab("/")
  tab.set_storage_full(true)
  for _ in 0..2 {
    tab.click("Hint")
    tab.click("Lay it")
    wait(3s)
  }

  go_to(tab, "Star Court")
  go_to(tab, "Garden Gate")
  expect tiles_drawn(tab) == 104
    and tab.is_visible("Your changes couldn't be saved on this device.")
}

type Step = lay_kite | lay_dart | undo | redo | start_over | reload | change_courtyard | change_tab

// What a courtyard showed at its start and after each choice, and how many choices now stand.
data History { pictures: List<List<Text>>, made: Int = 0 }

fn picture(tab: BrowserTab) -> List<Text> {
  scores(tab) + [tab.attribute(css(".tile:last-child"), "transform") else ""]
}

fn take_step(tab: BrowserTab, step: Step, edit history: History) {
  match step {
    :lay_kite | :lay_dart => {
      tab.press(if step == :lay_kite { "k" } else { "d" })
      if not tab.is_visible(css(".hand .primary:enabled")) { return }
      tab.press("enter")
      wait(3s)
      history.made += 1
      history.pictures = history.pictures[..history.made] + [picture(tab)]
    }
    :undo => {
      tab.press("ctrl+z")
      history.made = max(history.made - 1, 0)
    }
    :redo => {
      tab.press("ctrl+shift+z")
      wait(3s)
      history.made = min(history.made + 1, history.pictures.size - 1)
    }
    :start_over => {
      if history.made > 0 { tab.click("Start over") }
      history.made = 0
    }
    :reload => tab.reload()
    :change_courtyard | :change_tab => {}
  }
}

fn expect_to_show(tab: BrowserTab, history: History) {
  expect picture(tab) == history.pictures[history.made]
  expect tab.is_enabled("Undo") == (history.made > 0)
  expect tab.is_enabled("Redo") == (history.made + 1 < history.pictures.size)
}

fn courtyard_in(tab: BrowserTab) -> Text { title(tab).cut_text(" Par").0 }

test "whatever two tabs do, each courtyard keeps its choices, both made and undone" {
  set_time_limit(120s)
  var dice = random.new(each(1, 2, 3, 4))
  var tab = open_tab("/")
  tab.click("Turn the sound off")
  var histories = Map<Text, History>()
  names: List<Text> = ["Star Court", "Garden Gate"]
  for name in names {
    go_to(tab, name)
    histories[name] = History { pictures: [picture(tab)] }
  }

  var other = open_tab("/")
  for _ in 0..60 {
    step = Step.all[dice.below(Step.all.size)]
    if step == :change_tab { tab = replace(edit other, tab) }
    if step == :change_courtyard { go_to(tab, names.filter(it => it != courtyard_in(tab))[0]) }
    take_step(tab, step, edit histories[courtyard_in(tab)])
    expect_to_show(tab, histories[courtyard_in(tab)])
  }
}
