// Tabs that share a save, and take turns with it. None loses what another has made.
import random
import test_tabs { BrowserTab, css, open_tab, wait }
import ../rules/atlas
import ../rules/game { first_choice }
import ../testing/reading { result_of, results, scores, tiles_drawn, title }
import ../testing/steps {
  ask_for_hint, follow, follow_hints, gate_link, go_to, opened, remove, two_wells, well,
}
import ../testing/stored { resume, save_unheard, saved, saved_game }

with test_tabs

test "a move in a tab that was left open doesn't erase what was played in another" {
  set_time_limit(120s)
  idle = resume("star", atlas.star_court.route[..1])
  busy = open_tab("/")
  for _ in 0..2 {
    busy.click("Hint")
    busy.click("Lay it")
    wait(3s)
  }

  idle.click("Undo")
  busy.reload()
  expect tiles_drawn(busy) == 55
  busy.click("Redo")
  wait(3s)
  expect tiles_drawn(busy) == 250
}

test "nor does one in a tab that was asleep, which catches up instead" {
  route = atlas.star_court.route
  tab = resume("star", route[..1])
  tab.store(:local, "progress", saved_game("star", route), is_heard: false)
  tab.click(each("Undo", "Start over", "Lay it"))
  wait(3s)
  expect tiles_drawn(tab) == 250
  tab.reload()
  expect tiles_drawn(tab) == 250
}

test "play in one courtyard leaves a tab that's in another as it was" {
  first = open_tab("/")
  first.click("Dart")
  second = open_tab("/")
  go_to(second, "Star Court")
  second.click("Lay it")
  first.click("Lay it")
  expect courtyard_in(first) == "Garden Gate" and tiles_drawn(first) == 6
}

test "a tab that slept through play in another courtyard keeps its move, and that play too" {
  tab = open_tab("/")
  tab.store(:local, "progress", saved_game("star", atlas.star_court.route), is_heard: false)
  tab.click("Lay it")
  wait(3s)
  expect tiles_drawn(tab) == 27
  go_to(tab, "Star Court")
  expect tiles_drawn(tab) == 250
}

test "a second tab doesn't erase a star that the first has earned" {
  first = resume("gate", [first_choice])
  second = open_tab("/")
  first.click("Hint")
  first.click("Lay it")
  second.click("Undo")
  expect result_of(second, "Garden Gate") == "Par 2, won in 2 ★"
}

test "two tabs that open one link at the same time add it once, under the first name" {
  tabs = [open_tab(two_wells), open_tab("{two_wells}%20Again")]
  wait(100ms)
  for tab in tabs {
    expect title(tab) == "Two Wells Par 2" and results(tab).size == 10
  }
}

test "a link's tab stays on its courtyard through a reload, and a new tab opens the latest" {
  first = opened(two_wells)
  second = opened(well)
  expect title(open_tab("/")) == "Well Par 1"
  go_to(second, "Star Court")
  expect title(open_tab("/")) == "Star Court Par 3"
  for tab in [first, second] { tab.reload() }
  expect [title(first), title(second)] == ["Two Wells Par 2", "Star Court Par 3"]
}

test "removing a courtyard sends each tab that shows it to Garden Gate, and leaves nothing of it" {
  set_time_limit(120s)
  first = opened(two_wells)
  follow_hints(first, 2)
  second = open_tab("/")
  remove(first, "Two Wells", answer: "Cancel")
  expect title(second) == "Two Wells Par 2" and results(first)[9] == "Par 2, won in 2 ★"

  remove(first, "Two Wells")
  for tab in [first, second] {
    expect title(tab) == "Garden Gate Par 2" and tiles_drawn(tab) == 5 and results(tab).size == 9
    tab.reload()
    wait(100ms)
    expect title(tab) == "Garden Gate Par 2" and results(tab).size == 9
  }

  expect not saved(first).any((_, text) => text.contains("mine/") or text.contains("Two Wells"))
  follow(second, two_wells)
  expect title(second) == "Two Wells Par 2" and tiles_drawn(second) == 5
  expect results(second)[9] == "Par 2" and second.is_disabled("Redo")
}

test "once the last that was opened is removed, a new tab opens on Garden Gate too" {
  tab = open_tab("/")
  go_to(tab, "Star Court")
  follow_hints(tab, 1)
  follow(tab, well)
  remove(tab, "Well")
  expect title(tab) == "Garden Gate Par 2"

  fresh = open_tab("/")
  expect title(fresh) == "Garden Gate Par 2"
  go_to(fresh, "Star Court")
  expect scores(fresh) == ["3 of 4", "1 of 4", "27"]
}

test "a tab that slept through a removal brings nothing back, and lays nothing in Garden Gate" {
  tab = opened(two_wells)
  follow_hints(tab, 1)
  ask_for_hint(tab)
  save_unheard(tab, Map())
  tab.click(each("Lay it", "Undo"))
  wait(3s)
  expect title(tab) == "Garden Gate Par 2" and tiles_drawn(tab) == 5
  expect not saved(tab).any((_, text) => text.contains("mine/"))
}

test "courtyards come and go in one tab, and no other game or result changes in any" {
  set_time_limit(120s)
  links = ["3", "5"].map(it => gate_link("At{it}", "{it}.0.0.0"))
  in_mine = opened(two_wells)
  follow_hints(in_mine, 2)
  in_mine.click("Undo")
  in_star = open_tab("/")
  go_to(in_star, "Star Court")
  follow_hints(in_star, 1)
  before = [in_mine.screen(), in_star.screen()]

  busy = open_tab("/")
  for link in links {
    follow(busy, link)
    follow_hints(busy, 1)
  }

  for name in ["At3", "At5"] { remove(busy, name) }
  expect [in_mine.screen(), in_star.screen()] == before
  expect results(busy)[..2] == ["Par 2", "Par 3"] and results(busy)[9..] == ["Par 2, won in 2 ★"]
  for name in ["Two Wells", "Star Court"] {
    go_to(busy, name)
    expect tiles_drawn(busy) == 27 and busy.is_enabled("Redo") == (name == "Two Wells")
  }
}

type Step = lay_kite | lay_dart | undo | redo | start_over | reload | change_courtyard | change_tab

// What a courtyard showed at its start and after each choice, and how many choices now stand.
data History { pictures: List<List<Text>>, made: Int = 0 }

fn picture(tab: BrowserTab) -> List<Text> {
  scores(tab) + [tab.attribute(css(".tile:last-child"), "transform") else ""]
}

fn take_step(tab: BrowserTab, step: Step, edit history: History) {
  match step {
    :lay_kite | :lay_dart => {
      tab.press(if step == :lay_kite { "k" } else { "d" })
      if not tab.is_visible(css(".hand .primary:enabled")) { return }
      tab.press("enter")
      wait(3s)
      history.made += 1
      history.pictures = history.pictures[..history.made] + [picture(tab)]
    }
    :undo => {
      tab.press("ctrl+z")
      history.made = max(history.made - 1, 0)
    }
    :redo => {
      tab.press("ctrl+shift+z")
      wait(3s)
      history.made = min(history.made + 1, history.pictures.size - 1)
    }
    :start_over => {
      if history.made > 0 { tab.click("Start over") }
      history.made = 0
    }
    :reload => tab.reload()
    :change_courtyard | :change_tab => {}
  }
}

fn expect_to_show(tab: BrowserTab, history: History) {
  expect picture(tab) == history.pictures[history.made]
  expect tab.is_enabled("Undo") == (history.made > 0)
  expect tab.is_enabled("Redo") == (history.made + 1 < history.pictures.size)
}

fn courtyard_in(tab: BrowserTab) -> Text { title(tab).cut_text(" Par").0 }

test "whatever two tabs do, each courtyard keeps its choices, both made and undone" {
  set_time_limit(120s)
  var dice = random.new(each(1, 2, 3, 4))
  var tab = open_tab("/")
  tab.click("Turn the sound off")
  var histories = Map<Text, History>()
  names: List<Text> = ["Star Court", "Garden Gate"]
  for name in names {
    go_to(tab, name)
    histories[name] = History { pictures: [picture(tab)] }
  }

  var other = open_tab("/")
  for _ in 0..60 {
    step = Step.all[dice.below(Step.all.size)]
    if step == :change_tab { tab = replace(edit other, tab) }
    if step == :change_courtyard { go_to(tab, names.filter(it => it != courtyard_in(tab))[0]) }
    take_step(tab, step, edit histories[courtyard_in(tab)])
    expect_to_show(tab, histories[courtyard_in(tab)])
  }
}
