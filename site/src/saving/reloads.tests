// What one tab saves, and what it makes of a save when it opens.
import test_tabs { BrowserTab, css, open_blank_tab, open_tab, wait }
import ../rules/atlas
import ../rules/game { first_choice, second_choice }
import ../testing/reading { listed, results, scores, tiles_drawn, title }
import ../testing/steps { follow, gate_link, go_to, remove, two_wells }
import ../testing/stored { old_save, resume }

with test_tabs

test "each courtyard keeps its paving through a reload, and it can still be undone" {
  tab = open_tab("/")
  tab.click("Lay it")

  // This leaves while the rush is still being shown.
  go_to(tab, "Star Court")
  wait(4s)
  expect scores(tab) == ["4 of 4", "0 of 4", "5"]

  tab.reload()
  expect tab.texts(css(".current")) == ["Star Court Par 3"]
  go_to(tab, "Garden Gate")
  expect scores(tab) == ["3 of 4", "1 of 2", "27"]
  tab.click("Undo")
  expect tiles_drawn(tab) == 5
}

test "after Start over, Redo outlasts a reload and a look at another courtyard" {
  tab = resume("gate", atlas.garden_gate.route)
  tab.click("Start over")
  if each(true, false) {
    tab.reload()
  } else {
    go_to(tab, "Star Court")
    go_to(tab, "Garden Gate")
  }

  expect tiles_drawn(tab) == 5 and tab.is_enabled("Redo")
  tab.click("Redo")
  tab.click("Redo")
  wait(3s)
  expect tiles_drawn(tab) == 104
}

test "starting over keeps a best result" {
  tab = resume("gate", [first_choice, second_choice])
  expect tab.count(css(".held")) == 0
  tab.click("Undo")
  tab.click("Redo")
  tab.click("Start over")
  expect results(tab)[..2] == ["Par 2, won in 2 ★", "Par 3"]
}

test "courtyards are listed in the order that they came, with or without play in between" {
  set_time_limit(120s)
  tab = open_tab("/")
  names: List<Text> = [
    "5.0.0.0", "-5.0.0.0", "0.5.0.0", "0.-5.0.0", "0.0.5.0", "0.0.-5.0", "0.0.0.5",
  ]
  for at, name in names {
    follow(tab, gate_link(name, name))
    if at == 2 { remove(tab, names[0]) }
  }

  tab.click(css(".current"))
  expect tab.texts(css(".mine strong")) == names[1..]
}

test "a courtyard that an earlier build saved keeps its game and star, and its link finds it" {
  tab = open_tab("/")
  tab.store(:local, "progress", old_save)
  tab.visit(each("/", "{two_wells}%20Again"))
  expect title(tab) == "Two Wells Par 2" and tiles_drawn(tab) == 104
  expect results(tab)[9..] == ["Par 2, won in 2 ★"]
}

test "saved choices are only followed while they're legal" {
  expect tiles_drawn(resume("gate", [first_choice, first_choice, second_choice])) == 27
}

test "an unknown courtyard or a damaged save opens the first courtyard" {
  tab = resume("atlantis", [first_choice])
  expect scores(tab) == ["4 of 4", "0 of 2", "5"]
  tab.store(:local, "progress", "[1, 2")
  tab.reload()
  expect scores(tab) == ["4 of 4", "0 of 2", "5"]
}

test "play goes on when nothing can be saved, and the page says so" {
  tab = open_tab("/")
  tab.set_storage_full(true)
  for _ in 0..2 {
    tab.click("Hint")
    tab.click("Lay it")
    wait(3s)
  }

  go_to(tab, "Star Court")
  go_to(tab, "Garden Gate")
  expect tiles_drawn(tab) == 104
    and tab.is_visible("Your changes couldn't be saved on this device.")
}

test "when nothing can be saved, a link still opens, and its courtyard can be removed" {
  tab = open_tab("/")
  tab.set_storage_full(true)
  follow(tab, two_wells)
  expect title(tab) == "Two Wells Par 2"
  remove(tab, "Two Wells")
  expect title(tab) == "Garden Gate Par 2"
}

const two_wells_key = "arrival/000000-5044b5ab-db8b-4044-8bd3-59efba4d596f"
const well_key = "arrival/000001-96ff2649-2613-4015-8db4-10ae81406e8b"
const well_id = "mine/000001-96ff2649-2613-4015-8db4-10ae81406e8b"

// The page once stored exactly these, after Two Wells' link and then Well's.
const stored_two_wells = `{"unique":"000000-5044b5ab-db8b-4044-8bd3-59efba4d596f","puzzle":`
  + `{"design":{"walls":"gate","start":"kite","fountains":[{"a":1,"b":0,"c":4,"d":1},`
  + `{"a":-1,"b":0,"c":-4,"d":-1}],"name":"Two Wells"},"route":[{"shape":"kite","center":`
  + `{"a":1,"b":1,"c":0,"d":-1},"heading":4},{"shape":"kite","center":`
  + `{"a":-1,"b":2,"c":0,"d":1},"heading":8}]}}`

const stored_well = `{"unique":"000001-96ff2649-2613-4015-8db4-10ae81406e8b","puzzle":`
  + `{"design":{"walls":"gate","start":"kite","fountains":[{"a":5,"b":0,"c":0,"d":0}],`
  + `"name":"Well"},"route":[{"shape":"kite","center":{"a":1,"b":1,"c":0,"d":-1},"heading":4}]}}`

fn open_on_two_links(two_wells_text: Str, is_same_tab: Bool) -> BrowserTab {
  tab = open_blank_tab()
  tab.store(:local, two_wells_key, two_wells_text)
  tab.store(:local, well_key, stored_well)
  tab.store(:local, "opened", well_id)
  if is_same_tab { tab.store(:session, "opened", well_id) }
  tab.visit("/")
  tab
}

test "links that an earlier build stored are listed in order, and the page opens on the last" {
  tab = open_on_two_links(stored_two_wells, each(true, false))
  expect title(tab) == "Well Par 1" and scores(tab) == ["2 of 2", "0 of 1", "5"]
  expect listed(tab) == ["Two Wells Par 2", "Well Par 1"]
}

test "a stored courtyard that was cut short is left out, and its link adds it again" {
  tab = open_on_two_links(stored_two_wells[..40], each(true, false))
  expect title(tab) == "Well Par 1" and listed(tab) == ["Well Par 1"]
  follow(tab, two_wells)
  expect title(tab) == "Two Wells Par 2" and listed(tab) == ["Well Par 1", "Two Wells Par 2"]
}
