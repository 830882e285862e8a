// Tabs that save at the same time. Each is a browser of its own here, and hears of the others'
// writes late, as a real tab does.
import random
import test_tabs { BrowserTab, open_blank_tab, wait }
import ../testing/reading { listed, tiles_drawn, title }
import ../testing/steps { follow, gate_link, go_to, press_edit, remove, two_wells }
import ../testing/stored { old_save, saved }

with test_tabs

data Write { writer: BrowserTab, key: Text, text: Text? }

// Every write, in the order that it reached the disk, and how many of them each tab has heard.
data Disk { writes: List<Write> = [], heard: Map<Int, Int> = Map() }

fn Disk.record(edit self, tab: BrowserTab, act: fn()) {
  before = saved(tab)
  act()
  for key in Set.of(tab.stored_keys(:local) + before.keys()) {
    text = tab.stored(:local, key)
    if text != before.get(key) { @writes.push(Write { writer: tab, key, text }) }
  }
}

// Tells the tab of all but the last few writes, and of none that it has since written over.
fn Disk.tell(edit self, tab: BrowserTab, all_but: Size = 0) {
  while (@heard.get(tab.number) else 0) < @writes.size - all_but {
    at = @heard.get(tab.number) else 0
    write = @writes[at]
    if not @writes[at..].any(it => it.writer == tab and it.key == write.key) {
      tab.store(:local, write.key, write.text)
    }

    @heard[tab.number] = at + 1
  }
}

fn Disk.new_tab(edit self) -> BrowserTab {
  tab = open_blank_tab(browser: "tab {@heard.size}")
  tab.store(:local, "progress", old_save)
  tab.store(:local, "sound", "false")
  @heard[tab.number] = 0
  @tell(tab)
  tab.visit("/")
  tab
}

type Change = move | two_moves | removal | new_name

fn make(change: Change, tab: BrowserTab) {
  match change {
    :move => tab.click("Lay it")
    :two_moves => if tiles_drawn(tab) == 5 { tab.click("Lay it") }
    :removal => remove(tab, "Old")
    :new_name => {
      press_edit(tab, "Old")
      tab.type("Name", "New")
      tab.click("Done")
    }
  }
}

const links: List<(Text, Text)> = [
  (gate_link("L0", "5.0.0.0"), "L0 Par 1"),
  (gate_link("L0", "5.0.0.0"), "L0 Par 1"),
  (gate_link("L1", "-5.0.0.0"), "L1 Par 1"),
  (two_wells, "Two Wells Par 2"),
]

test "however late tabs hear one another, each link shows its courtyard, and loses nothing" {
  set_time_limit(120s)
  (change, seed) = (Change.all[each(0..4)], each(0..4))
  var dice = random.new(4 * seed + Int(change)), disk = Disk {}
  player = disk.new_tab()
  disk.record(player, () => follow(player, gate_link("Old", "0.5.0.0")))
  disk.record(player, () => go_to(player, "Garden Gate"))

  // The tabs that open the links come first, and then those that make the change.
  var tabs = List<BrowserTab>()
  for _ in 0..links.size + if change == :two_moves { 2 } else { 1 } { tabs.push(disk.new_tab()) }

  var turns = List.filled_by(tabs.size, at => at)
  dice.shuffle(edit turns)
  for at in turns {
    tab = tabs[at]
    disk.tell(tab, all_but: dice.below(disk.writes.size + 1))
    disk.record(tab, () => if at < links.size {
      follow(tab, links[at].0)
    } else {
      make(change, tab)
    })
  }

  wait(3s)
  tabs.push(disk.new_tab())
  for at, tab in tabs {
    disk.tell(tab)
    if at < links.size { expect title(tab) == links[at].1 }
    earlier: List<Text> = match change {
      :removal => []
      :new_name => ["New Par 1"]
      else => ["Old Par 1"]
    }

    mine = listed(tab)
    expect mine[..earlier.size + 1] == ["Two Wells Par 2, won in 2 ★"] + earlier
    expect mine[earlier.size + 1..].sorted() == ["L0 Par 1", "L1 Par 1"]
  }

  last = tabs[tabs.size - 1]
  go_to(last, "Garden Gate")
  expect tiles_drawn(last) == if change is :move | :two_moves { 27 } else { 5 }

  // A courtyard that two tabs added is gone after one removal.
  disk.record(last, () => remove(last, "L0"))
  for at, tab in tabs[..2] {
    disk.tell(tab)
    expect title(tab) == "Garden Gate Par 2" and not listed(tab).has("L0 Par 1")
  }
}
