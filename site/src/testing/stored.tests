// Helpers that read and write what the browser keeps.
import json
import test_tabs { BrowserTab, open_tab }
import ../rules/game { first_choice, second_choice }
import ../rules/tile { Tile }

// All that the browser keeps for the page, by key.
pub fn saved(tab: BrowserTab) -> Map<Text, Text> {
  Map.of(
    tab.stored_keys(:local),
    key => (copy key, tab.stored(:local, key) else panic("it's a key")),
  )
}

// Leaves just this in the tab's storage, as other tabs might while it's asleep.
pub fn save_unheard(tab: BrowserTab, texts: Map<Text, Text>) {
  for key in tab.stored_keys(:local) { tab.store(:local, key, none, is_heard: false) }
  for key, text in texts { tab.store(:local, key, text, is_heard: false) }
}

pub fn saved_game(id: Str, choices: [Tile]) -> Text {
  `{"current":"` + id + `","choices":{"` + id + `":` + json.encode(copy choices) + "}}"
}

// Opens the page as someone would who had made these choices on an earlier visit.
pub fn resume(id: Str, choices: [Tile]) -> BrowserTab {
  tab = open_tab("/")
  tab.store(:local, "progress", saved_game(id, choices))
  tab.reload()
  tab
}

// Two Wells, won, as it was saved when a courtyard's id spelled out its design.
pub const old_save = """
  \{"current":"ID","choices":\{"ID":ROUTE},"undone":\{"ID":[]},"fewest_to_win":\{"ID":2},
  "mine":\{"ID":\{"design":\{"walls":"gate","start":"kite","name":"Two Wells",
  "fountains":[\{"a":1,"b":0,"c":4,"d":1},\{"a":-1,"b":0,"c":-4,"d":-1}]},"route":ROUTE}}}
  """
  .replace("ID", "mine/gate/kite/-1.0.-4.-1_1.0.4.1")
  .replace("ROUTE", json.encode([first_choice, second_choice]))
