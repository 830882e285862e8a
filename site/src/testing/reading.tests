// Helpers that read the page back.
import test_tabs { BrowserTab, css }

// The second line of a first tile's note, while the game is still going and once it's over.
pub const invitation: Text = "Point at the edge of the paving to add to it."
pub const no_invitation: Text = "It cost no choice, and Undo leaves it there."

pub fn scores(tab: BrowserTab) -> List<Text> { tab.texts(css("main > dl dd")) }
pub fn remark(tab: BrowserTab) -> List<Text> { tab.texts(css(".remark p")) }
pub fn verdict(tab: BrowserTab) -> List<Text> { tab.texts(css(".verdict p")) }
pub fn tiles_drawn(tab: BrowserTab) -> Int { tab.count(css(".tile")) }

// This counts the outline under the held tile too.
pub fn tiles_foreseen(tab: BrowserTab) -> Int {
  path = tab.attribute(css(".foreseen"), "d") else panic("there's no forecast")
  path.bytes.count(letter => letter == 'M')
}

// Where the held tile is drawn, and how it's turned.
pub fn held_at(tab: BrowserTab) -> Text {
  tab.attribute(css(".held"), "style") else panic("a held tile has a place")
}

pub fn title(tab: BrowserTab) -> Text { tab.texts(css(".current")).join("") }

// What the list says under each courtyard's name.
pub fn results(tab: BrowserTab) -> List<Text> {
  tab.click(css(".current"))
  found = tab.texts(css(".plan small"))
  tab.click("Close")
  found
}

// What the list says under this courtyard's name.
pub fn result_of(tab: BrowserTab, name: Str) -> Text {
  tab.click(css(".current"))
  (names, found) = (tab.texts(css(".plan strong")), tab.texts(css(".plan small")))
  tab.click("Close")
  found[names.find(name) else panic("it isn't listed")]
}

// The name and result of each courtyard after the nine, as in "Well Par 1".
pub fn listed(tab: BrowserTab) -> List<Text> {
  tab.click(css(".current"))
  found = tab.texts(css(".mine .plan :is(strong, small)")).chunks(2).map(it => it.join(" "))
  tab.click("Close")
  found
}

pub fn is_on_the_board(tab: BrowserTab, mark: Str) -> Bool {
  (ground, box) = (tab.bounding_box(css("#board")), tab.bounding_box(css(mark)))
  ground.x <= box.x <= ground.x + ground.width - box.width
    and ground.y <= box.y <= ground.y + ground.height - box.height
}
