// Helpers that read the page back.
import test_tabs { BrowserTab, css }

pub fn scores(tab: BrowserTab) -> List<Text> { tab.texts(css("main > dl dd")) }
pub fn remark(tab: BrowserTab) -> List<Text> { tab.texts(css(".remark p")) }
pub fn tiles_drawn(tab: BrowserTab) -> Int { tab.count(css(".tile")) }

// This counts the outline under the held tile too.
pub fn tiles_foreseen(tab: BrowserTab) -> Int {
  path = tab.attribute(css(".foreseen"), "d") else panic("there's no forecast")
  path.bytes.count(letter => letter == 'M')
}
