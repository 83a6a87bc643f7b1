// What a student does on the page, for page tests.
import test_tabs { BrowserTab, css }

// Types three indices, as in "1 -2 0", and has them checked.
pub fn answer(tab: BrowserTab, indices: Str) {
  for i, index in indices.words().list() { tab.type(["h", "k", "l"][i], index) }
  tab.click("Check")
}

pub fn verdict(tab: BrowserTab) -> Text { tab.texts(css(".feedback h3")).join("") }
pub fn remarks(tab: BrowserTab) -> List<Text> { tab.texts(css(".feedback p")) }
