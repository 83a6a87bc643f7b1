// What a student does on the page, for page tests.
import test_tabs { BrowserTab, css, open_tab }
import ./axes { Axis }
import ./progress { Step }
import ./rail { place_of }
import ./samples { values }

// Types three indices, as in "1 -2 0", and has them checked.
pub fn answer(tab: BrowserTab, indices: Str) {
  for i, index in indices.words().list() { tab.type(["h", "k", "l"][i], index) }
  tab.click("Check")
}

pub fn verdict(tab: BrowserTab) -> Text { tab.texts(css(".feedback h3")).join("") }
pub fn remarks(tab: BrowserTab) -> List<Text> { tab.texts(css(".feedback p")) }

// Opens the page for a student who has these streaks, in the order of the steps.
pub fn open_with(streaks: [Int], address: Str) -> BrowserTab {
  tab = open_tab("/")
  pairs = Step.all.map(step => "[\"{step.name}\",{streaks[Int(step)]}]")
  tab.store(:local, "crystal-progress", "\{\"streaks\":[{pairs.join(",")}]}")
  tab.visit(address)
  tab
}

// The streaks that the meter shows.
pub fn pips(tab: BrowserTab) -> List<Int> {
  Step.all.map(step => tab.count(css(".meter li:nth-child({Int(step) + 1}) .filled")))
}

pub fn helped(tab: BrowserTab) -> List<Text> { tab.texts(css(".step h3")) }

pub fn lines(tab: BrowserTab, step: Step) -> List<Text> {
  tab.texts(css(".step-{step.name} .line"))
}

// Sets the sliders to three crossings, as in "1 -1/2 inf".
pub fn slide(tab: BrowserTab, crossings: Str) {
  for axis in Axis.all {
    tab.type("Crossing on {axis.name}", "{place_of(values(crossings).at(axis))}")
  }
}

pub fn build(tab: BrowserTab, crossings: Str) {
  slide(tab, crossings)
  tab.click("Check")
}
