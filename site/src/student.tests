// What a student does on the page, for page tests.
import json
import test_tabs { BrowserTab, TabStorageArea, css, open_tab }
import ./axes { Axis }
import ./progress { Step }
import ./rail { place_of }
import ./samples { progress_json, values }
import ./second_press { Layout }

// With this, a click measures nothing, and so a test can stay in the quicker, simulated browser.
pub data NoLayout {}

pub NoLayout is Layout {
  fn exists(self) -> Bool { false }
}

// Types up to three indices, as in "1 -2 0".
pub fn type_indices(tab: BrowserTab, indices: Str) {
  for i, index in indices.words().list() { tab.type(["h", "k", "l"][i], index) }
}

pub fn typed(tab: BrowserTab) -> List<Text> { ["h", "k", "l"].map(index => tab.value(index)) }

pub fn answer(tab: BrowserTab, indices: Str) {
  type_indices(tab, indices)
  tab.click("Check")
}

pub fn verdict(tab: BrowserTab) -> Text { tab.texts(css(".feedback h3")).join("") }
pub fn remarks(tab: BrowserTab) -> List<Text> { tab.texts(css(".feedback p")) }

pub fn says_repeat(tab: BrowserTab) -> Bool {
  tab.is_visible("This plane won’t count again, since it or a parallel one is in your Record.")
}

// Opens the page for a student who has these streaks, in the order of the steps.
pub fn open_with(streaks: [Int], address: Str) -> BrowserTab {
  tab = open_tab("/")
  set_streaks(tab, streaks)
  tab.visit(address)
  tab
}

pub fn open_explore() -> BrowserTab {
  tab = open_tab("/")
  tab.click("Explore")
  tab
}

pub fn set_streaks(tab: BrowserTab, streaks: [Int]) {
  tab.store(:local, "crystal-progress", progress_json(streaks))
}

pub fn set_draft(tab: BrowserTab, codes: [Text]) {
  tab.store(:local, "crystal-draft", "\{\"codes\":{json.encode(codes)}}")
}

// A saved Record with one entry.
pub fn record_of(indices: [Int]) -> Text {
  `{"entries":[{"direction":"naming","outcome":"revealed","indices":{`
    + "\"a\":{indices[0]},\"b\":{indices[1]},\"c\":{indices[2]}}}]}"
}

// The streaks that the meter shows.
pub fn pips(tab: BrowserTab) -> List<Int> {
  Step.all.map(step => tab.count(css(".meter li:nth-child({Int(step) + 1}) .filled")))
}

pub fn helped(tab: BrowserTab) -> List<Text> { tab.texts(css(".step h3")) }

pub fn lines(tab: BrowserTab, step: Step) -> List<Text> {
  tab.texts(css(".step-{step.name} .line"))
}

// Sets the sliders to three crossings, as in "1 -1/2 inf".
pub fn slide(tab: BrowserTab, crossings: Str) {
  for axis in Axis.all {
    tab.type("Crossing on {axis.name}", "{place_of(values(crossings).at(axis))}")
  }
}

pub fn build(tab: BrowserTab, crossings: Str) {
  slide(tab, crossings)
  tab.click("Check")
}

// Answers the open question from what the page shows, by arithmetic of its own.
pub fn solve(tab: BrowserTab) {
  if tab.is_visible("Name this plane") {
    answer(tab, indices_shown(tab).map(it => "{it}").join(" "))
  } else {
    indices = tab.texts(css("h2 .index"))
    crossings = indices.map(it => if it == "0" { "inf" } else { "1/{it}".replace("1/−", "-1/") })
    build(tab, crossings.join(" "))
  }
}

// Indices for the plane in the picture, which aren't in lowest terms.
pub fn indices_shown(tab: BrowserTab) -> List<Int> {
  label = tab.attribute(css(".stage > svg"), "aria-label") else panic("the picture has no label")
  label
    .replace(".", ",")
    .replace(" and", ",")
    .split_text("= ")
    .list()[1..]
    .map(it => six_over(it.cut(',').0))
}

fn six_over(crossing: Str) -> Int {
  size = match crossing.replace("−", "") {
    "1/3" => 18
    "1/2" => 12
    "2/3" => 9
    "1" => 6
    else => 0
  }

  if crossing.starts_with("−") { -size } else { size }
}

pub fn sign(tab: BrowserTab, name: Str) {
  tab.type("Your name", name)
  tab.click("Start")
}

pub fn turn_to(tab: BrowserTab, number: Int) { tab.click(css(".bar nav :nth-child({number})")) }

// Enters three indices or crossings for a worksheet's question.
pub fn enter(tab: BrowserTab, number: Int, entry: Str) {
  turn_to(tab, number)
  if tab.is_visible("Name this plane") { type_indices(tab, entry) } else { slide(tab, entry) }
}

pub fn saved_progress_and_record(tab: BrowserTab) -> (Text?, Text?) {
  (tab.stored(:local, "crystal-progress"), tab.stored(:local, "crystal-log"))
}

pub fn saved_papers(tab: BrowserTab) -> Text? { tab.stored(:local, "crystal-papers") }

pub fn hand_in(tab: BrowserTab) {
  tab.click("Hand in")
  tab.click("Hand it in")
}

// Starts the worksheet that's open, and answers it. An empty entry is left untouched.
pub fn fill_in(tab: BrowserTab, name: Str, entries: [Text]) {
  sign(tab, name)
  for i, entry in entries {
    if entry != "" { enter(tab, i + 1, entry) }
  }
}

pub fn sit(tab: BrowserTab, name: Str, entries: [Text]) {
  fill_in(tab, name, entries)
  hand_in(tab)
}

// The name and the score, and then each question's outcome, given answer and right answer.
pub fn result_shown(tab: BrowserTab) -> List<Text> {
  (given, expected) = (tab.texts(css(".given")), tab.texts(css(".expected")))
  var shown = tab.texts(css(".result .student, .score"))
  for i, outcome in tab.texts(css(".outcome")) {
    shown.push("{outcome} | {given[i]} | {expected[i]}")
  }

  shown
}

// What `result_shown` gives for the Awa of samples.tests.
pub const awa_shown: List<Text> = [
  "Awa N'Diaye & Sène; #2",
  "2 of 4",
  "✓ Correct | (3 −2 0) | (3 −2 0)",
  "Lost sign | 1, 1/2, 1 | 1, −1/2, 1",
  "✓ Correct | (4 6 2) | (2 3 1)",
  "Unanswered | — | ∞, 1, 1/2",
]

// Goes to the Record, and returns its pips and its rows.
pub fn record_shown(tab: BrowserTab) -> (List<Int>, List<Text>) {
  tab.click("Record")
  (pips(tab), tab.texts(css("tbody tr")))
}

// Chooses "New student" on a screen that has it, and answers the dialog.
pub fn new_student(tab: BrowserTab, is_sure: Bool = true) {
  tab.click("New student")
  tab.click(if is_sure { "Erase" } else { "Cancel" })
}

// Goes to the Record for "New student", and stays there.
pub fn start_over(tab: BrowserTab, is_sure: Bool = true) {
  tab.click("Record")
  new_student(tab, is_sure: is_sure)
}

pub fn all_saved(tab: BrowserTab) -> List<(Text, Text?)> {
  TabStorageArea.all.flat_map(
    area => tab.stored_keys(area).map(key => (key, tab.stored(area, key)))
  )
}
