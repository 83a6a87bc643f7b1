import test_tabs { BrowserTab, css, open_tab, wait }
import vectors { vec2 }
import ./camera { Spot }
import ./pointing { Pointer, crossings_shown, open_sized, press_at, scrolled, stop_on }
import ./rail { stops }
import ./reading { has_corners, spot_of }
import ./student { all_saved, enter, hand_in, result_shown, sign, slide, turn_to, verdict }

with test_tabs

test "the plane follows the sliders" {
  tab = open_tab("/?build=1,-2,3")
  expect tab.texts(css("h2")) == ["Build the plane (1 −2 3)"]
  slide(tab, "1 -1/2 1/3")
  wait(1s)
  expect tab.texts(css(".slider b")) == ["1", "−1/2", "1/3"]
  expect tab.texts(css(".handle")) == ["1", "−1/2", "1/3"]
  handles = ["a", "b", "c"].map(axis => spot_of(tab, ".handle.axis-{axis}"))
  expect has_corners(tab, ".plane", handles)
  expect ["a", "b", "c"].map(axis => spot_of(tab, ".target.axis-{axis}")) == handles
  tab.click("Check")
  expect verdict(tab) == "Right: 1, −1/2, 1/3"
}

test "each stop has its label under it, with room for all of them on a small phone" {
  tab = open_tab("/?build=1,-2,0")
  tab.resize(each(340, 1280), 800)
  labels = css(".slider.axis-b .mark")
  expect tab.texts(labels).map(label => label.replace(" ", ""))
    == "−3 −2 −1 −2/3 −1/2 −1/3 0 1/3 1/2 2/3 1 2 3 ∞".words().list().map(it => Text(it))

  track = tab.bounding_box("Crossing on b")
  for i, box in tab.bounding_boxes(labels) {
    dot = track.x + 8.0 + (track.width - 16.0) * F64(i) / 13.0
    expect (box.x + box.width / 2.0 - dot).abs() < 1.0 and box.width > 15.0
  }
}

// Question 1 has been answered, and question 2 is open at the foot of the page.
fn open_second_question(pointer: Pointer, entry: Str) -> BrowserTab {
  tab = open_sized("/?sheet=b1,-2,1;b0,1,2", 360, 640, pointer)
  sign(tab, "Awa")
  enter(tab, 1, "1 -1/2 1")
  turn_to(tab, 2)
  if entry != "" { slide(tab, entry) }
  tab.scroll_by(css("h2"), 0.0, 2000.0)
  wait(2s)
  tab
}

test "a swipe from a slider scrolls the page, and leaves the answer as it was" {
  (entry, shown, outcome) =
    each(("inf 1 1/2", "∞ 1 1/2", "✓ Correct"), ("", "2/3 2/3 2/3", "Unanswered"))
  tab = open_second_question(:finger, entry)
  foot = scrolled(tab)
  press_at(tab, :finger, stop_on(tab, "b", "-1/2"), moves: [vec2(0.0, 50.0)])
  expect scrolled(tab) < foot and crossings_shown(tab) == shown
  tab.reload()
  turn_to(tab, 2)
  expect crossings_shown(tab) == shown
  hand_in(tab)
  expect tab.texts(css(".outcome")) == ["✓ Correct", outcome]
  expect result_shown(tab)[1] == if entry == "" { "1 of 2" } else { "2 of 2" }
}

test "a press on a stop or a sideways drag sets the crossing, and the keys go on from there" {
  pointer = each(Pointer.finger, Pointer.mouse)
  tab = open_second_question(pointer, "inf 1 1/2")
  (from, to) = (stop_on(tab, "b", "-1/2"), stop_on(tab, "b", "1"))
  press_at(tab, pointer, from)
  expect crossings_shown(tab) == "∞ −1/2 1/2"
  press_at(tab, pointer, from, moves: [to - from])
  expect crossings_shown(tab) == "∞ 1 1/2" and tab.value("Crossing on b") == "10"
  tab.press_in("Crossing on b", "left")
  expect crossings_shown(tab) == "∞ 2/3 1/2"
}

test "after Next question on a computer, the arrow keys move a's crossing and no other" {
  tab = open_sized("/?sheet=b1,-2,1;b0,1,2", 1280, 800, :mouse)
  sign(tab, "Awa")
  enter(tab, 2, "inf 1 1/2")
  turn_to(tab, 1)
  tab.click("Next question")
  expect tab.is_focused("Crossing on a")
  tab.press("left")
  expect crossings_shown(tab) == "3 1 1/2"
  tab.press("right")
  expect crossings_shown(tab) == "∞ 1 1/2"
}

// Each of the three screens that have sliders, on a phone.
fn open_sliders() -> BrowserTab {
  address = each("/?sheet=b1,-2,1;b0,1,2", "/?build=1,-2,1", "/")
  tab = open_sized(address, 360, 640, :finger)
  if address == "/" { tab.click("Explore") }
  if address.contains("sheet") { sign(tab, "Awa") }
  wait(2s)
  tab
}

// Leaves the sliders in view, with room to scroll the page either way.
fn scroll_to_sliders(tab: BrowserTab) {
  tab.scroll_by(css(".slider.axis-a b"), 0.0, stop_on(tab, "c", "0").y - 590.0)
}

test "no swipe that scrolls changes a crossing, wherever it begins and however it bends" {
  set_time_limit(120s)
  swipes: List<List<Spot>> = [
    [vec2(0.0, 45.0)],
    [vec2(0.0, -45.0)],
    [vec2(-30.0, 45.0)],
    [vec2(0.0, 30.0), vec2(40.0, 0.0)],
    [vec2(12.0, 0.0), vec2(-12.0, 45.0)],
  ]
  tab = open_sliders()
  before = (crossings_shown(tab), all_saved(tab))
  for place, stop in stops {
    for turn, axis in ["a", "b", "c"] {
      scroll_to_sliders(tab)
      top = scrolled(tab)
      swipe = swipes[(place + turn) % swipes.size]
      press_at(tab, :finger, stop_on(tab, axis, stop.crossing.text()), moves: swipe)
      expect scrolled(tab) != top and (crossings_shown(tab), all_saved(tab)) == before
    }
  }
}

test "each stop can be tapped, on each screen" {
  set_time_limit(120s)
  tab = open_sliders()
  scroll_to_sliders(tab)
  for stop in stops {
    press_at(tab, :finger, stop_on(tab, "b", stop.crossing.text()))
    expect tab.texts(css(".slider.axis-b b")) == [stop.crossing.text()]
  }
}

test "a drag that the browser interrupts is undone" {
  tab = open_second_question(:finger, "inf 1 1/2")
  tab.finger_down(css(".slider.axis-b"), 200.0, 12.0)
  tab.finger_move(css(".slider.axis-b"), 5.0, 12.0)
  expect crossings_shown(tab) == "∞ −3 1/2"
  tab.cancel_touch()
  expect crossings_shown(tab) == "∞ 1 1/2"
}
