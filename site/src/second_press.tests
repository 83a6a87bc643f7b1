import test_tabs { BrowserTab, css, wait }
import ./pointing { Pointer, bring_up, crossings_shown, middle_of, open_sized, press_at, stop_on }
import ./student { build, enter, hand_in, saved_papers, sign, turn_to, typed, verdict }

with test_tabs

// Presses the middle of a button, and then the same spot again.
fn press_twice(tab: BrowserTab, pointer: Pointer, button: Str, gap: Duration) {
  bring_up(tab, button)
  spot = middle_of(tab, button)
  press_at(tab, pointer, spot)
  wait(gap)
  press_at(tab, pointer, spot)
}

test "a second press on Next question leaves the next answer as it was" {
  (width, height, pointer, gap) = each(
    (1280, 800, Pointer.mouse, 120ms),
    (1280, 800, Pointer.mouse, 3s),
    (360, 640, Pointer.finger, 900ms),
  )
  is_answered = each(true, false)
  tab = open_sized("/?sheet=n1,1/2,1/3;b1,-2,1", width, height, pointer)
  sign(tab, "Awa")
  enter(tab, 1, "1 2 3")
  if is_answered { enter(tab, 2, "1 -1/2 1") }
  turn_to(tab, 1)
  press_twice(tab, pointer, "Next question", gap)
  hand_in(tab)
  expect tab.texts(css(".score")) == [if is_answered { "2 of 2" } else { "1 of 2" }]
  expect tab.texts(css(".outcome"))[1] == if is_answered { "✓ Correct" } else { "Unanswered" }
}

test "a second press on Next plane moves no crossing, but a press elsewhere does" {
  tab = open_sized("/?build=1,-2,0", 1280, 800, :mouse)
  tab.click("Build")
  build(tab, "1 -1/2 inf")
  wait(1s)
  press_twice(tab, :mouse, "Next plane", each(120ms, 3s))
  expect tab.is_visible("Question 2") and crossings_shown(tab) == "2/3 2/3 2/3"
  press_at(tab, :mouse, stop_on(tab, "a", "1"))
  expect crossings_shown(tab) == "1 2/3 2/3"
}

fn open_on_each_screen(address: Str) -> (BrowserTab, Pointer) {
  (width, height, pointer) = each(
    (340, 640, Pointer.finger),
    (820, 1100, Pointer.finger),
    (1100, 500, Pointer.finger),
    (500, 700, Pointer.mouse),
    (1920, 1000, Pointer.mouse),
  )
  (open_sized(address, width, height, pointer), pointer)
}

// Places on a button, as shares of its width and height.
const places = [(0.1, 0.15), (0.5, 0.15), (0.35, 0.5), (0.65, 0.85), (0.97, 0.5)]

// Presses a button, and again as late as the rule goes, and expects that second press to change
// nothing that `entries` reads. A finger doesn't come down on the same pixel twice.
fn expect_no_change(
  tab: BrowserTab,
  pointer: Pointer,
  button: Str,
  place: (F64, F64),
  entries: fn() -> Text?,
) {
  bring_up(tab, button)
  box = tab.bounding_box(button)
  spot = vec2(box.x + box.width * place.0, box.y + box.height * place.1)
  if pointer == :finger {
    tab.finger_down(button, spot.x - box.x, spot.y - box.y)
    tab.finger_up()
  } else {
    tab.point_at(button, spot.x - box.x, spot.y - box.y)
    tab.pointer_down()
    tab.pointer_up()
  }

  before = entries()
  wait(if pointer == :mouse { 3s } else { 900ms })
  press_at(tab, pointer, if pointer == :mouse { spot } else { spot + vec2(6.0, -6.0) })
  expect entries() == before
}

test "no second press changes a worksheet, between any two kinds of question" {
  set_time_limit(120s)
  (tab, pointer) = open_on_each_screen("/?sheet=n1,1/2,1/3;n2/3,-1,inf;b1,-2,1;b0,1,2")
  sign(tab, "Awa")
  for number in 1..=4 {
    for place in places {
      wait(2s)
      turn_to(tab, number)
      expect_no_change(tab, pointer, "Next question", place, () => saved_papers(tab))
    }
  }
}

test "nor does one after another button that gives way to a question" {
  set_time_limit(120s)
  (tab, pointer) = open_on_each_screen("/")
  for i, place in places {
    tab.visit("/?sheet=b1,-2,1;b0,1,{i - 2}")
    tab.type("Your name", "Awa")
    expect_no_change(tab, pointer, "Start", place, () => saved_papers(tab))
    wait(2s)
    tab.press_in("Hand in", "enter")
    wait(1s)
    expect_no_change(tab, pointer, "Cancel", place, () => saved_papers(tab))
  }
}

fn practice_entries(tab: BrowserTab) -> Text {
  indices = if tab.is_visible("h") { typed(tab) } else { [] }
  "{indices.join(" ")} | {crossings_shown(tab)} | {verdict(tab)}"
}

test "no second press on Next plane enters anything, or shows the solution" {
  set_time_limit(120s)
  (tab, pointer) = open_on_each_screen("/")
  for direction in ["Name", "Build"] {
    for place in places {
      for button in [direction, "Show me"] { tab.press_in(button, "enter") }
      wait(2s)
      expect_no_change(tab, pointer, "Next plane", place, () => practice_entries(tab))
    }
  }
}

test "the spot can be pressed again after a second, and by a mouse once it's moved" {
  pointer = each(Pointer.finger, Pointer.mouse)
  tab = open_sized("/?sheet=n1,1/2,1/3;b1,-2,1", 1280, 800, pointer)
  sign(tab, "Awa")
  spot = middle_of(tab, "Next question")
  press_at(tab, pointer, spot)
  if pointer == :mouse { tab.hover(css("h2")) }
  wait(1200ms)
  press_at(tab, pointer, spot)
  expect crossings_shown(tab) == "2/3 2/3 1/3"
}

test "Next question goes on turning pages under a mouse that's still" {
  tab = open_sized("/?sheet=b1,-2,1;b0,1,2;b1,1,0", 1280, 800, :mouse)
  sign(tab, "Awa")
  press_twice(tab, :mouse, "Next question", 300ms)
  expect tab.is_visible("Question 3 of 3")
}
