import test_tabs { BrowserTab, css, wait }
import ./pointing { Pointer, bring_up, crossings_shown, middle_of, open_sized, press_at, stop_on }
import ./student { build, enter, hand_in, sign, turn_to }

with test_tabs

// Presses the middle of a button, and then the same spot again.
fn press_twice(tab: BrowserTab, pointer: Pointer, button: Str, gap: Duration) {
  bring_up(tab, button)
  spot = middle_of(tab, button)
  press_at(tab, pointer, spot)
  wait(gap)
  press_at(tab, pointer, spot)
}

test "a second press on Next question leaves the next answer as it was" {
  (width, height, pointer, gap) = each(
    (1280, 800, Pointer.mouse, 120ms),
    (1280, 800, Pointer.mouse, 3s),
    (360, 640, Pointer.finger, 900ms),
  )
  is_answered = each(true, false)
  tab = open_sized("/?sheet=n1,1/2,1/3;b1,-2,1", width, height, pointer)
  sign(tab, "Awa")
  enter(tab, 1, "1 2 3")
  if is_answered { enter(tab, 2, "1 -1/2 1") }
  turn_to(tab, 1)
  press_twice(tab, pointer, "Next question", gap)
  hand_in(tab)
  expect tab.texts(css(".score")) == [if is_answered { "2 of 2" } else { "1 of 2" }]
  expect tab.texts(css(".outcome"))[1] == if is_answered { "✓ Correct" } else { "Unanswered" }
}

test "a second press on Next plane moves no crossing, but a press elsewhere does" {
  tab = open_sized("/?build=1,-2,0", 1280, 800, :mouse)
  tab.click("Build")
  build(tab, "1 -1/2 inf")
  wait(1s)
  press_twice(tab, :mouse, "Next plane", each(120ms, 3s))
  expect tab.is_visible("Question 2") and crossings_shown(tab) == "2/3 2/3 2/3"
  press_at(tab, :mouse, stop_on(tab, "a", "1"))
  expect crossings_shown(tab) == "1 2/3 2/3"
}
