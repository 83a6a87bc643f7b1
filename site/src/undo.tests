// Nothing that's typed or held on one question reaches another.
import test_tabs { BrowserTab, css }
import ./pointing { crossings_shown, open_sized }
import ./student { hand_in, saved_papers, set_streaks, sign, turn_to, typed }

with test_tabs

fn press_keys(tab: BrowserTab, keys: Str) {
  for key in keys.words() { tab.press(key) }
}

fn open_worksheet() -> BrowserTab {
  tab = open_sized("/?sheet=n1,1/2,1/3;n2/3,-1,inf", 1280, 800, :mouse)
  sign(tab, "Awa")
  tab.click("h")
  tab
}

test "undo and redo bring nothing from question 2 to question 1" {
  (second, keys, given, score) = each(
    ("3 tab - 2 tab 0", "ctrl+z ctrl+y", "(3 −2 0)", "2 of 2"),
    ("2 tab 1 tab 3", "ctrl+z", "(2 1 3)", "1 of 2"),
  )
  tab = open_worksheet()
  press_keys(tab, "1 tab 2 tab 3 enter {second}")
  turn_to(tab, 1)
  press_keys(tab, keys)
  hand_in(tab)
  expect tab.texts(css(".given")) == ["(1 2 3)", given] and tab.texts(css(".score")) == [score]
}

test "undo and redo work on what's been typed since the question opened" {
  tab = open_worksheet()
  for _ in 0..2 {
    press_keys(tab, "1 tab 2 tab 3 ctrl+z")
    expect typed(tab) == ["1", "2", ""]
    tab.press("ctrl+y")
    expect typed(tab) == ["1", "2", "3"]
    tab.press("enter")
  }
}

// Nothing has been typed since the question opened, so no run of these may change what's `read`.
fn expect_nothing_to_undo(tab: BrowserTab, field: Str, read: fn() -> Text) {
  before = read()
  tab.focus(field)
  for key in ["ctrl+y", "ctrl+z", "ctrl+y"] {
    for _ in 0..5 {
      tab.press(key)
      expect read() == before
    }
  }
}

test "however a worksheet's question is left, its typing can't be undone or redone on another" {
  tab = open_worksheet()
  press_keys(tab, "1 tab 2 tab 3 enter")
  press_keys(tab, each("4 tab 5 tab 6", "4 4 tab - 5 tab 6 backspace", "4 tab 5 tab 6 ctrl+z"))
  match each("enter", "button", "number") {
    "enter" => tab.press("enter")
    "button" => tab.click("Next question")
    else => turn_to(tab, 1)
  }

  expect typed(tab) == ["1", "2", "3"]
  expect_nothing_to_undo(tab, "l", () => "{typed(tab).join(" ")} {saved_papers(tab) else ""}")
}

test "nor can the indices or a hint's blanks in Practice" {
  tab = open_sized("/", 1280, 800, :mouse)
  set_streaks(tab, [2, 2, 2, 2, 2])
  tab.visit("/?name=1,1/2,1/3")
  for target in ["Explore", "Set it as a plane to name", "Name"] { tab.click(target) }
  field = each("h", "Reciprocals, a")
  tab.click(field)
  press_keys(tab, each("4 tab 5", "4 tab 5 ctrl+z ctrl+z"))
  if each(true, false) {
    tab.back()
  } else {
    for target in ["Show me", "Next plane"] { tab.click(target) }
  }

  expect tab.is_visible("Question 3")
  expect_nothing_to_undo(tab, field, () => "{typed(tab).join(" ")} {tab.value(field)}")
}

test "a slider that's held as the question changes doesn't move the next one's crossing" {
  tab = open_sized("/?sheet=b1,-2,1;b0,1,2", 1280, 800, :mouse)
  sign(tab, "Awa")
  tab.point_at(css(".slider.axis-a"), 200.0, 12.0)
  tab.pointer_down()
  tab.press_in("Next question", "enter")
  tab.point_at(css(".slider.axis-a"), 100.0, 12.0)
  tab.pointer_up()
  expect tab.is_visible("Question 2 of 2") and crossings_shown(tab) == "2/3 2/3 2/3"
}
