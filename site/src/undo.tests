import test_tabs { BrowserTab, css }
import ./pointing { open_sized }
import ./student { hand_in, sign, turn_to }

with test_tabs

fn typed(tab: BrowserTab) -> Text { ["h", "k", "l"].map(index => tab.value(index)).join(" ") }

fn press_keys(tab: BrowserTab, keys: Str) {
  for key in keys.words() { tab.press(key) }
}

fn open_worksheet() -> BrowserTab {
  tab = open_sized("/?sheet=n1,1/2,1/3;n2/3,-1,inf", 1280, 800, :mouse)
  sign(tab, "Awa")
  tab.click("h")
  tab
}

test "undo and redo bring nothing from question 2 to question 1" {
  (second, keys, given, score) = each(
    ("3 tab - 2 tab 0", "ctrl+z ctrl+y", "(3 −2 0)", "2 of 2"),
    ("2 tab 1 tab 3", "ctrl+z", "(2 1 3)", "1 of 2"),
  )
  tab = open_worksheet()
  press_keys(tab, "1 tab 2 tab 3 enter {second}")
  turn_to(tab, 1)
  press_keys(tab, keys)
  hand_in(tab)
  expect tab.texts(css(".given")) == ["(1 2 3)", given] and tab.texts(css(".score")) == [score]
}

test "undo and redo work on what's been typed since the question opened" {
  tab = open_worksheet()
  for _ in 0..2 {
    press_keys(tab, "1 tab 2 tab 3 ctrl+z")
    expect typed(tab) == "1 2 "
    tab.press("ctrl+y")
    expect typed(tab) == "1 2 3"
    tab.press("enter")
  }
}
