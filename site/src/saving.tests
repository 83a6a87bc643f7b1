// The progress and the Record in the browser's storage, which tabs share and which can fail.
import test_tabs { css, open_tab }
import ./second_press { Layout }
import ./student { NoLayout, answer, helped, open_with, pips, start_over }

with test_tabs, Layout = NoLayout {}

test "two tabs add to the same progress" {
  first = open_with([2, 2, 2, 2, 2], "/?name=1,-1,1")
  second = open_tab("/?name=1,1,inf")
  answer(first, "1 1 1")
  answer(second, "1 1 0")
  expect pips(first) == [2, 2, 3, 0, 2] and pips(second) == [2, 2, 3, 0, 2]
}

test "two tabs each record their own question once" {
  first = open_tab("/?name=1,-1,1")
  second = open_tab("/?build=1,1,0")
  answer(first, "1 1 1")
  second.click("Show me")
  answer(first, "1 -1 1")
  for tab in [first, second] {
    tab.click("Record")
    expect tab.texts(css("tbody tr")) == ["(1 1 0) Build Solution shown", "(1 −1 1) Name Lost sign"]
  }
}

test "an answer in one tab doesn't bring back what another has erased" {
  first = open_with([3, 3, 3, 3, 3], "/?name=1,1/2,1")
  answer(first, "1 3 1")
  second = open_tab("/")
  start_over(second)
  answer(first, "1 2 1")
  first.click("Record")
  expect pips(first) == [0, 0, 0, 0, 0] and first.texts(css("h2")) == ["No questions yet"]
}

test "saved progress that makes no sense is a fresh start" {
  expect pips(open_with([9, -1, 4, 4, 4], "/?name=1,1,1")) == [0, 0, 0, 0, 0]
}

test "help still returns when the browser's storage is full" {
  tab = open_with([4, 4, 4, 4, 4], "/?name=1,-1/2,inf")
  tab.set_storage_full(true)
  answer(tab, "1 2 0")
  expect helped(tab) == ["Signs"]
}
