// The progress and the Record in the browser's storage, which tabs share and which can fail.
import test_tabs { css, open_tab }
import ./second_press { Layout }
import ./student {
  NoLayout, answer, helped, open_with, pips, record_shown, start_over, turn_to, typed,
}

with test_tabs, Layout = NoLayout {}

test "two tabs add to the same progress" {
  first = open_with([2, 2, 2, 2, 2], "/?name=1,-1,1")
  second = open_tab("/?name=1,1,inf")
  answer(first, "1 1 1")
  answer(second, "1 1 0")
  expect pips(first) == [2, 2, 3, 0, 2] and pips(second) == [2, 2, 3, 0, 2]
}

test "two tabs each record their own question once" {
  first = open_tab("/?name=1,-1,1")
  second = open_tab("/?build=1,1,0")
  answer(first, "1 1 1")
  second.click("Show me")
  answer(first, "1 -1 1")
  for tab in [first, second] {
    tab.click("Record")
    expect tab.texts(css("tbody tr")) == ["(1 1 0) Build Solution shown", "(1 −1 1) Name Lost sign"]
  }
}

test "an answer in one tab doesn't bring back what another has erased" {
  first = open_with([3, 3, 3, 3, 3], "/?name=1,1/2,1")
  answer(first, "1 3 1")
  second = open_tab("/")
  start_over(second)
  answer(first, "1 2 1")
  first.click("Record")
  expect pips(first) == [0, 0, 0, 0, 0] and first.texts(css("h2")) == ["No questions yet"]
}

test "saved progress that makes no sense is a fresh start" {
  expect pips(open_with([9, -1, 4, 4, 4], "/?name=1,1,1")) == [0, 0, 0, 0, 0]
}

test "help still returns when the browser's storage is full" {
  tab = open_with([4, 4, 4, 4, 4], "/?name=1,-1/2,inf")
  tab.set_storage_full(true)
  answer(tab, "1 2 0")
  expect helped(tab) == ["Signs"]
}

// These are as the page has saved them, so students' browsers hold the like.
const saved_record = `{"entries":[`
  + `{"direction":"building","indices":{"a":1,"b":-2,"c":1},"outcome":"revealed"},`
  + `{"direction":"naming","indices":{"a":1,"b":-2,"c":0},`
  + `"outcome":{"wrong":["skipped_reciprocals","lost_sign"]}},`
  + `{"direction":"naming","indices":{"a":1,"b":2,"c":1},"outcome":"right"}]}`

const unfinished_paper = `{"by_sheet":{"b0,1,2;n1,1,1":{"name":"Awa","entries":[`
  + `[0,{"a":"∞","b":"−1","c":"1/2"}],[1,{"a":"1","b":"x","c":""}]],"is_handed_in":false}}}`

test "a Record and a paper that were saved earlier still open, and the Record keeps its form" {
  tab = open_tab("/")
  tab.store(:local, "crystal-log", saved_record)
  tab.store(:local, "crystal-papers", unfinished_paper)
  tab.visit("/?sheet=b0,1,2;n1,1,1")
  expect tab.texts(css(".handle")) == ["∞", "−1", "1/2"]
  turn_to(tab, 2)
  expect typed(tab) == ["1", "x", ""]

  tab.visit("/?build=1,1,0")
  tab.click("Show me")
  expect record_shown(tab).1 == [
    "(1 1 0) Build Solution shown",
    "(1 −2 1) Build Solution shown",
    "(1 −2 0) Name Skipped reciprocals · Lost sign",
    "(1 2 1) Name ✓ Correct",
  ]

  added = `{"direction":"building","indices":{"a":1,"b":1,"c":0},"outcome":"revealed"},`
  expect tab.stored(:local, "crystal-log")
    == saved_record.replace(`{"entries":[`, `{"entries":[` + added)
}
