// A linked question earns nothing if the Record already has its plane.
import test_tabs { BrowserTab, css, open_tab }
import ./student { answer, build, open_with, pips, verdict }

with test_tabs

// The answer is (3 -2 0), which tests every step.
const link = "/?name=2/3,-1,inf"

fn says_repeat(tab: BrowserTab) -> Bool {
  tab.is_visible("This plane won’t count again, since it or a parallel one is in your Record.")
}

fn start_over(tab: BrowserTab) {
  for target in ["Record", "New student", "Erase", "Practice"] { tab.click(target) }
}

test "an answer that's been shown earns nothing when its link is reopened" {
  tab = open_with([1, 1, 1, 1, 1], link)
  tab.click("Show me")
  expect not says_repeat(tab)
  for _ in 0..3 {
    tab.visit(link)
    was_told = says_repeat(tab)
    answer(tab, "3 -2 0")
    expect verdict(tab) == "Right: (3 −2 0)" and pips(tab) == [1, 1, 1, 1, 1]
    expect was_told and says_repeat(tab) and tab.count(css(".news")) == 0
  }

  tab.click("Record")
  expect tab.count(css("tbody tr")) == 4
}

test "a parallel plane is a repeat, in either direction, and another plane isn't" {
  tab = open_with([1, 1, 1, 1, 1], link)
  expect not says_repeat(tab)
  answer(tab, "3 -2 0")
  expect pips(tab) == [2, 2, 2, 2, 2] and not says_repeat(tab)

  tab.visit("/?build=3,-2,0")
  build(tab, "1/3 -1/2 inf")
  expect verdict(tab).starts_with("Right:") and pips(tab) == [2, 2, 2, 2, 2] and says_repeat(tab)

  tab.visit("/?name=-2/3,1,inf")
  answer(tab, "-3 2 0")
  expect verdict(tab) == "Right: (−3 2 0)" and pips(tab) == [2, 2, 2, 2, 2] and says_repeat(tab)

  tab.visit("/?name=1,-1/2,inf")
  answer(tab, "1 -2 0")
  expect pips(tab) == [3, 3, 3, 3, 2] and not says_repeat(tab)
}

test "one link in two tabs counts once, a mistake on it still counts, and a new student starts afresh" {
  first = open_with([1, 1, 1, 1, 1], link)
  second = open_tab(link)
  answer(first, "3 -2 0")
  was_told = says_repeat(second)
  answer(second, "3 -2 0")
  expect pips(first) == [2, 2, 2, 2, 2] and pips(second) == [2, 2, 2, 2, 2]
  expect was_told and says_repeat(second) and not says_repeat(first)

  first.visit(link)
  answer(first, "3 2 0")
  expect first.texts(css(".feedback strong")) == ["Lost sign."] and pips(first) == [2, 2, 2, 0, 2]
  expect first.count(css(".step-signs.worked")) == 1

  start_over(first)
  first.visit(link)
  answer(first, "3 -2 0")
  expect pips(first) == [1, 1, 1, 1, 1] and not says_repeat(first)
}

test "a tab that slept through another's answer still goes by the saved Record" {
  tab = open_with([1, 1, 1, 1, 1], link)
  saved = `{"entries":[{"direction":"naming","indices":{"a":3,"b":-2,"c":0},"outcome":"revealed"}]}`
  tab.store(:local, "crystal-log", saved, is_heard: false)
  answer(tab, "3 -2 0")
  expect pips(tab) == [1, 1, 1, 1, 1] and says_repeat(tab)
}

test "an open repeat counts after all if the Record is erased before it's checked" {
  first = open_with([1, 1, 1, 1, 1], link)
  first.click("Show me")
  second = open_tab(link)
  expect says_repeat(second)
  start_over(first)
  expect not says_repeat(second)
  answer(second, "3 -2 0")
  expect pips(second) == [1, 1, 1, 1, 1]
}
