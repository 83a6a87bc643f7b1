// A linked question earns nothing if the Record already has its plane.
import test_tabs { css, open_tab }
import ./second_press { Layout }
import ./student { NoLayout, answer, build, open_with, pips, says_repeat, start_over, verdict }

with test_tabs, Layout = NoLayout {}

// The answer is (3 -2 0), which tests every step.
const link = "/?name=2/3,-1,inf"

test "an answer that's been shown earns nothing when its link is reopened" {
  tab = open_with([1, 1, 1, 1, 1], link)
  tab.click("Show me")
  expect not says_repeat(tab)
  for _ in 0..3 {
    tab.visit(link)
    was_told = says_repeat(tab)
    answer(tab, "3 -2 0")
    expect verdict(tab) == "Right: (3 −2 0)" and pips(tab) == [1, 1, 1, 1, 1]
    expect was_told and says_repeat(tab) and tab.count(css(".news")) == 0
  }

  tab.click("Record")
  expect tab.count(css("tbody tr")) == 4
}

test "a parallel plane is a repeat, in either direction, and another plane isn't" {
  tab = open_with([1, 1, 1, 1, 1], link)
  expect not says_repeat(tab)
  answer(tab, "3 -2 0")
  expect pips(tab) == [2, 2, 2, 2, 2] and not says_repeat(tab)

  tab.visit("/?build=3,-2,0")
  build(tab, "1/3 -1/2 inf")
  expect verdict(tab).starts_with("Right:") and pips(tab) == [2, 2, 2, 2, 2] and says_repeat(tab)

  tab.visit("/?name=-2/3,1,inf")
  answer(tab, "-3 2 0")
  expect verdict(tab) == "Right: (−3 2 0)" and pips(tab) == [2, 2, 2, 2, 2] and says_repeat(tab)

  tab.visit("/?name=1,-1/2,inf")
  answer(tab, "1 -2 0")
  expect pips(tab) == [3, 3, 3, 3, 2] and not says_repeat(tab)
}

test "one link in two tabs counts once, a mistake on it still counts, and a new student starts afresh" {
  first = open_with([1, 1, 1, 1, 1], link)
  second = open_tab(link)
  answer(first, "3 -2 0")
  was_told = says_repeat(second)
  answer(second, "3 -2 0")
  expect pips(first) == [2, 2, 2, 2, 2] and pips(second) == [2, 2, 2, 2, 2]
  expect was_told and says_repeat(second) and not says_repeat(first)

  first.visit(link)
  answer(first, "3 2 0")
  expect first.texts(css(".feedback strong")) == ["Lost sign."] and pips(first) == [2, 2, 2, 0, 2]
  expect first.count(css(".step-signs.worked")) == 1

  start_over(first)
  first.visit(link)
  answer(first, "3 -2 0")
  expect pips(first) == [1, 1, 1, 1, 1] and not says_repeat(first)
}

test "a tab that slept through another's answer still goes by the saved Record" {
  tab = open_with([1, 1, 1, 1, 1], link)
  tab.store(:local, "crystal-log", student.record_of([3, -2, 0]), is_heard: false)
  answer(tab, "3 -2 0")
  expect pips(tab) == [1, 1, 1, 1, 1] and says_repeat(tab)
}

test "Explore's link is a repeat too, even if the Record couldn't be saved" {
  tab = open_with([1, 1, 1, 1, 1], "/?name=1,2/3,1")
  tab.set_storage_full(each(false, true))
  tab.click("Show me")
  tab.click("Explore")
  tab.click("Set it as a plane to name")
  answer(tab, "2 3 2")
  expect verdict(tab) == "Right: (2 3 2)" and pips(tab) == [1, 1, 1, 1, 1] and says_repeat(tab)
  tab.click("Record")
  expect tab.count(css("tbody tr")) == 2
}

test "a question that the page picks counts, though the Record has its plane" {
  tab = open_with([1, 4, 4, 4, 4], "/")
  tab.store(:local, "crystal-log", student.record_of(student.indices_shown(tab)))
  student.solve(tab)
  expect pips(tab)[0] == 2 and not says_repeat(tab)
  tab.click("Record")
  expect tab.count(css("tbody tr")) == 2
}

test "an open repeat counts after all if the Record is erased before it's checked" {
  first = open_with([1, 1, 1, 1, 1], link)
  first.click("Show me")
  second = open_tab(link)
  expect says_repeat(second)
  start_over(first)
  expect not says_repeat(second)
  answer(second, "3 -2 0")
  expect pips(second) == [1, 1, 1, 1, 1]
}

// `family` is the same for planes that are parallel. Each of these tests Reciprocals.
table Setting    | address: Str          | family: Int {
  named          | "/?name=2/3,-1,inf"   | 1
  named_opposite | "/?name=-2/3,1,inf"   | 1
  named_nearer   | "/?name=1/3,-1/2,inf" | 1
  built          | "/?build=3,-2,0"      | 1
  mirrored       | "/?name=2/3,1,inf"    | 2
  built_mirrored | "/?build=-3,-2,0"     | 2
}

type Turn = solve(Setting) | give_up(Setting) | leave(Setting) | erase
type Turns = List<Turn> where it.size <= 6

test "over any run of links, a plane's family counts just the first time" (turns: Turns) {
  set_time_limit(120s)
  tab = open_with([1, 1, 1, 1, 1], "/")
  var recorded = Set<Int>(), reciprocals = 1
  for turn in turns {
    (:solve(setting) | :give_up(setting) | :leave(setting)) = turn else {
      start_over(tab)
      tab.click("Practice")
      recorded = Set()

      // With working on show, a right answer wouldn't always earn a pip.
      student.set_streaks(tab, [1, 1, 1, 1, 1])
      reciprocals = 1
      continue
    }

    tab.visit(setting.address)
    (is_repeat, before) = (recorded.has(setting.family), pips(tab))
    if turn is :solve(_) { student.solve(tab) }
    if turn is :give_up(_) { tab.click("Show me") }
    if turn is :solve(_) and not is_repeat { reciprocals += 1 } else { expect pips(tab) == before }
    expect pips(tab)[1] == reciprocals and says_repeat(tab) == is_repeat
    if turn is not :leave(_) { recorded.add(setting.family) }
  }
}

test "the notice is in French too" {
  tab = open_tab(link)
  tab.click("Show me")
  tab.visit("/?lang=fr&name=2/3,-1,inf")
  expect tab.texts(css(".link-note")) == [
    "Ce plan ne comptera pas de nouveau, car il figure déjà dans votre bilan, lui ou un plan parallèle.",
  ]
}
