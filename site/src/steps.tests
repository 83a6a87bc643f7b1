import test_tabs { css, open_tab }
import ./second_press { Layout }
import ./student { NoLayout, answer, build, helped, lines, open_with, pips }

with test_tabs, Layout = NoLayout {}

test "a beginner sees every step worked out" {
  tab = open_tab("/?name=2/3,-1/2,inf")
  expect lines(tab, :crossings) == ["a 2/3", "b −1/2", "c ∞"]
  expect lines(tab, :reciprocals) == ["a 2/3 → 3/2", "b −1/2 → −2"]
  expect lines(tab, :parallel) == ["c ∞ → 0"]
  expect lines(tab, :signs) == ["b −1/2 → k < 0"]
  expect lines(tab, :fractions) == ["a 3/2 × 2 = 3", "b −2 × 2 = −4", "c 0 × 2 = 0"]
  expect tab.texts(css(".crossing text")) == ["2/3", "−1/2"]
}

test "there's help only for the steps that the question needs" {
  tab = open_tab("/?name=1,1/2,1")
  expect helped(tab) == ["Crossings", "Reciprocals"]
  answer(tab, "1 2 1")
  expect pips(tab) == [1, 1, 0, 0, 0]
  expect tab.texts(css(".news"))
    == ["Crossings: next time, you do the working.", "Reciprocals: next time, you do the working."]
}

test "when building, the crossings are the last step" {
  expect helped(open_tab("/?build=1,-2,0"))
    == ["Reciprocals", "Parallel axes", "Signs", "Crossings"]
}

test "a hinted step has blanks, which are ticked when they're right" {
  tab = open_with([1, 3, 2, 4, 4], "/?name=2/3,-1/2,inf")
  expect helped(tab) == ["Crossings", "Reciprocals", "Parallel axes"]
  expect tab.count(css(".line")) == 0 and tab.count(css(".crossing text")) == 0
  tab.type("Crossings, b", "1/2")
  tab.type("Reciprocals, a", "2/3")
  expect tab.count(css(".tick")) == 0
  tab.type("Crossings, b", "-1/2")
  tab.type("Crossings, c", "inf")
  tab.type("Reciprocals, a", "3/2")
  expect tab.count(css(".tick")) == 3 and pips(tab) == [1, 3, 2, 4, 4]

  answer(tab, "3 -4 0")
  expect tab.texts(css(".news")) == ["Reciprocals: mastered, so that help is gone."]
  tab.click("Name")
  tab.click("Next plane")
  expect tab.value("Crossings, b") == "" and not helped(tab).has("Reciprocals")
  expect tab.count(css(".news")) == 0
}

test "a wrong guess in a blank costs nothing" {
  tab = open_with([2, 2, 2, 2, 2], "/?build=1,2,3")
  tab.type("Reciprocals, b", "2")
  expect tab.count(css(".tick")) == 0
  tab.type("Reciprocals, b", "0,5")
  expect tab.count(css(".step-reciprocals .axis-b .tick")) == 1
  build(tab, "1 1/2 1/3")
  expect pips(tab) == [3, 3, 2, 2, 2]
}

test "the working for a stray 0 or minus shows that the plane has none" {
  tab = open_with([4, 4, 4, 4, 4], "/?name=1,1/2,1")
  answer(tab, "1 -2 0")
  expect lines(tab, :parallel) == ["a 1 → h ≠ 0", "b 1/2 → k ≠ 0", "c 1 → l ≠ 0"]
  expect lines(tab, :signs) == ["a 1 → h > 0", "b 1/2 → k > 0", "c 1 → l > 0"]

  tab.visit("/?build=1,2,3")
  expect helped(tab).is_empty()
  build(tab, "1 1/2 inf")
  expect lines(tab, :parallel) == ["a 1 → a ≠ ∞", "b 2 → b ≠ ∞", "c 3 → c ≠ ∞"]

  tab.visit("/?build=1,2,0")
  build(tab, "1 -1/2 inf")
  expect lines(tab, :signs) == ["a 1 → a > 0", "b 2 → b > 0"]
}

test "Show me works out every step, and changes no streak" {
  tab = open_with([4, 3, 2, 1, 4], "/?name=1,-1/2,inf")
  tab.click("Show me")
  expect tab.count(css(".step.worked")) == 4 and pips(tab) == [4, 3, 2, 1, 4]
}
