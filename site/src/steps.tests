import test_tabs { css, open_tab }
import ./progress { Step }
import ./second_press { Layout }
import ./student { NoLayout, answer, build, helped, lines, open_with, pips, remarks, verdict }

with test_tabs, Layout = NoLayout {}

test "a beginner sees every step worked out" {
  tab = open_tab("/?name=2/3,-1/2,inf")
  expect lines(tab, :crossings) == ["a 2/3", "b −1/2", "c ∞"]
  expect lines(tab, :reciprocals) == ["a 2/3 → 3/2", "b −1/2 → −2"]
  expect lines(tab, :parallel) == ["c ∞ → 0"]
  expect lines(tab, :signs) == ["b −1/2 → k < 0"]
  expect lines(tab, :fractions) == ["a 3/2 × 2 = 3", "b −2 × 2 = −4", "c 0 × 2 = 0"]
  expect tab.texts(css(".crossing text")) == ["2/3", "−1/2"]
}

test "there's help only for the steps that the question needs" {
  tab = open_tab("/?name=1,1/2,1")
  expect helped(tab) == ["Crossings", "Reciprocals"]
  answer(tab, "1 2 1")
  expect pips(tab) == [1, 1, 0, 0, 0]
  expect tab.texts(css(".news"))
    == ["Crossings: next time, you do the working.", "Reciprocals: next time, you do the working."]
}

test "a hinted step has blanks, which are ticked when they're right" {
  tab = open_with([1, 3, 2, 4, 4], "/?name=2/3,-1/2,inf")
  expect helped(tab) == ["Crossings", "Reciprocals", "Parallel axes"]
  expect tab.count(css(".line")) == 0 and tab.count(css(".crossing text")) == 0
  tab.type("Crossings, b", "1/2")
  tab.type("Reciprocals, a", "2/3")
  expect tab.count(css(".tick")) == 0
  tab.type("Crossings, b", "-1/2")
  tab.type("Crossings, c", "inf")
  tab.type("Reciprocals, a", "3/2")
  expect tab.count(css(".tick")) == 3 and pips(tab) == [1, 3, 2, 4, 4]

  answer(tab, "3 -4 0")
  expect tab.texts(css(".news")) == ["Reciprocals: mastered, so that help is gone."]
  tab.click("Name")
  tab.click("Next plane")
  expect tab.value("Crossings, b") == "" and not helped(tab).has("Reciprocals")
  expect tab.count(css(".news")) == 0
}

test "mastered help is gone, and a relapse brings back that step's alone" {
  tab = open_with([4, 4, 4, 4, 4], "/?name=1,-1/2,inf")
  expect helped(tab).is_empty() and tab.is_visible(css(".unaided"))
  answer(tab, "1 2 0")
  expect helped(tab) == ["Signs"] and lines(tab, :signs) == ["b −1/2 → k < 0"]
  expect tab.texts(css(".meter small"))
    == ["Mastered", "Mastered", "Mastered", "Worked for you", "Mastered"]
  answer(tab, "1 -2 0")
  expect pips(tab) == [4, 4, 4, 0, 4]
  tab.reload()
  expect helped(tab) == ["Signs"] and pips(tab) == [4, 4, 4, 0, 4]
}

test "crossings that are typed as indices bring back the working for reciprocals" {
  tab = open_with([4, 4, 4, 4, 4], "/?name=1/2,1/2,inf")
  answer(tab, "1/2 1/2 0")
  expect remarks(tab) == [
    "Skipped reciprocals. Your numbers follow the crossings themselves. Turn each one upside down first.",
  ]
  expect pips(tab) == [4, 0, 4, 4, 4] and helped(tab) == ["Reciprocals"]
  expect lines(tab, :reciprocals) == ["a 1/2 → 2", "b 1/2 → 2"]
  tab.click("Record")
  expect tab.texts(css(".tally div")) == [
    "Wrong crossing 0",
    "Skipped reciprocals 1",
    "Mishandled parallel axis 0",
    "Lost sign 0",
    "Fractions not cleared 0",
  ]
}

test "copied crossings are skipped reciprocals, as fractions or as decimals" {
  (crossings, typed) = each(("2/3,inf,2/3", "2/3 0 2/3"), ("1/2,inf,inf", "0,5 0 0"))
  tab = open_with([4, 4, 4, 4, 4], "/?name={crossings}")
  answer(tab, typed)
  expect tab.texts(css(".feedback strong")) == ["Skipped reciprocals."]
  expect pips(tab) == [4, 0, 4, 4, 4]
}

test "thirds that are copied as rounded decimals are skipped reciprocals alone" {
  (crossings, typed) = each(
    ("1/3,1/3,inf", "0,33 0,33 0"),
    ("1/3,1/2,1", "0.333 0.5 1"),
    ("1/3,1/2,1", "0.33 0.5 1"),
    ("2/3,-1,inf", "0.66 −1 0"),
  )
  tab = open_with([4, 4, 4, 4, 4], "/?name={crossings}")
  answer(tab, typed)
  expect tab.texts(css(".feedback strong")) == ["Skipped reciprocals."]
  expect pips(tab) == [4, 0, 4, 4, 4] and helped(tab) == ["Reciprocals"]
  expect not lines(tab, :reciprocals).is_empty()
}

test "a lost sign is named beside a rounded copy" {
  tab = open_with([4, 4, 4, 4, 4], "/?name=2/3,-1,inf")
  answer(tab, "0.67 1 0")
  expect tab.texts(css(".feedback strong")) == ["Skipped reciprocals.", "Lost sign."]
  expect pips(tab) == [4, 0, 4, 0, 4]
}

test "a decimal that's further from its crossing is still a fraction that wasn't cleared" {
  (crossings, typed) =
    each(("1/3,1/3,inf", "0.3 0.3 0"), ("1/3,1/3,inf", "0.32 0.32 0"), ("2/3,-1,inf", "1.5 −1 0"))
  tab = open_with([4, 4, 4, 4, 4], "/?name={crossings}")
  answer(tab, typed)
  expect tab.texts(css(".feedback strong")) == ["Fractions not cleared."]
  expect pips(tab) == [4, 4, 4, 4, 0]
}

test "other mistakes are named beside copied crossings" {
  tab = open_with([4, 4, 4, 4, 4], "/?name=-1/3,1/3,inf")
  answer(tab, "1/3 1/3 inf")
  expect tab.texts(css(".feedback strong"))
    == ["Skipped reciprocals.", "Mishandled parallel axis.", "Lost sign."]
  expect pips(tab) == [4, 0, 0, 0, 4]
}

test "fractions that aren't the crossings bring back the working for whole numbers" {
  (crossings, typed) = each(("2/3,inf,2/3", "3/2 0 3/2"), ("1,1/2,1", "1/2 1 1/2"))
  tab = open_with([4, 4, 4, 4, 4], "/?name={crossings}")
  answer(tab, typed)
  expect tab.texts(css(".feedback strong")) == ["Fractions not cleared."]
  expect pips(tab) == [4, 4, 4, 4, 0]
}

test "a mistake at a step that the question doesn't need is worked out, there and on a later one" {
  (typed, name, step) = each(
    ("1/2 1 1/2", "Fractions not cleared.", Step.fractions),
    ("1 2 0", "Mishandled parallel axis.", Step.parallel),
    ("1 -2 1", "Lost sign.", Step.signs),
  )
  tab = open_with([4, 4, 4, 4, 4], "/?name=1,1/2,1")
  answer(tab, typed)
  expect tab.texts(css(".feedback strong")) == [name] and not tab.is_visible(css(".unaided"))
  expect tab.count(css(".step")) == 1 and not lines(tab, step).is_empty()
  expect pips(tab) == Step.all.map(it => if it == step { 0 } else { 4 })

  answer(tab, "1 2 1")
  tab.click("Name")
  tab.click("Next plane")
  expect tab.count(css(".step")) == 1 and not lines(tab, step).is_empty()
}

test "the working for a stray 0 or minus shows that the plane has none" {
  tab = open_with([4, 4, 4, 4, 4], "/?name=1,1/2,1")
  answer(tab, "1 -2 0")
  expect lines(tab, :parallel) == ["a 1 → h ≠ 0", "b 1/2 → k ≠ 0", "c 1 → l ≠ 0"]
  expect lines(tab, :signs) == ["a 1 → h > 0", "b 1/2 → k > 0", "c 1 → l > 0"]

  tab.visit("/?build=1,2,3")
  expect helped(tab).is_empty()
  build(tab, "1 1/2 inf")
  expect lines(tab, :parallel) == ["a 1 → a ≠ ∞", "b 2 → b ≠ ∞", "c 3 → c ≠ ∞"]

  tab.visit("/?build=1,2,0")
  build(tab, "1 -1/2 inf")
  expect lines(tab, :signs) == ["a 1 → a > 0", "b 2 → b > 0"]
}

test "a wrong crossing is explained, and brings back the crossings in the picture too" {
  tab = open_with([4, 4, 4, 4, 4], "/?name=1,1/2,1")
  expect tab.count(css(".crossing text")) == 0
  answer(tab, "1 3 1")
  expect remarks(tab) == [
    "Wrong crossing. Those indices have another tilt. Read again where the plane meets each axis.",
  ]
  expect pips(tab) == [0, 4, 4, 4, 4] and lines(tab, :crossings) == ["a 1", "b 1/2", "c 1"]
  expect tab.texts(css(".crossing text")) == ["1", "1/2", "1"]
}

test "an answer that needs no reciprocals is right, but doesn't move that step on" {
  tab = open_with([2, 2, 2, 2, 2], "/?name=1/2,1/2,inf")
  answer(tab, "1 1 0")
  expect verdict(tab) == "Right: (1 1 0)" and pips(tab) == [2, 2, 3, 2, 2]
}

test "an answer that's right with the bottoms just dropped doesn't move Whole numbers on" {
  // The reciprocals are 3/2, 3/2 and 0.
  tab = open_with([4, 4, 4, 4, 3], "/?name=2/3,2/3,inf")
  answer(tab, "3 3 0")
  expect verdict(tab) == "Right: (3 3 0)" and pips(tab) == [4, 4, 4, 4, 3]
}

test "the last step to be mastered is celebrated" {
  tab = open_with([4, 4, 4, 3, 4], "/?name=1,-1/2,inf")
  answer(tab, "1 -2 0")
  expect tab.texts(css(".news")).last()
    == "All five steps are mastered. You can name planes unaided!"
}

test "Show me works out every step, and changes no streak" {
  tab = open_with([4, 3, 2, 1, 4], "/?name=1,-1/2,inf")
  tab.click("Show me")
  expect tab.count(css(".step.worked")) == 4 and pips(tab) == [4, 3, 2, 1, 4]
}

test "two tabs add to the same progress" {
  first = open_with([2, 2, 2, 2, 2], "/?name=1,-1,1")
  second = open_tab("/?name=1,1,inf")
  answer(first, "1 1 1")
  answer(second, "1 1 0")
  expect pips(first) == [2, 2, 3, 0, 2] and pips(second) == [2, 2, 3, 0, 2]
}

test "saved progress that makes no sense is a fresh start" {
  expect pips(open_with([9, -1, 4, 4, 4], "/?name=1,1,1")) == [0, 0, 0, 0, 0]
}

test "help still returns when the browser's storage is full" {
  tab = open_with([4, 4, 4, 4, 4], "/?name=1,-1/2,inf")
  tab.set_storage_full(true)
  answer(tab, "1 2 0")
  expect helped(tab) == ["Signs"]
}
