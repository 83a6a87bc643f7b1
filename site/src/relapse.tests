// Which mistakes the page names in a wrong answer, and which steps those set back.
import test_tabs { css }
import ./progress { Step }
import ./second_press { Layout }
import ./student { NoLayout, answer, helped, lines, open_with, pips, remarks }

with test_tabs, Layout = NoLayout {}

test "mastered help is gone, and a relapse brings back that step's alone" {
  tab = open_with([4, 4, 4, 4, 4], "/?name=1,-1/2,inf")
  expect helped(tab).is_empty() and tab.is_visible(css(".unaided"))
  answer(tab, "1 2 0")
  expect helped(tab) == ["Signs"] and lines(tab, :signs) == ["b −1/2 → k < 0"]
  expect tab.texts(css(".meter small"))
    == ["Mastered", "Mastered", "Mastered", "Worked for you", "Mastered"]
  answer(tab, "1 -2 0")
  expect pips(tab) == [4, 4, 4, 0, 4]
  tab.reload()
  expect helped(tab) == ["Signs"] and pips(tab) == [4, 4, 4, 0, 4]
}

test "a wrong crossing is explained, and brings back the crossings in the picture too" {
  tab = open_with([4, 4, 4, 4, 4], "/?name=1,1/2,1")
  expect tab.count(css(".crossing text")) == 0
  answer(tab, "1 3 1")
  expect remarks(tab) == [
    "Wrong crossing. Those indices have another tilt. Read again where the plane meets each axis.",
  ]
  expect pips(tab) == [0, 4, 4, 4, 4] and lines(tab, :crossings) == ["a 1", "b 1/2", "c 1"]
  expect tab.texts(css(".crossing text")) == ["1", "1/2", "1"]
}

test "crossings that are typed as indices bring back the working for reciprocals" {
  tab = open_with([4, 4, 4, 4, 4], "/?name=1/2,1/2,inf")
  answer(tab, "1/2 1/2 0")
  expect remarks(tab) == [
    "Skipped reciprocals. Your numbers follow the crossings themselves. Turn each one upside down first.",
  ]
  expect pips(tab) == [4, 0, 4, 4, 4] and helped(tab) == ["Reciprocals"]
  expect lines(tab, :reciprocals) == ["a 1/2 → 2", "b 1/2 → 2"]
  tab.click("Record")
  expect tab.texts(css(".tally div")) == [
    "Wrong crossing 0",
    "Skipped reciprocals 1",
    "Mishandled parallel axis 0",
    "Lost sign 0",
    "Fractions not cleared 0",
  ]
}

test "copied crossings are skipped reciprocals, as fractions or as decimals" {
  (crossings, typed) = each(("2/3,inf,2/3", "2/3 0 2/3"), ("1/2,inf,inf", "0,5 0 0"))
  tab = open_with([4, 4, 4, 4, 4], "/?name={crossings}")
  answer(tab, typed)
  expect tab.texts(css(".feedback strong")) == ["Skipped reciprocals."]
  expect pips(tab) == [4, 0, 4, 4, 4]
}

test "thirds that are copied as rounded decimals are skipped reciprocals alone" {
  (crossings, typed) = each(
    ("1/3,1/3,inf", "0,33 0,33 0"),
    ("1/3,1/2,1", "0.333 0.5 1"),
    ("1/3,1/2,1", "0.33 0.5 1"),
    ("2/3,-1,inf", "0.66 −1 0"),
  )
  tab = open_with([4, 4, 4, 4, 4], "/?name={crossings}")
  answer(tab, typed)
  expect tab.texts(css(".feedback strong")) == ["Skipped reciprocals."]
  expect pips(tab) == [4, 0, 4, 4, 4] and helped(tab) == ["Reciprocals"]
  expect not lines(tab, :reciprocals).is_empty()
}

test "a lost sign is named beside a rounded copy" {
  tab = open_with([4, 4, 4, 4, 4], "/?name=2/3,-1,inf")
  answer(tab, "0.67 1 0")
  expect tab.texts(css(".feedback strong")) == ["Skipped reciprocals.", "Lost sign."]
  expect pips(tab) == [4, 0, 4, 0, 4]
}

test "a decimal that's further from its crossing is still a fraction that wasn't cleared" {
  (crossings, typed) =
    each(("1/3,1/3,inf", "0.3 0.3 0"), ("1/3,1/3,inf", "0.32 0.32 0"), ("2/3,-1,inf", "1.5 −1 0"))
  tab = open_with([4, 4, 4, 4, 4], "/?name={crossings}")
  answer(tab, typed)
  expect tab.texts(css(".feedback strong")) == ["Fractions not cleared."]
  expect pips(tab) == [4, 4, 4, 4, 0]
}

test "other mistakes are named beside copied crossings" {
  tab = open_with([4, 4, 4, 4, 4], "/?name=-1/3,1/3,inf")
  answer(tab, "1/3 1/3 inf")
  expect tab.texts(css(".feedback strong"))
    == ["Skipped reciprocals.", "Mishandled parallel axis.", "Lost sign."]
  expect pips(tab) == [4, 0, 0, 0, 4]
}

test "fractions that aren't the crossings bring back the working for whole numbers" {
  (crossings, typed) = each(("2/3,inf,2/3", "3/2 0 3/2"), ("1,1/2,1", "1/2 1 1/2"))
  tab = open_with([4, 4, 4, 4, 4], "/?name={crossings}")
  answer(tab, typed)
  expect tab.texts(css(".feedback strong")) == ["Fractions not cleared."]
  expect pips(tab) == [4, 4, 4, 4, 0]
}

test "a mistake at a step that the question doesn't need is worked out, there and on a later one" {
  (typed, name, step) = each(
    ("1/2 1 1/2", "Fractions not cleared.", Step.fractions),
    ("1 2 0", "Mishandled parallel axis.", Step.parallel),
    ("1 -2 1", "Lost sign.", Step.signs),
  )
  tab = open_with([4, 4, 4, 4, 4], "/?name=1,1/2,1")
  answer(tab, typed)
  expect tab.texts(css(".feedback strong")) == [name] and not tab.is_visible(css(".unaided"))
  expect tab.count(css(".step")) == 1 and not lines(tab, step).is_empty()
  expect pips(tab) == Step.all.map(it => if it == step { 0 } else { 4 })

  answer(tab, "1 2 1")
  tab.click("Name")
  tab.click("Next plane")
  expect tab.count(css(".step")) == 1 and not lines(tab, step).is_empty()
}
