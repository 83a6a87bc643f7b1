// How Practice marks an answer, and goes from one question to the next.
import test_tabs { BrowserTab, css, open_tab }
import ./student { answer, build, lines, open_with, pips, remarks, verdict }

with test_tabs

// The answer is (1 -2 0).
fn open_naming() -> BrowserTab { open_tab("/?name=1,-1/2,inf") }

test "a right answer is shown with its bar, and leads to a fresh question" {
  tab = open_naming()
  answer(tab, "1 -2 0")
  expect verdict(tab) == "Right: (1 −2 0)" and remarks(tab).is_empty()
  expect tab.texts(css(".feedback .barred")) == ["−2"]
  tab.click("Name")
  tab.click("Next plane")
  expect tab.is_visible("Question 2") and verdict(tab) == ""
  expect tab.value("h") == "" and tab.is_focused("h")
}

test "a parallel plane is accepted, and the usual answer is shown" {
  tab = open_naming()
  answer(tab, "-2 4 0")
  expect verdict(tab) == "Right: (−2 4 0)"
  expect remarks(tab) == ["Any parallel plane counts. The usual answer is (1 −2 0)."]
}

test "a parallel plane is accepted when it's built, even on the other side of the origin" {
  tab = open_tab("/?build=1,-2,0")
  build(tab, each("-2 1 inf", "2/3 -1/3 inf"))
  expect remarks(tab) == ["Any parallel plane counts. The usual answer is 1, −1/2, ∞."]
}

test "each mistake is named, and the student can try again" {
  tab = open_naming()
  answer(tab, "2 -1 0")
  expect verdict(tab) == "Not yet: (2 −1 0)"
  expect tab.texts(css(".feedback strong")) == ["Skipped reciprocals."]
  answer(tab, "1 2 0")
  expect tab.texts(css(".feedback strong")) == ["Lost sign."]
  answer(tab, "1 -2 inf")
  expect remarks(tab) == ["Mishandled parallel axis. The plane never meets c, so that index is 0."]
  answer(tab, "0 -2 0")
  expect remarks(tab) == ["Mishandled parallel axis. The plane does meet a, so that index isn’t 0."]
  answer(tab, "1 -2 0")
  expect verdict(tab) == "Right: (1 −2 0)"
}

test "all three mistakes are recognized in a built plane, and their working returns" {
  tab = open_with([4, 4, 4, 4, 4], "/?build=1,-2,0")
  build(tab, "1 2 0")
  expect remarks(tab) == [
    "Skipped reciprocals. Your crossings follow the indices themselves. A larger index means a nearer crossing.",
    "Mishandled parallel axis. The index for c is 0, so that crossing is at ∞.",
    "Lost sign. A crossing is on the wrong side of O. Each one has the sign of its own index.",
  ]
  expect pips(tab) == [4, 0, 0, 0, 4] and tab.count(css(".target")) == 0
  expect lines(tab, :reciprocals) == ["a 1 → 1", "b −2 → −1/2"]
  expect lines(tab, :parallel) == ["c 0 → ∞"]
  expect lines(tab, :signs) == ["b −2 → b < 0"]
}

test "an entry that's half filled, or isn't a plane, isn't marked" {
  tab = open_naming()
  answer(tab, "1 -2")
  expect tab.texts(css(".notice")) == ["Fill in all three indices."]
  answer(tab, "1 -2 x")
  expect tab.texts(css(".notice")) == ["Write each index as a small number, such as 2 or -1."]
  answer(tab, "0 0 0")
  expect tab.texts(css(".notice")) == ["(0 0 0) isn’t a plane, since every plane meets some axis."]
  expect verdict(tab) == ""
  tab.type("h", "1")
  expect tab.count(css(".notice")) == 0
}

test "checking before anything has moved isn't a relapse" {
  tab = open_with([4, 4, 4, 4, 4], "/?build=1,-2,0")
  tab.click("Check")
  expect tab.texts(css(".notice")) == ["Move the crossings first."] and pips(tab) == [4, 4, 4, 4, 4]
}

test "Show me gives the solution, and ends the question" {
  tab = open_naming()
  tab.click("Show me")
  expect verdict(tab) == "Solution: (1 −2 0)" and not tab.is_visible("Check")
  expect not tab.address().contains("name=")
}

test "Show me puts the plane where it belongs" {
  tab = open_tab("/?build=1,-2,0")
  tab.click("Show me")
  expect verdict(tab) == "Solution: 1, −1/2, ∞" and tab.texts(css(".handle")) == ["1", "−1/2", "∞"]
}

test "questions go each way in turn, and the handles start afresh" {
  tab = open_tab("/?build=1,-2,0")
  build(tab, "1 -1/2 inf")
  tab.click("Next plane")
  expect tab.is_visible("Name this plane")
  tab.click("Show me")
  tab.click("Next plane")
  expect tab.texts(css(".handle")) == ["2/3", "2/3", "2/3"] and tab.is_focused("Crossing on a")
}

test "a student can keep to one direction" {
  tab = open_tab("/?name=1,1/2,1")
  tab.type("h", "1")
  tab.click("Name")
  expect tab.value("h") == "1"
  tab.click("Build")
  for _ in 0..3 {
    expect tab.count(css(".slider")) == 3
    tab.click("Show me")
    tab.click("Next plane")
  }
}

test "a double click on Next doesn't check the new question" {
  tab = open_naming()
  answer(tab, "1 -2 0")
  tab.double_click("Next plane")
  expect tab.is_visible("Question 2") and tab.count(css(".notice")) == 0 and verdict(tab) == ""
}

test "Enter checks and then moves on, but not while it's held down" {
  tab = open_naming()
  answer(tab, "1 -2")
  tab.type("l", "0")
  tab.key_down("enter")
  tab.key_repeat("enter")
  tab.key_up("enter")
  expect verdict(tab) == "Right: (1 −2 0)"
  tab.press("enter")
  expect tab.is_visible("Question 2")
}

test "the focus stays on Build, and then on Name, as each opens its kind of question" {
  tab = open_tab("/?name=1,1/2,1")
  tab.press_in("Build", "enter")
  expect tab.has_text(css("h2"), "Build the plane") and tab.is_focused("Build")
  tab.press_in("Name", "enter")
  expect tab.is_visible("Name this plane") and tab.is_focused("Name")
}

test "each kind of question keeps the focus when it's chosen, whatever was open" {
  tab = open_tab(each("/?name=1,1/2,1", "/?build=1,-2,0"))
  if each(false, true) { tab.click("Show me") }
  key = each("enter", "space")
  for label in [each("Both", "Name", "Build"), "Build", "Name", "Name", "Both", "Build"] {
    tab.press_in(label, key)
    expect tab.is_focused(label) and tab.attribute(label, "aria-pressed") == "true"
  }
}

test "nothing of an unfinished entry is left when the kind of question changes" {
  tab = open_naming()
  if each(false, true) { tab.type("h", "7") }
  tab.click("Check")
  expect tab.count(css(".notice")) == 1
  tab.click("Build")
  expect tab.count(css(".notice")) == 0
  tab.click("Name")
  expect tab.value("h") == ""
}
