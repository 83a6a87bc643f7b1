import test_tabs { BrowserTab, css, open_tab }
import ./student { answer, build, new_student, pips }

with test_tabs

fn after_four_questions() -> BrowserTab {
  tab = open_tab("/?name=1,-1/2,inf")
  answer(tab, "2 1 0")
  answer(tab, "2 1 0")
  answer(tab, "1 -2 0")
  tab.visit("/?build=1,-1,3")
  build(tab, "1 1 1/3")
  tab.click("Show me")
  tab.visit("/?build=0,0,1")
  tab.click("Show me")
  tab.visit("/?name=1,1/2,1")
  answer(tab, "2 4 2")
  tab.click("Record")
  tab
}

test "the record has each question once, by its first try" {
  tab = after_four_questions()
  expect tab.texts(css("h2")) == ["1 of the last 4 right at the first try"]
  expect tab.texts(css(".tally div")) == [
    "Wrong crossing 0",
    "Skipped reciprocals 1",
    "Mishandled parallel axis 0",
    "Lost sign 2",
    "Fractions not cleared 0",
  ]
  expect tab.texts(css("tbody tr")) == [
    "(1 2 1) Name ✓ Correct",
    "(0 0 1) Build Solution shown",
    "(1 −1 3) Build Lost sign",
    "(1 −2 0) Name Skipped reciprocals · Lost sign",
  ]
}

test "starting over asks first, and then erases everything" {
  tab = after_four_questions()
  new_student(tab, is_sure: false)
  expect pips(tab) == [1, 1, 0, 0, 0]
  new_student(tab)
  expect pips(tab) == [0, 0, 0, 0, 0] and tab.texts(css("h2")) == ["No questions yet"]
  expect tab.is_visible("The questions that you answer will be listed here.")
  tab.click("Practice")
  expect tab.is_visible("Question 1") and tab.value("h") == ""
}
