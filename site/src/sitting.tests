import test_tabs { css, open_tab, role }
import ./samples { four_questions, thirteen }
import ./second_press { Layout }
import ./student { NoLayout, enter, open_with, saved_progress_and_record, sign, start_over, typed }

with test_tabs, Layout = NoLayout {}

const link = "/?sheet={four_questions}"

test "a link that breaks a rule names the first question at fault, and leads on to Practice" {
  (query, reason) = each(
    ("n1,1,1;n0,1,1", "Question 2 can’t be asked."),
    ("n1,-1/2,inf;b1,1,0;b-1,2,0", "Question 3 is parallel to question 1."),
    (thirteen.join(";"), "Question 13 is one too many, since a worksheet has at most 12."),
    ("", "Question 1 can’t be asked."),
    ("%FF&build=1,-2,0", "Question 1 can’t be asked."),
  )
  tab = open_tab("/?sheet={query}")
  expect tab.texts(role(:alert)) == [reason] and not tab.is_visible("Your name")
  tab.click(each("Go on to Practice", "Practice"))
  expect tab.texts(css("h2")) == ["Name this plane"] and tab.address() == "/"
}

test "a worksheet outranks a link to one question, and needs a name" {
  tab = open_tab("{link}&name=1,1,1")
  expect tab.texts(css("h2")) == ["A worksheet of 4 questions"] and tab.count(role(:tab)) == 0
  sign(tab, each("", "   ", "x".repeat(41)))
  expect tab.texts(role(:alert)) == ["Give a name of 1 to 40 characters."]
  sign(tab, "è".repeat(40))
  expect tab.is_visible("Question 1 of 4")
}

test "there's no help or verdict and no other screen, and neither progress nor Record changes" {
  tab = open_with([0, 0, 1, 1, 4], "/?name=2/3,-1,inf")
  expect tab.count(css(".crossing text")) == 2 and tab.is_visible("Show me")
  before = saved_progress_and_record(tab)
  tab.visit(link)
  sign(tab, "Awa")
  for i, entry in ["3 2 0", "1 -1/2 1", "2 3 1", "1 1 1/2"] {
    enter(tab, i + 1, entry)
    expect tab.count(css(".step, .target, .crossing text, .rival, .sibling, .feedback")) == 0
    expect tab.count(css(".summary, .meter, .news, .link-note, [role=tab]")) == 0
    expect not tab.is_visible("Show me") and not tab.is_visible("Check")
    tab.click("Next question")
  }

  expect tab.is_visible("Question 1 of 4") and tab.is_focused("h")
  expect saved_progress_and_record(tab) == before
}

test "the name and entries survive leaving, a reload and a change of language" {
  tab = open_tab(link)
  sign(tab, "Awa N'Diaye & Sène; #2")
  enter(tab, 1, "3 2 0")
  tab.click("Change the sign of k")
  enter(tab, 3, "4 x")
  enter(tab, 2, "1 1/2 inf")
  match each("leave", "reload", "language") {
    "leave" => {
      tab.click("Leave")
      expect tab.is_visible("Show me") and tab.count(role(:tab)) > 0
      tab.back()
    }
    "reload" => tab.reload()
    else => {
      tab.click("Français")
      expect tab.is_visible("Question 1 sur 4")
      tab.click("English")
    }
  }

  expect tab.texts(css(".student")) == ["Awa N'Diaye & Sène; #2"]
  expect typed(tab) == ["3", "-2", "0"] and tab.texts(css(".answered")) == ["1", "2"]
  tab.click("Question 2, Answered")
  expect tab.texts(css(".handle")) == ["1", "1/2", "∞"]
  tab.click("Question 3, Unanswered")
  expect typed(tab) == ["4", "x", ""] and tab.texts(css(".state")) == ["Unanswered"]
}

test "two tabs share a worksheet's entries, and the same questions in another order don't" {
  first = open_tab("/?sheet=n1/2,1,1;b1,1,0")
  second = open_tab("/?sheet=n0.5,1,1;b1,1,0")
  sign(first, "Awa")
  first.type("h", "2")
  second.type("k", "1")
  expect typed(first) == ["2", "1", ""] and typed(second) == typed(first)
  second.visit("/?sheet=b1,1,0;n1/2,1,1")
  expect second.is_visible("Your name")
}

test "New student erases a worksheet that's been started" {
  tab = open_tab(link)
  sign(tab, "Awa")
  enter(tab, 1, "3 2 0")
  tab.click("Leave")
  start_over(tab)
  tab.visit(link)
  sign(tab, "Moussa")
  expect typed(tab) == ["", "", ""]
}
