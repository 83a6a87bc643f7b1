import test_tabs { BrowserTab, css, open_tab }
import ./bank
import ./second_press { Layout }
import ./student { NoLayout, answer, open_with, pips, verdict }

with test_tabs, Layout = NoLayout {}

fn says_only_by_naming(tab: BrowserTab) -> Bool {
  tab.is_visible("Whole numbers is practiced only by naming planes.")
}

test "Build says that it can't master Whole numbers" {
  tab = open_with([4, 4, 4, 4, 0], "/")
  expect not says_only_by_naming(tab)
  tab.click("Build")
  expect says_only_by_naming(tab)
  tab.click(each("Both", "Name"))
  expect not says_only_by_naming(tab)
}

test "it doesn't once that step is mastered" {
  tab = open_with([4, 4, 4, 4, 4], "/")
  tab.click("Build")
  expect not says_only_by_naming(tab)
}

test "it says so in French" {
  tab = open_tab("/?lang=fr")
  tab.click("Tracer")
  expect tab.texts(css(".only-naming"))
    == ["L’étape Entiers ne se travaille qu’en nommant des plans."]
}

// This goes by the questions that there are, and not by which step is known to be left out.
test "each meter has a note just when a step is left that the chosen questions can't move on" {
  (label, left_out) =
    each(("Both", none), ("Name", some(Direction.building)), ("Build", some(Direction.naming)))
  weak = each(Step.all)
  questions = Direction.all.filter(it => it != left_out).flat_map(it => bank.questions(it))
  is_stuck = not questions.any(question => question.tests(weak))
  tab = open_with(Step.all.map(step => if step == weak { mastery - 1 } else { mastery }), "/")
  tab.click(label)
  for screen in ["Practice", "Record"] {
    tab.click(screen)
    expect says_only_by_naming(tab) == is_stuck
  }
}

test "an answer that needs no reciprocals is right, but doesn't move that step on" {
  tab = open_with([2, 2, 2, 2, 2], "/?name=1/2,1/2,inf")
  answer(tab, "1 1 0")
  expect verdict(tab) == "Right: (1 1 0)" and pips(tab) == [2, 2, 3, 2, 2]
}

test "an answer that's right with the bottoms just dropped doesn't move Whole numbers on" {
  // The reciprocals are 3/2, 3/2 and 0.
  tab = open_with([4, 4, 4, 4, 3], "/?name=2/3,2/3,inf")
  answer(tab, "3 3 0")
  expect verdict(tab) == "Right: (3 3 0)" and pips(tab) == [4, 4, 4, 4, 3]
}

test "the last step to be mastered is celebrated" {
  tab = open_with([4, 4, 4, 3, 4], "/?name=1,-1/2,inf")
  answer(tab, "1 -2 0")
  expect tab.texts(css(".news")).last()
    == "All five steps are mastered. You can name planes unaided!"
}
