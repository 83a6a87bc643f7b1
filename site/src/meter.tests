import test_tabs { BrowserTab, css, open_tab }
import ./student { open_with }

with test_tabs

fn says_only_by_naming(tab: BrowserTab) -> Bool {
  tab.is_visible("Whole numbers is practiced only by naming planes.")
}

test "Build says that it can't master Whole numbers" {
  tab = open_with([4, 4, 4, 4, 0], "/")
  expect not says_only_by_naming(tab)
  tab.click("Build")
  expect says_only_by_naming(tab)
  tab.click(each("Both", "Name"))
  expect not says_only_by_naming(tab)
}

test "it doesn't once that step is mastered" {
  tab = open_with([4, 4, 4, 4, 4], "/")
  tab.click("Build")
  expect not says_only_by_naming(tab)
}

test "it says so in French" {
  tab = open_tab("/?lang=fr")
  tab.click("Tracer")
  expect tab.texts(css(".only-naming"))
    == ["L’étape Entiers ne se travaille qu’en nommant des plans."]
}
