import test_tabs { open_tab }
import ./student { typed }

with test_tabs

test "the sign button adds a minus, and takes it away" {
  tab = open_tab("/?name=1,-1/2,inf")
  tab.type("k", "2")
  tab.click("Change the sign of k")
  expect tab.value("k") == "-2"
  tab.click("Change the sign of k")
  expect tab.value("k") == "2"
}

test "it takes an empty field, a plus or either minus, and leaves the focus in its field" {
  tab = open_tab("/?name=1,-1/2,inf")
  tab.type("k", "+2")
  tab.type("l", "−3")
  for index in ["h", "k", "l"] { tab.click("Change the sign of {index}") }
  expect typed(tab) == ["-", "-2", "3"] and tab.is_focused("l")
}
