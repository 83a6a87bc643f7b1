import test_tabs { open_tab }

with test_tabs

test "the sign button adds a minus, and takes it away" {
  tab = open_tab("/?name=1,-1/2,inf")
  tab.type("k", "2")
  tab.click("Change the sign of k")
  expect tab.value("k") == "-2"
  tab.click("Change the sign of k")
  expect tab.value("k") == "2"
}
