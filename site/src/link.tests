import test_tabs { css, open_tab }
import ./samples { plane_at }
import ./student { lines }

expect linked_question(:naming, "1,-1/2,inf")?.plane == plane_at("1 -1/2 inf")
expect linked_question(:building, "1,-2,0")?.plane == plane_at("1 -1/2 inf")
expect linked_question(:naming, each("", "1,1", "0,1,1", "1/7,1,1", "x,1,1", "inf,inf,inf")) is none
expect linked_question(:building, each("0,0,0", "4,1,1", "1/2,1,1", "1,inf,1")) is none

expect link_to(:naming, plane_at("1 -1/2 inf")) == "1,-1/2,inf"
expect link_to(:building, plane_at("2 -1 inf")) == "1,-2,0"
expect link_to(:naming, plane_at("2 -1 inf")) is none

test "if both set a question, `name` outranks `build`, with no notice" with test_tabs {
  tab = open_tab(each("/?name=1,1/2,1&build=1,-2,0", "/?build=1,-2,0&name=1,1/2,1"))
  expect tab.texts(css("h2")) == ["Name this plane"] and tab.count(css(".link-note")) == 0
  expect lines(tab, :crossings) == ["a 1", "b 1/2", "c 1"]
}
