import test_tabs { css, open_tab }
import ./samples { four_questions, issued_code }
import ./second_press { Layout }
import ./student { NoLayout, helped, lines, open_with, result_shown, sit }

with test_tabs, Layout = NoLayout {}

test "choosing a question shows its picture and full working, whatever the meter says" {
  tab = open_with([4, 4, 4, 4, 4], "/?sheet={four_questions}")
  sit(tab, "Awa", ["3 -2 0", "", "2 -3 1"])
  expect helped(tab) == ["Crossings", "Reciprocals", "Parallel axes", "Signs", "Whole numbers"]
  expect tab.texts(css(".crossing text")) == ["2/3", "−1"] and tab.count(css(".rival")) == 0
  tab.click(css(".marks li:nth-child(2) button"))
  expect lines(tab, :crossings) == ["a 1", "b −1/2", "c 1"]
  expect tab.texts(css(".crossing text")) == ["1", "−1/2", "1"]
  tab.click(css(".marks li:nth-child(3) button"))
  expect helped(tab) == ["Crossings", "Reciprocals", "Signs"] and tab.count(css(".rival")) == 1
  expect tab.texts(css(".solution strong")) == ["Lost sign."]
}

test "a result outranks a worksheet in the address, and offers no New student" {
  tab = open_tab("/?sheet=b1,1,0&result={issued_code}")
  expect result_shown(tab)
    == ["Awa", "1 of 2", "Lost sign | (1 2 0) | (1 −2 0)", "✓ Correct | 1, −1/2, 1 | 1, −1/2, 1"]
  expect not tab.is_visible("Your name") and not tab.is_visible("New student")
}
