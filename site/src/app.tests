import test_tabs { css, open_tab }
import ./student

with test_tabs

test "the drill can be done in French, with the same progress" {
  tab = open_tab("/?name=1,1/2,1")
  student.answer(tab, "1 2 1")
  tab.click("Français")
  expect tab.is_visible("Nommez ce plan") and student.pips(tab) == [1, 1, 0, 0, 0]
  tab.visit("/?lang=fr&name=1,-1,1")
  for index in ["h", "k", "l"] { tab.type(index, "1") }
  tab.click("Vérifier")
  expect tab.texts(css(".feedback strong")) == ["Signe perdu."]
  tab.click("English")
  expect tab.is_visible("Name this plane")
}
