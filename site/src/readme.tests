// README.md's two examples, step by step. Change both together.
import test_tabs { css, open_tab }
import ./student { answer, hand_in, lines, result_shown, sign, slide, type_indices, verdict }

with test_tabs

test "a beginner names a plane from its link" {
  tab = open_tab("/?name=2/3,-1,inf")
  expect lines(tab, :crossings) == ["a 2/3", "b −1", "c ∞"]
  expect lines(tab, :fractions) == ["a 3/2 × 2 = 3", "b −1 × 2 = −2", "c 0 × 2 = 0"]
  if each(true, false) {
    answer(tab, "3 -2 0")
    expect verdict(tab) == "Right: (3 −2 0)" and tab.texts(css(".feedback .barred")) == ["−2"]
  } else {
    answer(tab, "3 2 0")
    expect tab.texts(css(".feedback strong")) == ["Lost sign."] and tab.count(css(".rival")) == 1
  }
}

test "a worksheet goes from its link to Class" {
  tab = open_tab("/?sheet=n1,-1/2,inf;b1,-2,1")
  sign(tab, "Awa")
  type_indices(tab, "1 2 0")
  tab.click("Next question")
  slide(tab, "1 -1/2 1")
  hand_in(tab)
  expect result_shown(tab)[1] == "1 of 2" and tab.texts(css(".outcome"))[0] == "Lost sign"
  tab.click("Copy link")
  tab.click("Class")
  tab.paste(css("textarea"), tab.copied() else panic("nothing was copied"))
  expect tab.texts(css("h2")) == ["1 result"]
  expect tab.texts(css("tbody tr")) == ["Awa 1 of 2 Lost sign ✓ Correct"]
  expect tab.value(css("[aria-label='Lost sign'] input")).ends_with("/?sheet=ninf,1,-1/2")
}
