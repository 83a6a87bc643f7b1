import test_tabs { css, open_tab }
import ./samples { four_questions, thirteen }
import ./student

with test_tabs

test "the drill can be done in French, with the same progress" {
  tab = open_tab("/?name=1,1/2,1")
  student.answer(tab, "1 2 1")
  tab.click("Français")
  expect tab.is_visible("Nommez ce plan") and student.pips(tab) == [1, 1, 0, 0, 0]
  tab.visit("/?lang=fr&name=1,-1,1")
  student.type_indices(tab, "1 1 1")
  tab.click("Vérifier")
  expect tab.texts(css(".feedback strong")) == ["Signe perdu."]
  tab.click("English")
  expect tab.is_visible("Name this plane")
}

test "a plane that's set by a link stays set when the language changes" {
  tab = open_tab("/?build=1,-2,0")
  tab.click("Français")
  expect tab.texts(css("h2")) == ["Tracez le plan (1 −2 0)"]

  tab.visit("/?lang=fr&name=1,-1/2,inf")
  tab.click("English")
  expect student.lines(tab, :crossings) == ["a 1", "b −1/2", "c ∞"]

  // But it isn't asked again once its answer has been seen.
  tab.click("Show me")
  tab.click("Français")
  expect tab.address() == "/index.fr.html?lang=fr"
}

test "every screen fits a small phone, in the longer language" {
  tab = open_tab(each("/?lang=fr&name=-2/3,1/3,inf", "/?lang=fr&build=-3,2,0"))
  tab.resize(340, 700)
  for name in ["S’exercer", "Explorer", "Bilan", "Classe"] {
    tab.click(name)
    expect not tab.overflows_horizontally(css("html"))
  }
}

test "so does the longest worksheet, under the widest name, and its result" {
  tab = open_tab("/?sheet={thirteen[..12].join(";")}")
  tab.resize(340, 700)
  student.sign(tab, "W".repeat(40))
  student.enter(tab, 1, "999999/999998 -.333333 0,33333")
  expect not tab.overflows_horizontally(css("html"))
  student.hand_in(tab)
  expect not tab.overflows_horizontally(css("html"))
  tab.click("Français")
  expect tab.is_visible("0 sur 12") and not tab.overflows_horizontally(css("html"))
}

test "random use doesn't break the page" {
  set_time_limit(120s)
  open_tab(each("/", "/?build=1,-2,0", "/?sheet={four_questions}")).run_random_steps(60)
}

test "a student goes from the first screen to having no help at all" {
  set_time_limit(120s)
  tab = open_tab("/")
  for _ in 0..26 {
    student.solve(tab)
    tab.click("Next plane")
  }

  expect student.pips(tab) == [4, 4, 4, 4, 4] and student.helped(tab).is_empty()
  tab.click("Record")
  expect tab.texts(css("h2")) == ["26 of the last 26 right at the first try"]
  tab.click("Next page")
  expect tab.count(css("tbody tr")) == 1
}
