import test_tabs { BrowserTab, css, open_tab }
import ./samples { link_of, pasted_lines, sheet_w, thirteen }
import ./student { all_saved, open_with }

with test_tabs

fn paste(tab: BrowserTab, lines: [Text]) {
  tab.click("Class")
  tab.type(css("textarea"), "")
  tab.paste("Paste the result links, one to a line", lines.join("\n"))
}

test "pasted links give a table, its counts and the lines left out, and nothing is saved" {
  tab = open_with([4, 4, 4, 4, 4], "/")
  before = all_saved(tab)
  paste(tab, [])
  expect tab.texts(css("h2")) == ["No results yet"] and tab.count(css("table")) == 0
  paste(tab, pasted_lines())
  expect tab.texts(css("tbody tr")) == [
    "Awa N'Diaye & Sène; #2 2 of 4 ✓ Correct Lost sign ✓ Correct Unanswered",
    "Moussa 4 of 4 ✓ Correct ✓ Correct ✓ Correct ✓ Correct",
    "Fatou 1 of 4 Lost sign ✓ Correct Skipped reciprocals Mishandled parallel axis",
  ]
  expect tab.texts(css(".got-right dd")) == ["2", "2", "2", "1"]
  expect tab.texts(css(".mistakes div")) == [
    "Wrong crossing 0",
    "Skipped reciprocals 1",
    "Mishandled parallel axis 1",
    "Lost sign 2",
    "Fractions not cleared 0",
  ]
  expect tab.texts(css(".left-out li")) == [
    "Line 6 is left out, since it’s another worksheet’s result.",
    "Line 7 is left out, since it can’t be read as a result link.",
  ]

  paste(tab, pasted_lines() + [link_of("Fatou", sheet_w, ["3 -2 0"])])
  tab.click("Record")
  tab.click("Class")
  expect tab.texts(css("h2")) == ["4 results"] and tab.count(css("tbody tr")) == 4
  expect tab.texts(css("tr:has(.flag) .student")) == ["Fatou", "Fatou"]
  expect all_saved(tab) == before
}

test "the table follows the first result's worksheet" {
  tab = open_tab("/")
  paste(tab, pasted_lines())
  paste(tab, pasted_lines()[5..] + pasted_lines()[..1])
  expect tab.texts(css("tbody tr")) == ["Ibou 1 of 1 ✓ Correct"]
  expect tab.count(css(".left-out li")) == 2
}

test "200 students' results for 12 questions are all counted, and fit a small phone" {
  set_time_limit(120s)
  tab = open_tab("/")
  tab.resize(340, 700)
  links = List.filled_by(200, i => {
    first = if i % 4 == 0 { "-3 -6 -4" } else { "3 -6 4" }
    link_of("{i}".pad_start(40, fill: 'W'), thirteen[..12].join(";"), [first, "1 inf inf"])
  })

  paste(tab, links)
  expect tab.texts(css("h2")) == ["200 results"] and not tab.overflows_horizontally(css("html"))
  expect tab.texts(css(".got-right dd"))[..3] == ["50", "200", "0"]
  expect tab.texts(css(".mistakes dd")) == ["0", "0", "0", "150", "0"]

  var names = Set<Text>()
  for page in 0..8 {
    if page > 0 { tab.click("Next page") }
    for name in tab.texts(css(".student")) { names.add(name) }
  }

  expect names.size == 200
}
