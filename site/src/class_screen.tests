import test_tabs { BrowserTab, css, open_tab }
import ./samples {
  aminata, awa, fatou, four_questions, issued_code, khady, link_of, moussa, omar,
  result_for_another_sheet, thirteen, three_results, untidy_lines,
}
import ./second_press { Layout }
import ./student {
  NoLayout, all_saved, enter, hand_in, helped, open_with, record_shown, result_shown, set_draft,
  sign, sit, start_over,
}

with test_tabs, Layout = NoLayout {}

fn paste(tab: BrowserTab, lines: [Text]) {
  tab.click("Class")
  tab.type(css("textarea"), "")
  tab.paste("Paste the result links, one to a line", lines.join("\n"))
}

test "pasted links give a table, its counts and the lines left out, and nothing is saved" {
  tab = open_with([4, 4, 4, 4, 4], "/")
  before = all_saved(tab)
  paste(tab, [])
  expect tab.texts(css("h2")) == ["No results yet"] and tab.count(css("table")) == 0
  paste(tab, untidy_lines())
  expect tab.texts(css("tbody tr")) == [
    "Awa N'Diaye & Sène; #2 2 of 4 ✓ Correct Lost sign ✓ Correct Unanswered",
    "Moussa 4 of 4 ✓ Correct ✓ Correct ✓ Correct ✓ Correct",
    "Fatou 1 of 4 Lost sign ✓ Correct Skipped reciprocals Mishandled parallel axis",
  ]
  expect tab.texts(css(".got-right dd")) == ["2", "2", "2", "1"]
  expect tab.texts(css(".mistakes div")) == [
    "Wrong crossing 0",
    "Skipped reciprocals 1",
    "Mishandled parallel axis 1",
    "Lost sign 2",
    "Fractions not cleared 0",
  ]
  expect tab.texts(css(".left-out li")) == [
    "Line 6 is left out, since it’s another worksheet’s result.",
    "Line 7 is left out, since it can’t be read as a result link.",
  ]

  paste(tab, untidy_lines() + [link_of("Fatou", four_questions, ["3 -2 0"])])
  tab.click("Record")
  tab.click("Class")
  expect tab.texts(css("h2")) == ["4 results"] and tab.count(css("tbody tr")) == 4
  expect tab.texts(css("tr:has(.flag) .student")) == ["Fatou", "Fatou"]
  expect all_saved(tab) == before
}

test "the table follows the first result's worksheet" {
  tab = open_tab("/")
  paste(tab, untidy_lines())
  paste(tab, [result_for_another_sheet(), "hello", awa.link()])
  expect tab.texts(css("tbody tr")) == ["Ibou 1 of 1 ✓ Correct"]
  expect tab.count(css(".left-out li")) == 2
}

test "200 students' results for 12 questions are all counted, and fit a small phone" {
  set_time_limit(120s)
  tab = open_tab("/")
  tab.resize(340, 700)
  links = List.filled_by(200, i => {
    first = if i % 4 == 0 { "-3 -6 -4" } else { "3 -6 4" }
    link_of("{i}".pad_start(40, fill: 'W'), thirteen[..12].join(";"), [first, "1 inf inf"])
  })

  paste(tab, links)
  expect tab.texts(css("h2")) == ["200 results"] and not tab.overflows_horizontally(css("html"))
  expect tab.texts(css(".got-right dd"))[..3] == ["50", "200", "0"]
  expect tab.texts(css(".mistakes dd")) == ["0", "0", "0", "150", "0"]

  var names = Set<Text>()
  for page in 0..8 {
    if page > 0 { tab.click("Next page") }
    for name in tab.texts(css(".student")) { names.add(name) }
  }

  expect names.size == 200
}

// Copies each follow-up's link, and returns its mistake, its label and the link's query.
fn follow_ups(tab: BrowserTab) -> List<Text> {
  var found = List<Text>()
  for number in 1..=5 {
    group = ".by-mistake > :nth-child({number})"
    if tab.count(css("{group} .share")) == 0 { continue }
    tab.click(css("{group} button"))
    link = tab.copied() else panic("nothing was copied")
    expect link.starts_with("http") and link == tab.value(css("{group} input"))
    words = tab.texts(css("{group} dt, {group} label")).join(" | ")
    found.push("{words} | {link.cut('?').1 else ""}")
  }

  found
}

// Opens the link that has this label. A test's addresses have no origin.
fn follow(tab: BrowserTab, label: Str) {
  tab.visit("/{tab.value(label).split('/').list()[3..].join("/")}")
}

test "each mistake's follow-up keeps up with what's pasted" {
  set_time_limit(120s)
  tab = open_tab("/")
  paste(tab, three_results())
  expect follow_ups(tab) == [
    "Skipped reciprocals | A follow-up of 1 question | sheet=n1,1/2,1/3",
    "Mishandled parallel axis | A follow-up of 1 question | sheet=b2,0,1",
    "Lost sign | A follow-up of 2 questions | sheet=ninf,2/3,-1;b1,1,-2",
  ]

  for line in [
    khady.link(),
    fatou.link(),
    fatou.link(),
    link_of("Ibou", "n1,-1/2,inf", ["1 2 0"]),
  ] {
    tab.type(css("textarea"), "{tab.value(css("textarea"))}\n{line}")
    expect follow_ups(tab)[2]
      == "Lost sign | A follow-up of 2 questions | sheet=b1,1,-2;ninf,2/3,-1"
  }

  paste(tab, [omar.link()])
  expect follow_ups(tab) == [
    "Mishandled parallel axis | A follow-up of 1 question | sheet=ninf,2/3,-1",
    "Lost sign | A follow-up of 1 question | sheet=ninf,2/3,-1",
  ]

  paste(tab, [aminata.link()])
  expect follow_ups(tab) == [
    "Wrong crossing | A follow-up of 1 question | sheet=n1,1/2,1/3",
    "Fractions not cleared | A follow-up of 1 question | sheet=ninf,2/3,-1",
  ]

  for line in [moussa.link(), ""] {
    paste(tab, [line])
    expect tab.count(css(".share, .by-mistake p")) == 0
  }
}

test "what's pasted outlasts New student, but not a reload" {
  tab = open_tab("/")
  paste(tab, ["https://lab.example/planes/?result={issued_code}"])
  start_over(tab)
  tab.click("Class")
  expect tab.texts(css("h2")) == ["1 result"]
  expect tab.texts(css("tbody tr")) == ["Awa 1 of 2 Lost sign ✓ Correct"]
  expect follow_ups(tab) == ["Lost sign | A follow-up of 1 question | sheet=ninf,1,-1/2"]
  tab.reload()
  tab.click("Class")
  expect tab.texts(css("h2")) == ["No results yet"]
}

test "a mistake that was made only where it can't be tested is counted, and has no follow-up" {
  tab = open_tab("/")
  paste(tab, [link_of("Ibou", four_questions, ["", "", "2 -3 1"])])
  expect tab.texts(css(".mistakes dd")) == ["0", "0", "0", "1", "0"] and follow_ups(tab).is_empty()
  expect tab.texts(css(".by-mistake p"))
    == ["There’s no follow-up, since it was made only on questions that can’t test it."]
}

test "a follow-up is an ordinary worksheet, and leaves the first one's result alone" {
  tab = open_with([1, 1, 1, 1, 1], "/?sheet={four_questions}")
  sit(tab, "Awa", awa.entries)
  expect record_shown(tab).0 == [3, 3, 2, 0, 2]
  paste(tab, three_results())
  follow(tab, "A follow-up of 2 questions")
  sign(tab, "Awa")
  for i, entry in ["0 3 -2", "1 1 -1/2"] {
    enter(tab, i + 1, entry)
    expect helped(tab).is_empty() and not tab.is_visible("Show me")
  }

  hand_in(tab)
  expect result_shown(tab)[1] == "2 of 2" and record_shown(tab).0 == [4, 4, 3, 2, 3]
  tab.visit("/?sheet={four_questions}")
  expect result_shown(tab)[1] == "2 of 4"
}

test "the follow-up to the cube's faces can be done by a student who handed those in" {
  faces = "b1,0,0;b0,1,0;b0,0,1"
  tab = open_tab("/?sheet={faces}")
  sit(tab, "Awa", ["1 0 0", "0 1 0", "0 0 1"])
  paste(tab, [
    link_of("Awa", faces, ["1 0 0", "0 1 0", "0 0 1"]),
    link_of("Omar", faces, ["1 inf inf", "inf 1 inf", "0 0 1"]),
  ])
  expect follow_ups(tab)
    == ["Mishandled parallel axis | A follow-up of 3 questions | sheet=b0,1,0;b0,0,1;b1,0,0"]
  follow(tab, "A follow-up of 3 questions")
  sit(tab, "Awa", ["inf 1 inf", "inf inf 1", "1 inf inf"])
  expect result_shown(tab)[1] == "3 of 3"
  tab.visit("/?sheet={faces}")
  expect result_shown(tab)[1] == "0 of 3"
}

test "follow-ups are copied in French on a small phone, and nothing that's saved changes" {
  set_time_limit(120s)
  tab = open_with([1, 2, 3, 4, 0], "/?build=1,-2,0")
  tab.click("Show me")
  set_draft(tab, ["b1,1,0"])
  tab.resize(340, 700)
  tab.click("Français")
  before = all_saved(tab)
  tab.click("Classe")
  tab.paste(css("textarea"), three_results().join("\n"))
  expect follow_ups(tab) == [
    "Inverses oubliés | Une fiche de suivi de 1 question | sheet=n1,1/2,1/3",
    "Axe parallèle mal traité | Une fiche de suivi de 1 question | sheet=b2,0,1",
    "Signe perdu | Une fiche de suivi de 2 questions | sheet=ninf,2/3,-1;b1,1,-2",
  ]
  expect not tab.overflows_horizontally(css("html")) and all_saved(tab) == before
  follow(tab, "Une fiche de suivi de 2 questions")
  expect tab.count(css("input")) == 1 and tab.texts(css("h2")) == ["Une fiche de 2 questions"]
}
