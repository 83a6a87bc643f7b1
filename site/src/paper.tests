import ./samples { paper_with, four_questions, values }

expect name_from(" Awa  N'Diaye\u{a0}") == "Awa  N'Diaye"
expect name_from(each("", "   ", "\u{a0}\t\u{3000}", "x".repeat(41))) is none
expect name_from(each("x", "è".repeat(40), "𞤀".repeat(40))) is not none

test "an entry that Practice wouldn't mark is unanswered" {
  typed = each("", "1 2 ", "1 x 0", "0 0 0", "1234567 1 1", "1/0 1 1")
  placed = each("", "2/3 2/3 2/3", "1/7 1 1")
  expect paper_with("Awa", [typed, placed]).answers(Worksheet.read(four_questions))
    == [none, none, none, none]
}

test "any other is an answer, even if it makes no plane" {
  paper = paper_with("Awa", ["0,5 inf -1", "0 2/3 2/3", "2/3 2/3 2/3", "∞ ∞ ∞"])
  expect paper.answers(Worksheet.read(four_questions))
    == ["1/2 inf -1", "0 2/3 2/3", "2/3 2/3 2/3", "inf inf inf"].map(it => some(values(it)))
}

test "a paper is started once and handed in once, as it was seen, and then it's fixed" {
  (sheet, other) = (Worksheet.read(four_questions), Worksheet.read("b1,-2,1"))
  var papers = Papers()
  papers.enter(sheet, 0, :a, "9")
  expect papers.of(sheet) is none

  papers.start(sheet, "Awa")
  papers.start(sheet, "Moussa")
  papers.start(other, "Ibou")
  papers.enter(sheet, 1, :b, "−1/2")
  seen = paper_with("Awa", ["", "2/3 −1/2 2/3"])
  expect not papers.hand_in(sheet, paper_with("Awa", []))
  expect papers.hand_in(sheet, seen)
  expect not papers.hand_in(sheet, seen)

  papers.enter(sheet, 1, :b, "1")
  expect papers.of(sheet) == Paper { ..seen, is_handed_in: true }
  expect papers.of(other) == Paper { name: "Ibou" }
}
