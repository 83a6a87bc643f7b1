import ./samples { awa, fatou, four_questions, link_of, moussa, result_of, untidy_lines }

test "seven lines give three results, their counts, and two lines that are left out" {
  class = ClassList.read(untidy_lines().join(each("\n", "\r\n", "\u{a0}\n\t")))
  expect class.results == [awa.result(), moussa.result(), fatou.result()]
    and class.flags() == [false, false, false]
  expect [0, 1, 2, 3].map(position => class.right_count(position)) == [2, 2, 2, 1]
  expect Mistake.all.map(mistake => class.count_of(mistake)) == [0, 1, 1, 2, 0]
  expect class.left_out
    == [LeftOut { line: 6, why: :other_sheet }, LeftOut { line: 7, why: :unreadable }]
}

expect ClassList.read(each("", "\n \n")) == ClassList {}

test "a result is the same in the other language, and however its numbers were typed" {
  french =
    link_of("Awa", four_questions, ["+3 -2,0 0"]).replace("/?", "/index.fr.html?lang=fr&") + "#top"
  class = ClassList.read("{link_of("Awa", four_questions, ["3 -2 0"])}\n{french}")
  expect class == ClassList { results: [result_of("Awa", four_questions, ["3 -2 0"])] }
}

test "names are one name if they differ only in capitals, or in how an accent was typed" {
  links = ["Sène", "Sene", "SE\u{300}NE"].map(name => link_of(name, four_questions, []))
  expect ClassList.read(links.join("\n")).flags() == [true, false, true]
}

test "a line isn't read as one result if it's two, or if it's the worksheet's own link" {
  link = link_of("Awa", four_questions, [])
  line = each("{link} {link}", "{link}{link}", "{link}&lang=fr {link}", "/?sheet={four_questions}")
  expect ClassList.read(line) == ClassList { left_out: [LeftOut { line: 1, why: :unreadable }] }
}

// Answers for the plane (1 -2 0), which both worksheets have, and the mistakes in each.
table Given | entry: Str | score: Int | signs: Int | parallels: Int {
  right     | "1 -2 0"   | 1          | 0          | 0
  doubled   | "2 -4 0"   | 1          | 0          | 0
  unsigned  | "1 2 0"    | 0          | 1          | 0
  both      | "1 2 1"    | 0          | 1          | 1
  nothing   | ""         | 0          | 0          | 0
}

type Line = blank | cut | link(is_awa: Bool, is_nearer: Bool, given: Given)
type Lines = List<Line> where it.size <= 10

fn written(line: Line) -> Text {
  match line {
    :blank => " "
    :cut => link_of("Awa", four_questions, []).first_bytes(70)
    :link(is_awa, is_nearer, given) => link_of(
      if is_awa { "Awa" } else { "Ibou" },
      if is_nearer { "n2/3,-1/3,inf" } else { "n1,-1/2,inf" },
      [given.entry],
    )
  }
}

test "the class agrees with a plain model" (lines: Lines) {
  var kept = List<(Bool, Given)>(), left_out = List<LeftOut>(), sheet: Bool? = none
  for position, line in lines {
    if line is :cut {
      left_out.push(LeftOut { line: position + 1, why: :unreadable })
    }

    :link(is_awa, is_nearer, given) = line else continue
    sheet = sheet else is_nearer
    if sheet != is_nearer {
      left_out.push(LeftOut { line: position + 1, why: :other_sheet })
    } else if not kept.has((is_awa, given)) {
      kept.push((is_awa, given))
    }
  }

  class = ClassList.read(lines.map(written).join("\n"))
  expect class.left_out == left_out
  expect class.results.map(it => (it.name == "Awa", it.score()))
    == kept.map(it => (it.0, it.1.score))
  expect class.flags() == kept.map(it => kept.any(other => other.0 == it.0 and other.1 != it.1))
  expect class.right_count(0) == kept.sum(it => it.1.score)
  expect class.count_of(:lost_sign) == kept.sum(it => it.1.signs)
  expect class.count_of(:mishandled_parallel) == kept.sum(it => it.1.parallels)
}
