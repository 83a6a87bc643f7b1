import ./axes { Triple }
import ./bank
import ./question { Direction }
import ./samples { aminata, fatou, four_questions, khady, link_of, moussa, omar, three_results }
import ./worksheet { code_of }

// In the order of the steps: crossings, reciprocals, parallel axes, signs and whole numbers.
fn offered(lines: [Text]) -> List<Text> {
  class = ClassList.read(lines.join("\n"))
  Step.all.map(step => follow_up(class, step)?.text() else "")
}

expect offered(three_results()) == ["", "n1,1/2,1/3", "b2,0,1", "ninf,2/3,-1;b1,1,-2", ""]

test "the commonest comes first, and only results that are counted have a say" {
  more = [fatou.link(), fatou.link(), link_of("Ibou", "n1,-1/2,inf", ["1 2 0"])]
  expect offered(three_results() + [khady.link()] + more[..each(0, 2, 3)])
    == ["", "n1,1/2,1/3", "b2,0,1", "b1,1,-2;ninf,2/3,-1", ""]
}

expect offered([omar.link()]) == ["", "", "ninf,2/3,-1", "ninf,2/3,-1", ""]
expect offered([aminata.link()]) == ["n1,1/2,1/3", "", "", "", "ninf,2/3,-1"]
expect offered([each("", moussa.link(), link_of("Ibou", four_questions, []))]).all(it => it == "")

test "a question is left out if a student could pass it and still make that mistake" {
  (sheet, entry, step) = each(
    ("n1/2,1/3,1", "2 -3 1", Step.signs),
    ("b-1,-2,0", "-1 1/2 inf", Step.signs),
    ("n1/2,1/3,1", "2 3 0", Step.parallel),
    ("b1,1,0", "1 1/2 inf", Step.crossings),
    ("n1/2,1/2,inf", "1/2 1/2 0", Step.reciprocals),
    ("n1/2,1/3,1", "1 3/2 1/2", Step.fractions),
    ("n2/3,2/3,inf", "3/2 3/2 0", Step.fractions),
  )

  class = ClassList.read(link_of("Ibou", sheet, [entry]))
  expect class.count_of(step.mistake) == 1 and follow_up(class, step) is none
}

test "the other questions stay, and so does that one for another mistake" {
  line = link_of("Ibou", "n1/2,1,inf;b1,-2,1", ["2 -1 1", "1 1/2 1"])
  expect offered([line]) == ["", "", "ninf,1/2,1", "b1,1,-2", ""]
}

expect offered([link_of("Ibou", "n1/3,1/3,2/3", ["3 2 1"])]) == ["n2/3,1/3,1/3", "", "", "", ""]

test "a follow-up that would be its own worksheet has its first question moved to the end" {
  (sheet, first, second, expected) = each(
    (
      "b1,0,0;b0,1,0;b0,0,1",
      "1 0 0;0 1 0;0 0 1",
      "1 inf inf;inf 1 inf;0 0 1",
      "b0,1,0;b0,0,1;b1,0,0",
    ),
    (
      "b1,0,0;b0,1,0;b0,0,1",
      "1 0 0;0 1 0;0 0 1",
      "1 inf inf;0 1 0;inf inf 1",
      "b0,0,1;b0,1,0;b1,0,0",
    ),
    (
      "n1,1,inf;ninf,1,1;n1,inf,1",
      "1 1 1;1 1 1;1 1 1",
      "1 1 0;0 1 1;1 1 1",
      "ninf,1,1;n1,inf,1;n1,1,inf",
    ),
  )
  lines = [first, second].map(
    entries => link_of("Ibou", sheet, entries.split(';').list().map(it => Text(it)))
  )
  expect offered(lines)[Int(Step.parallel)] == expected
}

// This goes by the look of the plane, as README.md does, with no marking.
test "every question catches just the mistakes that would change its plane" {
  for question in bank.questions(each(Direction.naming, Direction.building)) {
    Triple { a, b, c } = question.plane.indices
    is_uneven = Set.of([a, b, c].filter(it => it != 0).map(it => it.abs())).size > 1
    has_two_thirds = question.plane.crossings.any(it => it.text() is "2/3" | "−2/3")
    expect Step.all.map(step => catches(question.turned(), step)) == [
      is_uneven,
      is_uneven,
      a * b * c == 0,
      a * b < 0 or a * c < 0 or b * c < 0,
      has_two_thirds and is_uneven,
    ]
  }
}

test "a follow-up can have all twelve questions" {
  tails = [
    "-1,0", "-1,1", "-1,2", "-1,3", "-2,0", "-2,1", "-2,2", "-2,3", "-3,0", "-3,1", "-3,2", "-3,3",
  ]
  entries = tails.map(it => "1 1/{it.replace("-", "").replace(",", " 1/")}".replace("1/0", "inf"))
  line = link_of("Ibou", tails.map(it => "b1,{it}").join(";"), entries)
  text = offered([line])[Int(Step.signs)]
  expect text == tails.map(it => "b{it[3..]},1,{it[..2]}").join(";")
  expect Worksheet.read(text).questions.size == 12
}

// Each question of a worksheet, with how it's turned, and an answer with no mistake, with a wrong
// sign, and with a wrong sign and a mishandled parallel axis.
table Asked | code: Str     | turned: Str   | right: Str   | unsigned: Str | both: Str {
  first     | "n1,-1/2,inf" | "ninf,1,-1/2" | "1 -2 0"     | "1 2 0"       | "1 2 1"
  second    | "b0,1,-3"     | "b-3,0,1"     | "inf 1 -1/3" | "inf 1 1/3"   | "1 1 1/3"
  positive  | "n1,inf,1/2"  | "n1/2,1,inf"  | "1 0 2"      | "1 0 -2"      | "1 1 -2"
  crossed   | "n1,-1,1/3"   | "n1/3,1,-1"   | "1 -1 3"     | "1 1 3"       | "1 1 0"
}

type Given = nothing | right | unsigned | both
type Papers = List<(Bool, [Given; 4])> where it.size <= 8

fn entry_for(asked: Asked, given: Given) -> Text {
  match given {
    :nothing => ""
    :right => asked.right
    :unsigned => asked.unsigned
    :both => asked.both
  }
}

test "follow-ups agree with a plain model" (papers: Papers) {
  sheet = Asked.all.map(it => it.code).join(";")
  lines = papers.map(((is_awa, given)) => {
    entries = Asked.all.map(asked => entry_for(asked, given[Int(asked)]))
    link_of(if is_awa { "Awa" } else { "Ibou" }, sheet, entries)
  })

  var signs = List<Text>(), parallels = List<Text>()
  counted = Set.of(papers)
  for count in reverse 1..=papers.size {
    for asked in Asked.all {
      var given = List<Given>()
      for paper in counted { given.push(paper.1[Int(asked)]) }
      if asked != :positive and given.count(it => it is :unsigned | :both) == count {
        signs.push(asked.turned)
      }

      if asked != :crossed and given.count(it => it is :both) == count {
        parallels.push(asked.turned)
      }
    }
  }

  expect offered(lines) == ["", "", parallels.join(";"), signs.join(";"), ""]
}

// A link tells worksheets apart by their text, which the claim doesn't cover. Each of these has a
// plane turned three ways, and the third is got wrong most, so it would turn into itself.
test "no follow-up has its worksheet's link, even if the worksheet turns into itself" {
  set_time_limit(120s)
  step = Step.all[each(0..Step.all.size)]
  for question in bank.questions(each(Direction.naming, Direction.building)) {
    questions = [question, question.turned(), question.turned().turned()]
    codes = questions.map(it => code_of(it))
    sheet = Worksheet.read(codes.join(";")) catch _ { continue }
    entries = questions.map(it => {
      Triple { a, b, c } = it.answer_with(step.mistake).map(value => value.text())
      "{a} {b} {c}"
    })

    lines = [
      link_of("Awa", sheet.text(), entries),
      link_of("Omar", sheet.text(), ["", "", entries[2]]),
    ]
    text = follow_up(ClassList.read(lines.join("\n")), step)?.text()
    expect text != sheet.text()
    if question.tests(step) { expect text == "{codes[1]};{codes[2]};{codes[0]}" }
  }
}
