import test_tabs { css, open_tab, role }
import ./axes { triple }
import ./samples { awa, paper_with, four_questions, thirteen }
import ./student { awa_shown, record_shown, result_shown, set_streaks, sit }

// Each form that a number can be entered in, and some that can't be read.
const numbers: List<Text> = [
  "0", "1", " -2\t", "+3", "−1/2", "2/3", "0,5", "0.33", ".333333", "-,999999", "999999/999998",
  "INF", "∞", "", "1 2", "\"", "1234567",
]

type Number = Int where 0 <= it < numbers.size
type Entries = List<(Number, Number, Number)> where it.size <= 4

test "a link opens the result that it was made from" (typed: Text, entries: Entries) {
  sheet = Worksheet.read(four_questions)
  var paper = Paper { name: name_from(typed) else "Sène" }
  for position, (a, b, c) in entries {
    paper.entries[position] = triple(numbers[a], numbers[b], numbers[c])
  }

  code = result_code(sheet, paper)
  expect read_result(code) == Result(sheet, paper) and code.percent_encode() == code
}

test "that holds for a decimal whose fraction has too many digits to type" {
  (sheet, paper) = (Worksheet.read(four_questions), paper_with("Awa", [".333333 1 0"]))
  expect read_result(result_code(sheet, paper))?.answers == paper.answers(sheet)
  expect paper.answers(sheet)[0] is not none
}

test "a link is refused wherever it's cut short" {
  sheet = Worksheet.read(each(four_questions, thirteen[..12].join(";")))
  code = result_code(sheet, paper_with(each("A", "Aw", "Awa", "\"}]}"), ["3 -2 0", "1 1/2 1"]))
  expect read_result(code) is not none
  for size in 0..code.size { expect read_result(code.first_bytes(size)) is none }
}

fn forged(name: Str, sheet: Str, answers: Str) -> Result? {
  read_result(
    codec.base64_url("\{\"name\":\"{name}\",\"sheet\":\"{sheet}\",\"answers\":[{answers}]}")
  )
}

// Links that have been handed out have to go on opening.
expect forged(awa.name, four_questions, `"3 -2 0","1 1/2 1","4 6 2",""`) == awa.result()

test "a link is refused if it holds what no student could have handed in" {
  expect forged(each("", " ", " Awa", "x".repeat(41)), "b1,1,0", `""`) is none
  expect forged("Awa", each("", "b1,1,1", "b1,1,0;b1,1,0"), `""`) is none
  expect forged("Awa", "b1,1,0", each("", `"",""`, `"1 1"`, `"1/7 1 1"`, `"2/3 2/3 2/3"`)) is none
  expect forged("Awa", "n1,1,1", each(`"0 0 0"`, `"9999999 1 1"`, `"1 1 1 1"`)) is none
}

test "another browser marks a copied link the same, and saves nothing" with test_tabs {
  set_time_limit(120s)
  tab = open_tab("/?sheet={four_questions}")
  sit(tab, awa.name, awa.entries)
  tab.click("Copy link")
  link = "/?{query_of(tab.copied())}"

  teacher = open_tab("/", browser: "teacher")
  set_streaks(teacher, [4, 4, 4, 4, 4])
  before = student.all_saved(teacher)
  teacher.visit(link)
  expect result_shown(teacher) == awa_shown and not teacher.is_visible("New student")
  teacher.click(css(".marks li:nth-child(2) button"))
  expect teacher.texts(css(".solution strong")) == ["Lost sign."]
  expect record_shown(teacher) == ([4, 4, 4, 4, 4], []) and student.all_saved(teacher) == before
  teacher.visit("/?sheet={four_questions}")
  expect teacher.is_visible("Your name")

  for cut in [1, 10] {
    teacher.visit(link.first_bytes(link.size - cut))
    expect teacher.texts(role(:alert))
      == ["It’s been cut short or changed. Ask for the whole link again."]
    expect result_shown(teacher).is_empty()
  }

  teacher.visit(link)
  teacher.click("Français")
  expect result_shown(teacher)[..2] == [awa.name, "2 sur 4"]
}

fn query_of(link: Text?) -> Text { link?.cut('?').1 else panic("no link was copied") }
