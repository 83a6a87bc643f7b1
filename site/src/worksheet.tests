import ./bank
import ./samples { plane_at, four_questions, thirteen }

test "a link sets its questions in order" {
  expect Worksheet.read(four_questions).questions == [
    Question { direction: :naming, plane: plane_at("2/3 -1 inf") },
    Question { direction: :building, plane: plane_at("1 -1/2 1") },
    Question { direction: :naming, plane: plane_at("1/2 1/3 1") },
    Question { direction: :building, plane: plane_at("inf 1 1/2") },
  ]
}

expect Worksheet.read(thirteen[..12].join(";")).questions.size == 12
expect Worksheet.read(thirteen.join(";")) fails Fault { number: 13, reason: :too_many }
expect Worksheet.read("n1,1,1;n0,1,1") fails Fault { number: 2, reason: :unaskable }
expect Worksheet.read("n1,1,1;") fails Fault { number: 2, reason: :unaskable }

expect Worksheet.read("n1,-1/2,inf;b1,1,0;b-1,2,0") fails Fault {
  number: 3,
  reason: :parallel_to(1),
}

expect Worksheet.read("b1,0,0;b1,1,0;b1,1,0;x") fails Fault { number: 3, reason: :parallel_to(2) }
expect Worksheet.read("b1,0,0;x;{thirteen.join(";")}") fails Fault { number: 2, reason: :unaskable }

test "a question that no link could set is at fault" {
  text = each("", ";", "1,1,1", "x1,1,1", "n", "n1,1", "n2,1,1", "b1,1,1", "b2,2,0", "é")
  expect Worksheet.read(text) fails Fault { number: 1, reason: :unaskable }
}

expect Worksheet.read("n4/6,−1,∞; b+1,-2,1;n0.5,1/3,1;b0,1,2").text() == four_questions

test "every question's text reads back as that question" {
  for question in bank.questions(each(Direction.naming, Direction.building)) {
    expect question_for(code_of(question)) == question
  }
}

expect Worksheet.read("n1,1/2,-1/3;b1,0,0;b1,-2,3").turned([2, 0])
  == Worksheet.read("b3,1,-2;n-1/3,1,1/2")

expect Worksheet.read(four_questions).turned([]) is none

test "every question can still be set by a link once it's turned" {
  for question in bank.questions(each(Direction.naming, Direction.building)) {
    expect question_for(code_of(question.turned())) == question.turned()
  }
}

type Index = Int where -1 <= it <= 1
type Planes = List<(Index, Index)> where 1 <= it.size <= 5

// In lowest terms, planes are parallel just when their indices are equal or opposite.
test "the first question at fault is the one that a plain search finds" (planes: Planes) {
  text = planes.map(((h, k)) => "b{h},{k},0").join(";")
  for position, (h, k) in planes {
    twin = planes[..position].find_where(it => it == (h, k) or it == (-h, -k))
    if (h, k) != (0, 0) and twin is none { continue }
    reason = if twin is some(earlier) { Reason.parallel_to(earlier + 1) } else { :unaskable }
    fault = Worksheet.read(text) catch found {
      expect found == Fault { number: position + 1, reason }
      return
    }

    panic("it was accepted")
  }

  expect Worksheet.read(text).text() == text
}
