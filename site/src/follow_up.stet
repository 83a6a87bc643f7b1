// A worksheet that tests one of a class's mistakes again.
import ./class_list { ClassList }
import ./progress { Step }
import ./question { Question }
import ./worksheet { Worksheet }

// The follow-up for this step's mistake. There's none if it would have no questions.
pub fn follow_up(class: ClassList, step: Step) -> Worksheet? {
  // It has just the questions that are due, each turned.
  spec asked = if class.results.first() is some(first) { first.sheet.questions } else { [] }
  claim every position, question in asked {
    if is_due(class, position, step) {
      result is some(offered) and offered.questions.has(question.turned())
    }
  }

  claim if result is some(offered) {
    every question in offered.questions {
      any position in 0..asked.size {
        is_due(class, position, step) and question == asked[position].turned()
      }
    }
  }

  // A student who still makes the mistake gets none of its questions right.
  claim if result is some(offered) {
    every question in offered.questions {
      question.mark(question.answer_with(step.mistake)) is not :right
        and (step == :crossings or question.tests(step))
    }
  }

  // It's never the worksheet that it follows, which a student who handed that in couldn't do.
  claim if result is some(offered) { offered.questions != asked }

  sheet = try class.results.first()?.sheet
  counts = List.filled_by(sheet.questions.size, position => {
    is_caught = catches(sheet.questions[position].turned(), step)
    if is_caught { class.count_at(position, step.mistake) } else { 0 }
  })

  sheet.turned(reordered_if_same_sheet(sheet, commonest_first(counts)))
}

spec fn is_due(class: ClassList, position: Int, step: Step) -> Bool {
  class.count_at(position, step.mistake) > 0
    and catches(class.results[0].sheet.questions[position].turned(), step)
}

// The positions of the counts that aren't 0.
fn commonest_first(counts: [Int]) -> List<Int> {
  claim result.size <= counts.size
  claim every position: Int {
    result.has(position) == (0 <= position < counts.size and counts[position] > 0)
  }

  claim every later in 0..result.size {
    every earlier in 0..later {
      (first, second) = (result[earlier], result[later])
      counts[first] > counts[second] or (counts[first] == counts[second] and first < second)
    }
  }

  List
    .filled_by(counts.size, position => position)
    .filter(position => counts[position] > 0)
    .sorted_by(position => -counts[position])
}

// The same positions. The first goes to the end if they'd give the worksheet itself again.
fn reordered_if_same_sheet(sheet: Worksheet, positions: [Int]) -> List<Int> {
  proved require sheet.has_each_once(positions)

  claim sheet.has_each_once(result) and result.size == positions.size
  claim every position: Int { result.has(position) == positions.has(position) }
  claim if positions.size > 1 { sheet.turned(result) != sheet }

  if sheet.turned(positions) != sheet { return positions }

  // Then it starts with the worksheet's second question, which isn't the same as its first.
  moved = positions[1..] + [positions[0]]
  prove if positions.size > 1 {
    sheet.questions[moved[0]].turned() == sheet.questions[1]
      and sheet.questions[1] != sheet.questions[0]
  }

  moved
}

// A mistake can be made on a question that doesn't catch it. A stray minus on (2 3 1) is a lost
// sign, but a student who drops every minus would get that plane right, and seem cured.
fn catches(question: Question, step: Step) -> Bool {
  claim if result {
    question.mark(question.answer_with(step.mistake)) is not :right
  }

  claim if question.tests(step) { result }

  // So a worksheet of one question, which has no other order, is never its own follow-up.
  claim if result { question.turned() != question }

  if step != :crossings { return question.tests(step) }

  // `tests` would also leave out 1/3, 1/3, 2/3, where this mistake is caught but blamed on
  // fractions.
  question.mark(question.answer_with(step.mistake)) is not :right
}
