// A worksheet that tests one of a class's mistakes again.
import ./class_list { ClassList }
import ./progress { Step }
import ./question { Question }
import ./worksheet { Worksheet }

// The follow-up for this step's mistake. There's none if it would have no questions.
pub fn follow_up(class: ClassList, step: Step) -> Worksheet? {
  sheet = try class.results.first()?.sheet
  var chosen = List<Chosen>()
  for position, question in sheet.questions {
    if not catches(question.turned(), step) { continue }
    count = class.count_at(position, step.mistake)
    if count > 0 { chosen.push(Chosen { position, count }) }
  }

  sheet.turned(chosen.sorted_by(it => (-it.count, it.position)).map(it => it.position))
}

// `count` is how many results made the mistake on that question.
data Chosen { position: Int, count: Int }

// A mistake can be made on a question that doesn't catch it. A stray minus on (2 3 1) is a lost
// sign, but a student who drops every minus would get that plane right, and seem cured.
fn catches(question: Question, step: Step) -> Bool {
  if step != :crossings { return question.tests(step) }

  // `tests` would also leave out 1/3, 1/3, 2/3, where this mistake is caught but blamed on
  // fractions.
  question.mark(question.answer_with(step.mistake)) is not :right
}
