import ./bank
import ./entering { unmoved }
import ./progress { Step }

expect stops == stops.sorted_by(stop => stop.distance)

test "the rails can reach every answer, and every mistake that's tested" {
  for question in bank.questions(:building) {
    tested = Step.all.filter(step => question.tests(step))
    for answer in tested.map(step => question.answer_with(step.mistake)) + [question.answer()] {
      expect answer.all(crossing => stops.any(stop => stop.crossing == crossing))
    }
  }
}

// The page won't mark the handles until they've moved, so it would refuse such an answer.
test "the handles never start on a right answer" {
  expect bank.questions(:building).all(question => question.mark(unmoved) != :right)
}
