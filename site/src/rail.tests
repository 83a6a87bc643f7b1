import ./bank
import ./progress { Step }

expect stops == stops.sorted_by(stop => stop.distance)

test "the rails can reach every answer, and every mistake that's tested" {
  for question in bank.questions(:building) {
    tested = Step.all.filter(step => question.tests(step))
    for answer in tested.map(step => question.answer_with(step.mistake)) + [question.answer()] {
      expect answer.all(crossing => stops.any(stop => stop.crossing == crossing))
    }
  }
}
