import ./attempt { Attempt }
import ./bank
import ./progress { Progress }
import ./rail { stops }
import ./record { Record }

// The stops serve as indices too, since they have signs, fractions, 0 and ∞.
fn value_for(choice: u8) -> Value { stops[Int(choice) % stops.size].crossing }

test "every mistake that's been named on an open question has its working there" (
  direction: Direction,
  choice: u16,
  answers: [Triple<u8>; 3],
) {
  questions = bank.questions(direction)
  question = questions[Int(choice) % questions.size]
  var attempt = Attempt(question, :picked), progress = Progress(), slipped = List<Step>()
  for _ in 0..4 { progress.credit(Step.all, had_working: false) }
  for choices in answers {
    answer = choices.map(value_for)
    :wrong(found) = question.mark(answer) else return
    attempt.submit(answer, Record(), edit progress)
    slipped.extend(Step.all.filter(step => found.has(step.mistake)))
    for step in Step.all {
      is_worked = order(direction).has(step)
        and attempt.help(step, progress) == :worked
        and Axis.all.any(axis => line(question, step, axis) is not none)
      expect is_worked == slipped.has(step)
    }
  }
}
