import random
import ./axes { triple }
import ./bank
import ./plane { Plane }
import ./question { Direction }
import ./samples { plane_at, progress_at, streaks_of, values }

// The answer is (1 -2 0), which needs every step but the last.
fn started() -> Attempt {
  Attempt(Question { direction: :naming, plane: plane_at("1 -1/2 inf") }, :picked)
}

fn after_answering(answers: [Str], streaks: [Int]) -> List<Int> {
  var attempt = started(), progress = progress_at(streaks)
  for answer in answers { attempt.submit(values(answer), Record(), edit progress) }
  streaks_of(progress)
}

test "a right first try counts once, for the steps that were tested" {
  expect after_answering(["1 -2 0"], [2; 5]) == [3, 3, 3, 3, 2]
  expect after_answering(["1 -2 0", "1 -2 0", "1 2 0"], [2; 5]) == [3, 3, 3, 3, 2]
}

test "putting a mistake right doesn't undo the relapse" {
  expect after_answering(["1 2 0", "1 -2 0"], [4; 5]) == [4, 4, 4, 0, 4]
  expect after_answering(["1 2 0", "1 -2 1", "1 -2 0"], [2; 5]) == [2, 2, 0, 0, 2]
}

test "while one step is worked out, the others earn nothing" {
  var attempt = started(), progress = progress_at([3; 5])
  progress.relapse([:skipped_reciprocals])
  attempt.submit(values("1 -2 0"), Record(), edit progress)
  expect streaks_of(progress) == [3, 1, 3, 3, 3]
}

test "giving up shows all the working, and copying it earns nothing" {
  var attempt = started(), progress = progress_at([3; 5])
  attempt.give_up(Record())
  expect Step.all.map(step => attempt.help(step, progress))
    == [:worked, :worked, :worked, :worked, :gone]
  attempt.submit(values("1 -2 0"), Record(), edit progress)
  expect progress == progress_at([3; 5]) and not attempt.is_solved()
}

test "a student who's always right masters every step within 25 questions" {
  var rng = random.new(each(0..20)), progress = Progress(), last: Plane? = none
  for number in 0..25 {
    question = bank.pick(progress, Direction.all[number % 2], last, edit rng).question
    var attempt = Attempt(question, :picked)
    attempt.submit(question.answer(), Record(), edit progress)
    last = question.plane
  }

  expect Step.all.all(step => progress.help(step) == :gone)
}

test "only a link is held back by the record, whatever the entry's direction and outcome" (
  direction: Direction,
  outcome: Outcome,
) {
  source = each(Source.all)
  (indices, is_parallel) = each(
    (triple(1, -2, 0), true),
    (triple(-1, 2, 0), true),
    (triple(1, 2, 0), false),
    (triple(-2, 1, 0), false),
  )
  var attempt = Attempt(started().question, source)
  var progress = progress_at([2; 5])
  var record = Record()
  record.add(Entry { direction, indices, outcome })
  for _ in 0..99 {
    record.add(Entry { direction, indices: triple(1, 1, 1), outcome })
  }

  attempt.submit(values("1 -2 0"), record, edit progress)
  expect streaks_of(progress)
    == if source is :linked | :worksheet and is_parallel {
      [2, 2, 2, 2, 2]
    } else {
      [3, 3, 3, 3, 2]
    }
}
