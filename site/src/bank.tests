import ./fraction { whole }
import ./progress { Streak }

// There are nine crossings for each axis, less the choice of three infinities.
expect questions(:naming).size == 728

// Of the 342 triples up to 3 that aren't all 0, 52 have a common factor and two are (1 1 1).
expect questions(:building).size == 288

test "whichever steps are still worked out, a step has questions from more than one family" {
  direction = each(Direction.naming, Direction.building)
  for step in Step.all {
    if direction == :building and step == :fractions { continue }

    // A beginner has the fewest questions to choose from.
    pool = questions(direction)
      .filter(it => it.tests(step) and not brings_in_another(it, step, Progress()))
    expect pool.any(it => not it.plane.fits(pool[0].plane.indices))
  }
}

test "any student gets a question on their weakest step, after any plane" (
  streaks: [Streak; 5],
  direction: Direction,
  last: (i8, i8, i8),
  seed: Int,
) {
  var progress = Progress(), rng = random.new(seed)
  for step in Step.all {
    for _ in 0..streaks[Int(step)] { progress.credit([step], had_working: false) }
  }

  plane = Plane.named(triple(last.0 % 4, last.1 % 4, last.2 % 4).map(it => Int(it)))
  probe = pick(progress, direction, plane, edit rng)
  expect streaks[Int(probe.step)] == streaks[..if direction == :naming { 5 } else { 4 }].min()
  expect probe.question.direction == direction and probe.question.tests(probe.step)
  expect not (plane is some(before) and before.fits(probe.question.plane.indices))
}

test "a beginner starts with no zeros, signs or fractions" {
  var rng = random.new(each(0..10))
  question = pick(Progress(), :naming, none, edit rng).question
  expect Step.all.filter(step => question.needs(step)) == [:crossings, :reciprocals]
}

test "after a relapse, the next question tests that step on another plane" {
  step = each(Step.reciprocals, Step.parallel, Step.signs)
  var progress = Progress(), rng = random.new(1), last: Plane? = none
  for _ in 0..4 { progress.credit(Step.all, had_working: false) }
  progress.relapse([step.mistake])
  for _ in 0..200 {
    probe = pick(progress, :building, last, edit rng)
    expect probe.step == step and probe.question.direction == :building
    expect not (last is some(plane) and plane.fits(probe.question.plane.indices))
    last = probe.question.plane
  }
}

test "looking a question up finds just what a search of them all does" {
  direction = each(Direction.naming, Direction.building)
  listed = Map.of(questions(direction), question => (question.givens(), question))
  sizes = [(1, 4), (1, 3), (1, 2), (2, 3), (1, 1), (2, 1), (3, 1), (4, 1)]
  numbers = sizes.flat_map(((top, bottom)) => [ratio(top, bottom), ratio(-top, bottom)])
  var found = 0
  for givens in triples(numbers + [whole(0), Value.infinite]) {
    expect find(direction, givens) == listed.get(givens)
    if listed.has(givens) { found += 1 }
  }

  expect found == questions(direction).size
}
