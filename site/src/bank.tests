import ./fraction { parse_each }
import ./marking { Verdict }
import ./mistakes { Mistake }
import ./progress { Streak }

// There are nine crossings for each axis, less the choice of three infinities.
expect questions(:naming).size == 728

// Of the 342 triples up to 3 that aren't all 0, 52 have a common factor and two are (1 1 1).
expect questions(:building).size == 288

// This says which mistakes change a plane from the look of its indices, with no marking.
test "every question tests just the mistakes that would change its plane" {
  for question in questions(each(Direction.naming, Direction.building)) {
    Triple { a, b, c } = question.plane.indices
    sizes = Set.of([a, b, c].filter(index => index != 0).map(index => index.abs()))
    expect question.tests(:reciprocals) == (sizes.size > 1)
    expect question.tests(:parallel) == (a * b * c == 0)
    expect question.tests(:signs) == (a * b < 0 or a * c < 0 or b * c < 0)
    expect Step.all.all(step => question.needs(step) or not question.tests(step))
    expect question.mark(question.answer()) == :right
  }
}

// A student who puts every crossing at a corner writes only 1, −1 and 0. If the crossings all have
// one bottom, that's either right or, as for 1/3 and 2/3, the reciprocals with their bottoms
// dropped.
test "a question tests the crossings just if two of them are in different parts of an edge" {
  for question in questions(each(Direction.naming, Direction.building)) {
    Triple { a, b, c } = question.plane.crossings.map(it => it.text().replace("−", ""))
    parts = [a, b, c].filter(it => it != "∞").map(it => Text(it.cut('/').1 else "1"))
    expect question.tests(:crossings) == (Set.of(parts).size > 1)
  }
}

// No other crossing that's asked has a reciprocal that isn't whole.
test "a question tests whole numbers just if it's a plane to name that crosses at 2/3 and elsewhere" {
  for question in questions(each(Direction.naming, Direction.building)) {
    has_two_thirds = question.plane.crossings.any(it => it.text() is "2/3" | "−2/3")
    has_another = question.plane.crossings.any(it => it.text() is not "2/3" | "−2/3" | "∞")
    expect question.tests(:fractions)
      == (question.direction == :naming and has_two_thirds and has_another)
  }
}

// The ways that a student gets a step wrong on one axis, as the index that they write for it.
table Slip            | step: Step {
  reads_a_corner      | :crossings
  copies_the_crossing | :reciprocals
  clears_the_crossing | :reciprocals
  gives_one           | :parallel
  gives_infinity      | :parallel
  drops_the_minus     | :signs
  adds_a_minus        | :signs
  keeps_the_fraction  | :fractions
  drops_the_bottom    | :fractions
}

fn Slip.index_for(self, crossing: Value) -> Value {
  :finite(x) = crossing else return match self {
    :gives_one => whole(1)
    :gives_infinity => Value.infinite
    else => whole(0)
  }

  // Six times a crossing, or its reciprocal, is always whole.
  sign = x.top.clamp(-1, 1)
  size = 6 * x.bottom / x.top.abs()
  match self {
    :reads_a_corner => whole(sign)
    :copies_the_crossing => crossing
    :clears_the_crossing => ratio(6 * x.top, x.bottom)
    :gives_one | :gives_infinity => whole(sign * size)
    :drops_the_minus => whole(size)
    :adds_a_minus => whole(-size)
    :keeps_the_fraction => ratio(x.bottom, x.top)
    :drops_the_bottom => whole(sign * x.bottom)
  }
}

test "a question that tests a step catches each way of getting it wrong, and names that step" {
  slip = each(Slip.all)
  for question in questions(each(Direction.naming, Direction.building)) {
    if not question.tests(slip.step) { continue }
    indices = question.plane.crossings.map(crossing => slip.index_for(crossing))
    answer = if question.direction == :naming {
      indices
    } else {
      indices.map(it => it.reciprocal())
    }

    expect question.mark(answer) == :wrong([slip.step.mistake])
  }
}

// These are counted by hand, as the questions less those that can't catch the mistake.
test "each step has the number of questions that it should" {
  counts = Step.all.map(step => questions(:naming).count(it => it.tests(step)))
  expect counts == [728 - 124 - 26 - 26, 728 - 4 * 26, 728 - 512, 728 - 2 * 124, 728 - 342 - 26]
}

test "whichever steps are still worked out, a step has questions from more than one family" {
  direction = each(Direction.naming, Direction.building)
  for step in Step.all {
    if direction == :building and step == :fractions { continue }

    // A beginner has the fewest questions to choose from.
    pool = questions(direction)
      .filter(it => it.tests(step) and not brings_in_another(it, step, Progress()))
    expect pool.any(it => not it.plane.fits(pool[0].plane.indices))
  }
}

test "any student gets a question on their weakest step, after any plane" (
  streaks: [Streak; 5],
  direction: Direction,
  last: (i8, i8, i8),
  seed: Int,
) {
  var progress = Progress(), rng = random.new(seed)
  for step in Step.all {
    for _ in 0..streaks[Int(step)] { progress.credit([step], had_working: false) }
  }

  plane = Plane.named(triple(last.0 % 4, last.1 % 4, last.2 % 4).map(it => Int(it)))
  probe = pick(progress, direction, plane, edit rng)
  expect streaks[Int(probe.step)] == streaks[..if direction == :naming { 5 } else { 4 }].min()
  expect probe.question.direction == direction and probe.question.tests(probe.step)
  expect not (plane is some(before) and before.fits(probe.question.plane.indices))
}

test "a beginner starts with no zeros, signs or fractions" {
  var rng = random.new(each(0..10))
  question = pick(Progress(), :naming, none, edit rng).question
  expect Step.all.filter(step => question.needs(step)) == [:crossings, :reciprocals]
}

test "after a relapse, the next question tests that step on another plane" {
  step = each(Step.reciprocals, Step.parallel, Step.signs)
  var progress = Progress(), rng = random.new(1), last: Plane? = none
  for _ in 0..4 { progress.credit(Step.all, had_working: false) }
  progress.relapse([step.mistake])
  for _ in 0..200 {
    probe = pick(progress, :building, last, edit rng)
    expect probe.step == step and probe.question.direction == :building
    expect not (last is some(plane) and plane.fits(probe.question.plane.indices))
    last = probe.question.plane
  }
}

test "on every plane, fractional crossings that are copied are skipped reciprocals" {
  for_parallel = each(whole(0), whole(1), ratio(1, 2), Value.infinite)
  drops_signs = each(false, true)
  for question in questions(:naming) {
    crossings = question.plane.crossings
    if crossings.all(it => it.is_whole() or it is :infinite) { continue }
    typed = crossings.map(it => if it is :infinite {
      for_parallel
    } else if drops_signs {
      it.abs()
    } else {
      it
    })

    var expected: List<Mistake> = [:skipped_reciprocals]
    if question.needs(:parallel) and not for_parallel.is_zero() {
      expected.push(:mishandled_parallel)
    }

    if drops_signs and question.tests(:signs) { expected.push(:lost_sign) }
    expect question.mark(typed) == :wrong(expected)
  }
}

test "on every plane, thirds that are rounded either way are skipped reciprocals alone" {
  (third, two_thirds) =
    each(("0.33", "0.67"), ("0,34", "0,66"), (".333333", "2/3"), ("0.324", "0.676"))
  for question in questions(:naming) {
    texts = question.plane.crossings.map(it => it.text())
    if not texts.any(it => it.ends_with("/3")) { continue }
    typed = texts.map(it => it.replace("1/3", third).replace("2/3", two_thirds).replace("∞", "0"))
    expect parse_each(typed).map(it => question.mark(it)) == Verdict.wrong([:skipped_reciprocals])
  }
}

test "looking a question up finds just what a search of them all does" {
  direction = each(Direction.naming, Direction.building)
  listed = Map.of(questions(direction), question => (question.givens(), question))
  sizes = [(1, 4), (1, 3), (1, 2), (2, 3), (1, 1), (2, 1), (3, 1), (4, 1)]
  numbers = sizes.flat_map(((top, bottom)) => [ratio(top, bottom), ratio(-top, bottom)])
  var found = 0
  for givens in triples(numbers + [whole(0), Value.infinite]) {
    expect find(direction, givens) == listed.get(givens)
    if listed.has(givens) { found += 1 }
  }

  expect found == questions(direction).size
}
