import ./bank
import ./fraction { ratio }
import ./samples { plane_at, values }

fn naming(crossings: Str) -> Question {
  Question { direction: :naming, plane: plane_at(crossings) }
}

fn tested(question: Question) -> List<Step> { Step.all.filter(step => question.tests(step)) }

test "each mistake gives the answer that a student would" {
  question = naming("2/3 -1 inf")
  expect question.answer() == values("3 -2 0")
  expect question.answer_with(:wrong_crossing) == values("1 -1 0")
  expect question.answer_with(:skipped_reciprocals) == values("2/3 -1 0")
  expect question.answer_with(:mishandled_parallel) == values("3 -2 1")
  expect question.answer_with(:lost_sign) == values("3 2 0")
  expect question.answer_with(:uncleared_fractions) == values("3/2 -1 0")
  expect tested(question) == Step.all
}

test "when building, a mistake gives crossings" {
  question = Question { direction: :building, plane: plane_at("1/2 -1 inf") }
  expect question.answer_with(:skipped_reciprocals) == values("2 -1 inf")
  expect question.answer_with(:mishandled_parallel) == values("1/2 -1 1")
  expect question.answer_with(:lost_sign) == values("1/2 1 inf")
}

test "a question doesn't test a mistake that happens to give a parallel plane" {
  expect tested(naming("1/2 1/2 1/2")) == []
  expect tested(naming("-1 -1 inf")) == [:parallel]
  expect tested(naming("1/3 -1/3 1/3")) == [:signs]
  expect tested(naming("-1 -1/2 -1")) == [:crossings, :reciprocals]
}

// This says which mistakes change a plane from the look of its indices, with no marking.
test "every question tests just the mistakes that would change its plane" {
  for question in bank.questions(each(Direction.naming, Direction.building)) {
    Triple { a, b, c } = question.plane.indices
    sizes = Set.of([a, b, c].filter(index => index != 0).map(index => index.abs()))
    expect question.tests(:reciprocals) == (sizes.size > 1)
    expect question.tests(:parallel) == (a * b * c == 0)
    expect question.tests(:signs) == (a * b < 0 or a * c < 0 or b * c < 0)
    expect Step.all.all(step => question.needs(step) or not question.tests(step))
    expect question.mark(question.answer()) == :right
  }
}

// A student who puts every crossing at a corner writes only 1, −1 and 0. If the crossings all have
// one bottom, that's either right or, as for 1/3 and 2/3, the reciprocals with their bottoms
// dropped.
test "a question tests the crossings just if two of them are in different parts of an edge" {
  for question in bank.questions(each(Direction.naming, Direction.building)) {
    Triple { a, b, c } = question.plane.crossings.map(it => it.text().replace("−", ""))
    parts = [a, b, c].filter(it => it != "∞").map(it => Text(it.cut('/').1 else "1"))
    expect question.tests(:crossings) == (Set.of(parts).size > 1)
  }
}

// No other crossing that's asked has a reciprocal that isn't whole.
test "a question tests whole numbers just if it's a plane to name that crosses at 2/3 and elsewhere" {
  for question in bank.questions(each(Direction.naming, Direction.building)) {
    has_two_thirds = question.plane.crossings.any(it => it.text() is "2/3" | "−2/3")
    has_another = question.plane.crossings.any(it => it.text() is not "2/3" | "−2/3" | "∞")
    expect question.tests(:fractions)
      == (question.direction == :naming and has_two_thirds and has_another)
  }
}

// The ways that a student gets a step wrong on one axis, as the index that they write for it.
table Slip            | step: Step {
  reads_a_corner      | :crossings
  copies_the_crossing | :reciprocals
  clears_the_crossing | :reciprocals
  gives_one           | :parallel
  gives_infinity      | :parallel
  drops_the_minus     | :signs
  adds_a_minus        | :signs
  keeps_the_fraction  | :fractions
  drops_the_bottom    | :fractions
}

fn Slip.index_for(self, crossing: Value) -> Value {
  :finite(x) = crossing else return match self {
    :gives_one => whole(1)
    :gives_infinity => Value.infinite
    else => whole(0)
  }

  // Six times a crossing, or its reciprocal, is always whole.
  sign = x.top.clamp(-1, 1)
  size = 6 * x.bottom / x.top.abs()
  match self {
    :reads_a_corner => whole(sign)
    :copies_the_crossing => crossing
    :clears_the_crossing => ratio(6 * x.top, x.bottom)
    :gives_one | :gives_infinity => whole(sign * size)
    :drops_the_minus => whole(size)
    :adds_a_minus => whole(-size)
    :keeps_the_fraction => ratio(x.bottom, x.top)
    :drops_the_bottom => whole(sign * x.bottom)
  }
}

test "a question that tests a step catches each way of getting it wrong, and names that step" {
  slip = each(Slip.all)
  for question in bank.questions(each(Direction.naming, Direction.building)) {
    if not question.tests(slip.step) { continue }
    indices = question.plane.crossings.map(crossing => slip.index_for(crossing))
    answer = if question.direction == :naming {
      indices
    } else {
      indices.map(it => it.reciprocal())
    }

    expect question.mark(answer) == :wrong([slip.step.mistake])
  }
}

// These are counted by hand, as the questions less those that can't catch the mistake.
test "each step has the number of questions that it should" {
  counts = Step.all.map(step => bank.questions(:naming).count(it => it.tests(step)))
  expect counts == [728 - 124 - 26 - 26, 728 - 4 * 26, 728 - 512, 728 - 2 * 124, 728 - 342 - 26]
}
