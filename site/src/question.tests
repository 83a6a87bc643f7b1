import ./samples { plane_at, values }

fn naming(crossings: Str) -> Question {
  Question { direction: :naming, plane: plane_at(crossings) }
}

fn tested(question: Question) -> List<Step> { Step.all.filter(step => question.tests(step)) }

test "each mistake gives the answer that a student would" {
  question = naming("2/3 -1 inf")
  expect question.answer() == values("3 -2 0")
  expect question.answer_with(:wrong_crossing) == values("1 -1 0")
  expect question.answer_with(:skipped_reciprocals) == values("2/3 -1 0")
  expect question.answer_with(:mishandled_parallel) == values("3 -2 1")
  expect question.answer_with(:lost_sign) == values("3 2 0")
  expect question.answer_with(:uncleared_fractions) == values("3/2 -1 0")
  expect tested(question) == Step.all
}

test "when building, a mistake gives crossings" {
  question = Question { direction: :building, plane: plane_at("1/2 -1 inf") }
  expect question.answer_with(:skipped_reciprocals) == values("2 -1 inf")
  expect question.answer_with(:mishandled_parallel) == values("1/2 -1 1")
  expect question.answer_with(:lost_sign) == values("1/2 1 inf")
}

test "a question doesn't test a mistake that happens to give a parallel plane" {
  expect tested(naming("1/2 1/2 1/2")) == []
  expect tested(naming("-1 -1 inf")) == [:parallel]
  expect tested(naming("1/3 -1/3 1/3")) == [:signs]
  expect tested(naming("-1 -1/2 -1")) == [:crossings, :reciprocals]
}
