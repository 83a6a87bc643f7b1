// That a question which tests a step can't be passed without it. The two theorems come first, and
// then their lemmas.
part of question

// No answer that a probe accepts is the one that its mistake gives.
pub proof fn mistake_never_passes(probe: Probe, answer: Triple<Value>) {
  require probe.question.mark(answer) is :right

  claim answer != probe.question.answer_with(probe.step.mistake)
}

// A question that tests a step can't be passed by leaving that step out.
pub proof fn passing_takes_the_skill(question: Question, step: Step, answer: Triple<Value>) {
  require question.tests(step) and question.mark(answer) is :right

  claim question.shows_skill(step, answer)

  if step is :crossings | :reciprocals and not question.shows_skill(step, answer) {
    if question.direction == :naming {
      named_without_skill(question.plane, step, answer)
    } else {
      built_without_skill(question.plane, step, answer)
    }

    equal_sizes_are_ones(question.plane)
  }

  if step == :fractions { named_by_multiplying(question.plane, answer) }
}

// Whether an answer shows that the student did this step, whatever else they did.
spec fn Question.shows_skill(self, step: Step, answer: Triple<Value>) -> Bool {
  match step {
    // Somewhere it's not just a corner of the cell.
    :crossings => answer.any(it => it is :finite(x) and (x.top.abs() > 1 or x.bottom > 1))
    :reciprocals => any axis in Axis.all {
      @plane.crossings.at(axis) is :finite(_) and answer.at(axis) != @givens().at(axis)
    }
    :parallel =>
      answer.any(it => if @direction == :naming { it.is_zero() } else { it is :infinite })
    :signs =>
      answer.any(it => it.is_negative()) and answer.any(it => it is :finite(x) and x.top > 0)
    :fractions => answer.all(it => it.is_whole()) and any first in Axis.all {
      any second in Axis.all {
        differ_from_tops(
          answer.at(first),
          @plane.crossings.at(first),
          answer.at(second),
          @plane.crossings.at(second),
        )
      }
    }
  }
}

// Whether two indices have sizes that aren't in the ratio of their reciprocals' tops.
spec fn differ_from_tops(
  index: Value,
  crossing: Value,
  other_index: Value,
  other_crossing: Value,
) -> Bool {
  (:finite(h), :finite(x), :finite(k), :finite(y)) =
    (index, crossing, other_index, other_crossing) else return false
  h.top.abs() * y.bottom != k.top.abs() * x.bottom
}

// A right answer that's all corners, or is just the given numbers, has indices of one size.
proof fn named_without_skill(plane: Plane, step: Step, answer: Triple<Value>) {
  require step is :crossings | :reciprocals and mark_indices(plane, answer) is :right
  require not Question { direction: :naming, plane }.shows_skill(step, answer)

  claim has_equal_sizes(plane.indices)

  if whole_numbers(answer) is some(given) {
    fits_just_the_parallel(plane, plane.indices, given)
    if step == :reciprocals { own_crossings(plane, given) }
    sizes_in_ratio(given.a, given.b, plane.indices.a, plane.indices.b)
    sizes_in_ratio(given.a, given.c, plane.indices.a, plane.indices.c)
    sizes_in_ratio(given.b, given.c, plane.indices.b, plane.indices.c)
  }
}

proof fn built_without_skill(plane: Plane, step: Step, answer: Triple<Value>) {
  require step is :crossings | :reciprocals and mark_crossings(plane, answer) is :right
  require not Question { direction: :building, plane }.shows_skill(step, answer)

  claim has_equal_sizes(plane.indices)

  if Plane.through(answer) is some(built) {
    fits_just_the_parallel(built, built.indices, plane.indices)
    if step == :reciprocals {
      own_crossings(built, plane.indices)
    } else {
      corners(built, plane.indices)
    }
  }
}

spec fn is_own_crossing(index: Int, crossing: Value) -> Bool {
  if crossing is :finite(x) { x.top == index and x.bottom == 1 } else { true }
}

proof fn own_crossings(plane: Plane, indices: Indices) {
  require plane.fits(indices)
  require every axis in Axis.all { is_own_crossing(indices.at(axis), plane.crossings.at(axis)) }

  claim has_equal_sizes(indices)

  // hx = ky becomes h² = k².
  equal_squares(indices.a, indices.b)
  equal_squares(indices.a, indices.c)  // And h² = l².
  equal_squares(indices.b, indices.c)  // And k² = l².
}

proof fn corners(plane: Plane, indices: Indices) {
  require plane.fits(indices)
  require every axis in Axis.all {
    if plane.crossings.at(axis) is :finite(x) { (x.top == 1 or x.top == -1) and x.bottom == 1 }
  }

  claim has_equal_sizes(indices)
}

proof fn equal_squares(h: Int, k: Int) {
  claim if h * h == k * k { h == k or h == -k }
}

proof fn sizes_in_ratio(h: Int, k: Int, other_h: Int, other_k: Int) {
  require h * other_k == k * other_h and (h == 0) == (other_h == 0) and (k == 0) == (other_k == 0)

  claim if are_one_size(h, k) { are_one_size(other_h, other_k) }
}

// Right indices are in the ratio of the reciprocals' tops only if the bottoms are the same.
proof fn named_by_multiplying(plane: Plane, answer: Triple<Value>) {
  require mark_indices(plane, answer) is :right and not has_one_bottom(plane)

  claim Question { direction: :naming, plane }.shows_skill(:fractions, answer)

  if whole_numbers(answer) is some(given) {
    real = plane.crossings
    tops_in_ratio(given.a, real.a, given.b, real.b)
    tops_in_ratio(given.a, real.a, given.c, real.c)
    tops_in_ratio(given.b, real.b, given.c, real.c)
  }
}

// The same for two of the axes.
proof fn tops_in_ratio(h: Int, first: Value, k: Int, second: Value) {
  require is_level(h, first, k, second) and (h == 0) == (first is :infinite)

  claim if (first, second) is (:finite(x), :finite(y))
      and h.abs() * y.bottom == k.abs() * x.bottom {
    x.top.abs() == y.top.abs()
  }

  if (first, second) is (:finite(x), :finite(y)) and h.abs() * y.bottom == k.abs() * x.bottom {
    cancel(x.top.abs(), y.top.abs(), h.abs() * y.bottom)
  }
}
