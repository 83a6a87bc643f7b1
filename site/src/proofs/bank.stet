// Why there's always a question to pick.
part of bank

// Whether a question needs no other step that's met one at a time, and so suits any student.
fn stands_alone(probe: Probe) -> Bool {
  claim if result {
    every other: Step {
      other is :crossings | :reciprocals or other == probe.step or not probe.question.needs(other)
    }
  }

  [Step.parallel, Step.signs, Step.fractions].all(
    other => other == probe.step or not probe.question.needs(other)
  )
}

// Two questions from the bank that test one step alone, and aren't parallel.
type Spares { direction: Direction, first: Probe, second: Probe }
  claim questions(@direction).has(@first.question) and questions(@direction).has(@second.question)
  claim @first.step == @second.step and stands_alone(@first) and stands_alone(@second)
  claim not are_parallel(@first.question.plane.indices, @second.question.plane.indices)

fn Spares.of(direction: Direction, step: Step) -> Spares? {
  all = questions(direction)
  pool = all.filter_map(question => Probe.of(question, step)).filter(stands_alone)
  first = try pool.first()
  second = try pool.first_where(it => not repeats(it.question, first.question.plane))
  Spares { direction, first, second }
}

// The build works this out from the whole bank. If a step has no spares, `candidates` isn't proved.
const spares: List<Spares> =
  Direction.all.flat_map(direction => Step.all.filter_map(step => Spares.of(direction, step)))

// The last plane is parallel to one of the two spares at most.
proof fn one_always_suits(
  list: [Spares],
  step: Step,
  progress: Progress,
  direction: Direction,
  last: Plane?,
) {
  require any it in list { it.direction == direction and it.first.step == step }

  claim any question in questions(direction) {
    question.tests(step)
      and not is_parallel_to(question, last)
      and not brings_in_another(question, step, progress)
  }

  if list.first_where(it => it.direction == direction and it.first.step == step) is some(two) {
    (first, second) = (two.first.question, two.second.question)
    prove not brings_in_another(first, step, progress)
    prove not brings_in_another(second, step, progress)
    if last is some(plane)
        and are_parallel(plane.indices, first.plane.indices)
        and are_parallel(plane.indices, second.plane.indices) {
      parallel_to_the_same(plane.indices, first.plane.indices, second.plane.indices)
    }
  }
}
