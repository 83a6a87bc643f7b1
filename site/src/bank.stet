// All the questions that can be asked, and the choice of the next one.
import random { Rng }
import ./axes { Triple, triple }
import ./fraction { Value, ratio }
import ./marking { whole_numbers }
import ./parallel { are_parallel, fits_just_the_parallel, parallel_to_the_same }
import ./plane { Indices, Plane }
import ./progress { Progress, Step }
import ./question { Direction, Probe, Question }

part proofs/bank

// A plane to name crosses each axis within the cell, at a half or a third, which can be read by
// eye.
fn crossings_to_name() -> List<Value> {
  sizes = [(1, 3), (1, 2), (2, 3), (1, 1)]
  crossings = sizes.flat_map(((top, bottom)) => [ratio(top, bottom), ratio(-top, bottom)])
  crossings + [Value.infinite]
}

fn planes_to_name() -> List<Plane> {
  triples(crossings_to_name()).filter_map(it => Plane.through(it))
}

// A plane to build has indices up to 3, in lowest terms. The handles start on a (1 1 1) plane, so
// that family is left out.
const indices_to_build = [-3, -2, -1, 0, 1, 2, 3]

fn plane_to_build(indices: Indices) -> Plane? {
  plane = try Plane.named(indices)
  if plane.indices == indices and not plane.fits(triple(1, 1, 1)) { plane } else { none }
}

fn planes_to_build() -> List<Plane> { triples(indices_to_build).filter_map(plane_to_build) }

fn triples<T: Copy>(choices: [T]) -> List<Triple<T>> {
  choices.flat_map(a => choices.flat_map(b => choices.map(c => triple(a, b, c))))
}

pub fn questions(direction: Direction) -> List<Question> {
  claim every question in result { question.direction == direction }

  planes = if direction == :naming { planes_to_name() } else { planes_to_build() }
  planes.map(plane => Question { direction, plane })
}

// The question that starts from these numbers, if there's one. It doesn't list all the questions,
// since a class's results can have thousands to look up.
pub fn find(direction: Direction, givens: Triple<Value>) -> Question? {
  if direction == :naming {
    crossings = crossings_to_name()
    if not givens.all(it => crossings.has(it)) { return none }
    return Question { direction, plane: try Plane.through(givens) }
  }

  indices = try whole_numbers(givens)
  if not indices.all(it => indices_to_build.has(it)) { return none }
  Question { direction, plane: try plane_to_build(indices) }
}

// Picks a question that tests the student's weakest step, and isn't parallel to the last one.
pub fn pick(progress: Progress, direction: Direction, last: Plane?, edit rng: Rng) -> Probe {
  claim result.question.direction == direction
  claim every step: Step {
    if can_practice(direction, step) { progress.streak(result.step) <= progress.streak(step) }
  }

  claim not is_parallel_to(result.question, last)

  step = weakest_step(progress, direction, edit rng)
  one_of(candidates(step, progress, direction, last), edit rng)
}

fn one_of(probes: [Probe], edit rng: Rng) -> Probe {
  proved require not probes.is_empty()
  claim never panics
  claim probes.has(result)

  rng.choice(probes) else panic("every step has questions that test it alone")
}

fn candidates(step: Step, progress: Progress, direction: Direction, last: Plane?) -> List<Probe> {
  claim if can_practice(direction, step) { not result.is_empty() }
  claim every probe in result {
    probe.step == step
      and probe.question.direction == direction
      and not is_parallel_to(probe.question, last)
  }

  fitting = questions(direction).filter(question => suits(question, step, progress, last))

  proof if can_practice(direction, step) {
    one_always_suits(spares, step, progress, direction, last)
  }

  fitting.filter_map(question => Probe.of(question, step))
}

fn suits(question: Question, step: Step, progress: Progress, last: Plane?) -> Bool {
  not repeats(question, last) and not brings_in_another(question, step, progress)
}

fn repeats(question: Question, last: Plane?) -> Bool {
  claim result == is_parallel_to(question, last)

  proof if last is some(plane) {
    fits_just_the_parallel(plane, plane.indices, question.plane.indices)
  }

  last is some(plane) and plane.fits(question.plane.indices)
}

spec fn is_parallel_to(question: Question, last: Plane?) -> Bool {
  last is some(plane) and are_parallel(plane.indices, question.plane.indices)
}

// Only a plane to name has fractions to clear.
fn can_practice(direction: Direction, step: Step) -> Bool {
  claim result == not (direction == :building and step == :fractions)

  direction == :naming or step != :fractions
}

// Steps that are still worked out are taken in order. Among any others that tie, it's by chance.
fn weakest_step(progress: Progress, direction: Direction, edit rng: Rng) -> Step {
  claim never panics
  claim can_practice(direction, result)
  claim every step: Step {
    if can_practice(direction, step) { progress.streak(result) <= progress.streak(step) }
  }

  var steps = Step.all.filter(step => can_practice(direction, step))
  if not steps.any(step => progress.help(step) == :worked) { rng.shuffle(edit steps) }
  steps.min_by(step => progress.streak(step)) else panic("there's always a step")
}

// Every question has crossings and reciprocals, but the other steps are met one at a time.
fn brings_in_another(question: Question, step: Step, progress: Progress) -> Bool {
  claim if result {
    any other: Step {
      other is :parallel | :signs | :fractions and other != step and question.needs(other)
    }
  }

  [Step.parallel, Step.signs, Step.fractions].any(
    other => other != step and question.needs(other) and progress.help(other) == :worked
  )
}
