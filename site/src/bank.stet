// All the questions that can be asked, and the choice of the next one.
import random { Rng }
import ./axes { Triple, triple }
import ./fraction { Value, ratio, whole }
import ./plane { Plane }
import ./progress { Progress, Step }
import ./question { Direction, Probe, Question }

// A plane to name crosses each axis within the cell, at a half or a third, which can be read by
// eye.
fn planes_to_name() -> List<Plane> {
  sizes = [(1, 3), (1, 2), (2, 3), (1, 1)]
  crossings = sizes.flat_map(((top, bottom)) => [ratio(top, bottom), ratio(-top, bottom)])
  triples(crossings + [Value.infinite]).filter_map(it => Plane.through(it))
}

// A plane to build has indices up to 3, in lowest terms. The handles start on a (1 1 1) plane, so
// that family is left out.
fn planes_to_build() -> List<Plane> {
  triples([-3, -2, -1, 0, 1, 2, 3]).filter_map(indices => {
    plane = try Plane.named(indices)
    if plane.indices == indices and not plane.fits(triple(1, 1, 1)) { some(plane) } else { none }
  })
}

fn triples<T: Copy>(choices: [T]) -> List<Triple<T>> {
  choices.flat_map(a => choices.flat_map(b => choices.map(c => triple(a, b, c))))
}

pub fn questions(direction: Direction) -> List<Question> {
  planes = if direction == :naming { planes_to_name() } else { planes_to_build() }
  planes.map(plane => Question { direction, plane })
}

// Picks a question that tests the student's weakest step, and isn't parallel to the last one.
pub fn pick(progress: Progress, direction: Direction, last: Plane?, edit rng: Rng) -> Probe {
  step = weakest_step(progress, direction, edit rng)
  fitting = questions(direction).filter(
    question => not (last is some(plane) and plane.fits(question.plane.indices))
      and not brings_in_another(question, step, progress)
  )
  rng.choice(fitting.filter_map(question => Probe.of(question, step)))
    else panic("every step has questions that test it alone")
}

// Steps that are still worked out are taken in order. Among any others that tie, it's by chance.
fn weakest_step(progress: Progress, direction: Direction, edit rng: Rng) -> Step {
  var steps = Step.all.filter(step => direction == :naming or step != :fractions)
  if not steps.any(step => progress.help(step) == :worked) { rng.shuffle(edit steps) }
  steps.min_by(step => progress.streak(step)) else panic("there's always a step")
}

// Every question has crossings and reciprocals, but the other steps are met one at a time.
fn brings_in_another(question: Question, step: Step, progress: Progress) -> Bool {
  [Step.parallel, Step.signs, Step.fractions].any(
    other => other != step and question.needs(other) and progress.help(other) == :worked
  )
}
