// A question, and which steps it puts to the test.
import json { Json }
import ./axes { Axis, Triple }
import ./factors { cancel }
import ./fraction { Value, whole }
import ./marking { Verdict, implied_indices, mark_crossings, mark_indices, whole_numbers }
import ./mistakes {
  Mistake, copies_fractional_crossings, follows_crossings, loses_a_sign, mishandles_parallel,
  skips_reciprocals,
}
import ./parallel { are_parallel, fits_just_the_parallel }
import ./plane { Indices, Plane, is_level }
import ./progress { Step }
import ./skipping {
  can_skip_reciprocals, equal_sizes_are_ones, sizes_follow_crossings, has_equal_crossings,
  has_equal_sizes, are_one_size, has_one_bottom,
}

part proofs/question

// The student either names a plane that's drawn, or builds one from its indices.
pub type Direction = naming | building
pub Direction is Json

pub data Question { direction: Direction, plane: Plane }

// The numbers that the student starts from.
pub fn Question.givens(self) -> Triple<Value> {
  match @direction {
    :naming => @plane.crossings
    :building => @plane.indices.map(index => whole(index))
  }
}

pub fn Question.turned(self) -> Question {
  claim result.direction == @direction and result.plane == @plane.turned()

  Question { ..self, plane: @plane.turned() }
}

// An answer is three indices when naming, and three crossings when building.
pub fn Question.mark(self, answer: Triple<Value>) -> Verdict {
  // Any parallel plane is accepted, and nothing else is.
  spec is_naming = @direction == :naming
  spec meant = if is_naming { whole_numbers(answer) } else { Plane.through(answer)?.indices }
  claim (result is :right) == (meant is some(indices) and are_parallel(@plane.indices, indices))

  // The three main mistakes are named whenever they're made.
  spec implied = if is_naming { answer } else { implied_indices(answer) }
  claim result.names(:lost_sign) == loses_a_sign(@plane, answer)
  claim result.names(:mishandled_parallel) == mishandles_parallel(@plane, implied)
  claim if result is :wrong(_) and skips_reciprocals(@plane, implied) {
    result.names(:skipped_reciprocals)
  }

  claim if result.names(:skipped_reciprocals) {
    follows_crossings(@plane, implied)
      or (is_naming and copies_fractional_crossings(@plane, answer))
  }

  match @direction {
    :naming => mark_indices(@plane, answer)
    :building => mark_crossings(@plane, answer)
  }
}

pub fn Question.answer(self) -> Triple<Value> {
  claim @mark(result) is :right

  match @direction {
    :naming => @plane.indices.map(index => whole(index))
    :building => @plane.crossings
  }
}

pub fn Question.answer_with(self, mistake: Mistake) -> Triple<Value> {
  match @direction {
    :naming => mistake.indices_for(@plane)
    :building => mistake.indices_for(@plane).map(index => index.reciprocal())
  }
}

// Whether there's anything to do at this step.
pub fn Question.needs(self, step: Step) -> Bool {
  claim result == match step {
    :crossings | :reciprocals => true
    :parallel => @plane.indices.any(index => index == 0)
    :signs => @plane.indices.any(index => index < 0)
    :fractions =>
      @direction == :naming and @plane.crossings.any(it => it is :finite(x) and x.top.abs() != 1)
  }

  match step {
    :crossings | :reciprocals => true
    :parallel => @plane.crossings.any(it => it is :infinite)
    :signs => @plane.crossings.any(it => it.is_negative())
    :fractions => @direction == :naming and not @plane.reciprocals().all(it => it.is_whole())
  }
}

// Whether this step's mistake would be caught, and known for what it is. A step can be needed but
// not tested: (1 1 0) comes out the same without reciprocals.
pub fn Question.tests(self, step: Step) -> Bool {
  claim if result and step == :reciprocals { not can_skip_reciprocals(@plane) }
  claim if result { @needs(step) }
  claim if result { @has_a_trap(step) }

  proof sizes_follow_crossings(@plane, @plane.indices)
  if step == :reciprocals and has_equal_crossings(@plane) { return false }
  if step == :fractions and has_one_bottom(@plane) { return false }
  @mark(@answer_with(step.mistake)) == :wrong([step.mistake])
}

// A question that's meant to test one step.
pub type Probe { pub readonly question: Question, pub readonly step: Step }
  claim @question.mark(@question.answer_with(@step.mistake)) == :wrong([@step.mistake])
  claim @question.tests(@step)
  claim if @step == :reciprocals { not can_skip_reciprocals(@question.plane) }

pub fn Probe.of(question: Question, step: Step) -> Probe? {
  claim (result is not none) == question.tests(step)
  claim if result is some(probe) { probe.question == question and probe.step == step }

  if question.tests(step) { Probe { question, step } } else { none }
}

// What a question must have in it to catch a student who can't do this step. This goes by the plane
// alone, and not by the marking or by what a mistake is thought to give.
spec fn Question.has_a_trap(self, step: Step) -> Bool {
  crossings = @plane.crossings
  match step {
    :crossings => @plane.indices.any(index => index.abs() > 1)
    :reciprocals => not has_equal_sizes(@plane.indices)
    :parallel => crossings.any(it => it is :infinite)
    :signs => @plane.indices.any(index => index < 0) and @plane.indices.any(index => index > 0)
    :fractions => @direction == :naming
      and crossings.any(
        it => it is :finite(x)
          and crossings.any(other => other is :finite(y) and x.top.abs() != y.top.abs())
      )
  }
}
