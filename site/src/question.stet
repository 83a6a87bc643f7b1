// A question, and which steps it puts to the test.
import json { Json }
import ./axes { Triple }
import ./fraction { Value, whole }
import ./marking { Verdict, mark_crossings, mark_indices }
import ./mistakes { Mistake }
import ./plane { Plane }
import ./progress { Step }
import ./skipping { can_skip_reciprocals, has_equal_crossings }

// The student either names a plane that's drawn, or builds one from its indices.
pub type Direction = naming | building
pub Direction is Json

pub data Question { direction: Direction, plane: Plane }

// The numbers that the student starts from.
pub fn Question.givens(self) -> Triple<Value> {
  match @direction {
    :naming => @plane.crossings
    :building => @plane.indices.map(index => whole(index))
  }
}

// An answer is three indices when naming, and three crossings when building.
pub fn Question.mark(self, answer: Triple<Value>) -> Verdict {
  match @direction {
    :naming => mark_indices(@plane, answer)
    :building => mark_crossings(@plane, answer)
  }
}

pub fn Question.answer(self) -> Triple<Value> {
  claim @mark(result) is :right

  match @direction {
    :naming => @plane.indices.map(index => whole(index))
    :building => @plane.crossings
  }
}

pub fn Question.answer_with(self, mistake: Mistake) -> Triple<Value> {
  match @direction {
    :naming => mistake.indices_for(@plane)
    :building => mistake.indices_for(@plane).map(index => index.reciprocal())
  }
}

// Whether there's anything to do at this step.
pub fn Question.needs(self, step: Step) -> Bool {
  match step {
    :crossings | :reciprocals => true
    :parallel => @plane.crossings.any(it => it is :infinite)
    :signs => @plane.crossings.any(it => it.is_negative())
    :fractions => @direction == :naming and not @plane.reciprocals().all(it => it.is_whole())
  }
}

// Whether this step's mistake would be caught, and known for what it is. A step can be needed but
// not tested: (1 1 0) comes out the same without reciprocals.
pub fn Question.tests(self, step: Step) -> Bool {
  claim if result and step == :reciprocals { not can_skip_reciprocals(@plane) }

  if step == :reciprocals and has_equal_crossings(@plane) { return false }
  @mark(@answer_with(step.mistake)) == :wrong([step.mistake])
}

// A question that's meant to test one step.
pub type Probe { pub readonly question: Question, pub readonly step: Step }
  claim @question.mark(@question.answer_with(@step.mistake)) == :wrong([@step.mistake])
  claim if @step == :reciprocals { not can_skip_reciprocals(@question.plane) }

pub fn Probe.of(question: Question, step: Step) -> Probe? {
  if question.tests(step) { Probe { question, step } } else { none }
}

// No answer that a probe accepts is the one that its mistake gives.
pub proof fn mistake_never_passes(probe: Probe, answer: Triple<Value>) {
  require probe.question.mark(answer) is :right

  claim answer != probe.question.answer_with(probe.step.mistake)
}
