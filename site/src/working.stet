// The working for each step of a question.
import ./axes { Axis, Triple }
import ./fraction { Value, whole }
import ./progress { Step }
import ./question { Question }

// The numbers that the student starts from.
fn givens(question: Question) -> Triple<Value> {
  if question.direction == :naming {
    question.plane.crossings
  } else {
    question.plane.reciprocals()
  }
}

// What a step does on one axis, or none if it does nothing there.
pub fn line(question: Question, step: Step, axis: Axis) -> Text? {
  crossing = question.plane.crossings.at(axis)
  given = givens(question).at(axis)
  flipped = "{given.text()} → {given.reciprocal().text()}"
  match step {
    :crossings => crossing.text()
    :reciprocals if crossing is :finite(_) => flipped
    :parallel if crossing is :infinite => flipped
    :signs if crossing.is_negative() => flipped
    :fractions => {
      index = whole(question.plane.indices.at(axis))
      "{crossing.reciprocal().text()} × {question.plane.multiplier().text()} = {index.text()}"
    }
    else => none
  }
}

// What belongs in a step's blanks, if it gives three numbers that are worth writing down.
pub fn blanks(question: Question, step: Step) -> Triple<Value>? {
  match step {
    :crossings if question.direction == :naming => question.plane.crossings
    :reciprocals => givens(question).map(it => it.reciprocal())
    else => none
  }
}
