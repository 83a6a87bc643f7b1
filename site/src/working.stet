// The working for each step of a question.
import ./axes { Axis, Triple }
import ./fraction { Value, whole }
import ./progress { Step }
import ./question { Direction, Question }

// Naming starts from the crossings, and building ends with them.
pub fn order(direction: Direction) -> List<Step> {
  match direction {
    :naming => [:crossings, :reciprocals, :parallel, :signs, :fractions]
    :building => [:reciprocals, :parallel, :signs, :crossings]
  }
}

// What a step does on one axis, or none if it does nothing there. If the plane has no parallel
// axis, or no minus, that step's working is for a student who gave it one.
pub fn line(question: Question, step: Step, axis: Axis) -> Text? {
  crossing = question.plane.crossings.at(axis)
  given = question.givens().at(axis)
  flipped = "{given.text()} → {given.reciprocal().text()}"
  (sought, if_parallel) = if question.direction == :naming {
    (axis.index, "0")
  } else {
    (axis.name, "∞")
  }

  match step {
    :crossings => crossing.text()
    :reciprocals if crossing is :finite(_) => flipped
    :parallel if crossing is :infinite => flipped
    // These don't give the reciprocal, since that's another step's to show.
    :parallel if not question.needs(step) => "{given.text()} → {sought} ≠ {if_parallel}"
    :signs if crossing.is_negative() => "{given.text()} → {sought} < 0"
    :signs if crossing is :finite(_) and not question.needs(step) => "{given.text()} → {sought} > 0"
    :fractions => {
      index = whole(question.plane.indices.at(axis))
      "{crossing.reciprocal().text()} × {question.plane.multiplier().text()} = {index.text()}"
    }
    else => none
  }
}

// What belongs in a step's blanks, if it gives three numbers that are worth writing down.
pub fn blanks(question: Question, step: Step) -> Triple<Value>? {
  match step {
    :crossings if question.direction == :naming => question.plane.crossings
    :reciprocals => question.givens().map(it => it.reciprocal())
    else => none
  }
}
