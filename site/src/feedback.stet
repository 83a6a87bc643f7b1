// What the page says about an answer.
import icons { Icon }
import ./attempt { Attempt }
import ./axes { Triple }
import ./fraction { Value }
import ./mistakes { Mistake, axes_with_wrong_zero }
import ./notation { Miller, Values }
import ./outcome { Outcome }
import ./question { Direction, Question }
import ./words { Say, say }

pub view Feedback(attempt: Attempt) {
  <div role="status">
    if attempt.is_revealed {
      <div class="feedback">
        <h3>
          <Icon name={icons.eye}/>
          {say(:solution)} " "
          <Answer direction={attempt.question.direction} answer={attempt.question.answer()}/>
        </h3>
      </div>
    } else if attempt.latest is some(marked) {
      match marked.verdict {
        :right => <Right question={attempt.question} answer={marked.answer}/>
        :wrong(found) => <Wrong question={attempt.question} answer={marked.answer} found={found}/>
      }
    }
  </div>
}

pub view Answer(direction: Direction, answer: Triple<Value>) {
  if direction == :naming { <Miller indices={answer}/> } else { <Values values={answer}/> }
}

view Right(question: Question, answer: Triple<Value>) {
  <div class="feedback right">
    <h3>
      <Icon name={icons.circle_check}/>
      {say(:right)} " "
      <Answer direction={question.direction} answer={answer}/>
    </h3>
    if answer != question.answer() {
      <p>
        {say(:also_right)} " "
        <Answer direction={question.direction} answer={question.answer()}/> "."
      </p>
    }
  </div>
}

view Wrong(question: Question, answer: Triple<Value>, found: [Mistake]) {
  <div class="feedback wrong">
    <h3>
      <Icon name={icons.circle_x}/>
      {say(:wrong)} " "
      <Answer direction={question.direction} answer={answer}/>
    </h3>
    <Remarks question={question} answer={answer} found={found}/>
  </div>
}

pub view Remarks(question: Question, answer: Triple<Value>, found: [Mistake]) {
  for mistake in found {
    <p><strong>"{say(name_of(mistake))}."</strong> " " {explain(mistake, question, answer)}</p>
  }
}

pub table name_of(mistake: Mistake) -> Say {
  :wrong_crossing      => :wrong_crossing
  :skipped_reciprocals => :skipped_reciprocals
  :mishandled_parallel => :mishandled_parallel
  :lost_sign           => :lost_sign
  :uncleared_fractions => :uncleared_fractions
}

// Each screen has its own words for a question that has no answer.
pub fn describe(outcome: Outcome, if_unanswered: Say) -> Text {
  match outcome {
    :right => "✓ {say(:ticked)}"
    :wrong(found) => found.map(mistake => say(name_of(mistake))).join(" · ")
    :unanswered => say(if_unanswered)
  }
}

fn explain(mistake: Mistake, question: Question, answer: Triple<Value>) -> Text {
  match mistake {
    :wrong_crossing => say(:why_crossing(question.direction))
    :skipped_reciprocals => say(:why_reciprocals(question.direction))
    :mishandled_parallel => explain_parallel(question, answer)
    :lost_sign => say(:why_sign(question.direction))
    :uncleared_fractions => say(:why_fractions)
  }
}

fn explain_parallel(question: Question, answer: Triple<Value>) -> Text {
  indices = if question.direction == :naming { answer } else { answer.map(it => it.reciprocal()) }
  sentences = axes_with_wrong_zero(question.plane, indices).map(axis => {
    is_parallel = question.plane.crossings.at(axis) is :infinite
    say(
      if is_parallel {
        :why_parallel(question.direction, axis.name)
      } else {
        :why_not_parallel(question.direction, axis.name)
      }
    )
  })

  sentences.join(" ")
}
