// Values and indices as they're written in a textbook.
import ./axes { Axis, Triple }
import ./fraction { Value }
import ./question { Question }
import ./words { say }

// Indices in parentheses, with a bar for a minus. The minus stays in the text, unseen, for screen
// readers and for copying.
pub view Miller(indices: Triple<Value>) {
  <span class="miller">
    "("
    for axis in Axis.all {
      index = indices.at(axis)
      if axis != :a { " " }
      <span class="index axis-{axis.name}" class.barred={index.is_negative()}>
        if index.is_negative() { <span class="minus">"−"</span> }
        {index.abs().text()}
      </span>
    }
    ")"
  </span>
}

pub view Values(values: Triple<Value>) {
  <span class="values">
    for axis in Axis.all {
      if axis != :a { ", " }
      <span class="index axis-{axis.name}">{values.at(axis).text()}</span>
    }
  </span>
}

pub view Prompt(question: Question) {
  if question.direction == :naming {
    {say(:name_prompt)}
  } else {
    "{say(:build_prompt)} " <Miller indices={question.givens()}/>
  }
}

// What a question asks, in a few words.
pub view Task(question: Question) {
  "{say(:direction(question.direction))} "
  if question.direction == :naming {
    <Values values={question.givens()}/>
  } else {
    <Miller indices={question.givens()}/>
  }
}
