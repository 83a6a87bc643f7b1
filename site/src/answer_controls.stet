// The controls that a question is answered with, in Practice and on a worksheet.
import ./axes { Axis, Triple }
import ./entering { handles_at }
import ./index_fields { IndexFields }
import ./question { Direction }
import ./sliders { Sliders }

// `question_key` has to change whenever a question opens. Each then has its own controls, and so
// can't inherit the last one's undo or drag.
pub view AnswerControls(
  question_key: Int,
  direction: Direction,
  entry: Triple<Text>,
  on.enter: (Axis, Text),
) {
  if direction == :naming {
    <IndexFields key={question_key} typed={entry} on.type={on.enter(value)}/>
  } else {
    <Sliders
      key={question_key}
      crossings={handles_at(entry)}
      on.move={on.enter((value.0, value.1.text()))}
    />
  }
}

pub fn focus_question(direction: Direction) {
  // On a phone, the keyboard would cover a plane that hasn't been seen yet.
  if Window.matches_media("(pointer: coarse)") { return Window.scroll_into_view("stage") }
  Window.focus(if direction == :naming { "index-a" } else { "crossing-a" })
}
