// The help for each step of the open question: its working, or only its rule, or nothing.
import icons { Icon }
import ./axes { Axis, Triple }
import ./drill
import ./fraction { Value }
import ./mistakes { Mistake }
import ./progress { Help, Step }
import ./question { Direction, Question }
import ./words { Say, say }
import ./working

pub view Steps() {
  question = drill.current.question

  for step in working.order(question.direction) {
    help = drill.help(step)
    if help == :gone { continue }
    <StepHelp question={question} step={step} help={help}/>
  }
  if not drill.current.is_over() and Step.all.all(step => drill.help(step) == :gone) {
    <p class="unaided">{say(:unaided)}</p>
  }
}

// The working for every step that the question needs, or that a mistake was found in.
pub view FullWorking(question: Question, found: [Mistake]) {
  for step in working.order(question.direction) {
    if question.needs(step) or found.has(step.mistake) {
      <StepHelp question={question} step={step} help={:worked}/>
    }
  }
}

view StepHelp(question: Question, step: Step, help: Help) {
  <section class="panel step step-{step.name}" class.worked={help == :worked}>
    <header>
      <h3>{say(:step(step))}</h3>
      <span class="eyebrow">{say(:help(help))}</span>
    </header>
    <p>{say(rule(step, question.direction))}</p>
    if help == :worked {
      <Working question={question} step={step}/>
    } else if working.blanks(question, step) is some(expected) {
      <Blanks key={drill.question_key} step={step} expected={expected}/>
    }
  </section>
}

fn rule(step: Step, direction: Direction) -> Say {
  match step {
    :crossings => :rule_crossings(direction)
    :reciprocals => :rule_reciprocals(direction)
    :parallel => :rule_parallel(direction)
    :signs => :rule_signs(direction)
    :fractions => :rule_fractions
  }
}

view Working(question: Question, step: Step) {
  <div class="by-axis">
    for axis in Axis.all {
      line = working.line(question, step, axis) else continue
      <div class="line axis-{axis.name}"><i>{axis.name}</i> " {line}"</div>
    }
  </div>
}

// Room for the student's own working. It's ticked when it's right, and is never marked.
view Blanks(step: Step, expected: Triple<Value>) {
  <div class="by-axis">
    for axis in Axis.all {
      note = drill.notes.get((step, axis)) else ""
      <label class="blank axis-{axis.name}">
        <i>{axis.name}</i>
        <input
          aria-label="{say(:step(step))}, {axis.name}"
          autocomplete="off"
          autocapitalize="off"
          value={note}
          on.input={drill.type_note(step, axis, value)}
        />
        if Value.parse(note) == expected.at(axis) {
          <span class="tick" role="img" aria-label={say(:ticked)}><Icon name={icons.check}/></span>
        }
      </label>
    }
  </div>
}
