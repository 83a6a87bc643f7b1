// The screen for doing a worksheet. It has no help or verdict, and doesn't read the progress.
import icons { Icon }
import widgets/dialog
import ./answer_controls { AnswerControls, focus_question }
import ./axes { Axis }
import ./desk
import ./entering { handles_at }
import ./notation { Prompt }
import ./paper { Paper, name_from }
import ./question_scene { unaided_scene }
import ./stage { Stage }
import ./words { Say, say }
import ./worksheet { Worksheet }

pub view Sitting(sheet: Worksheet, on.leave) {
  if desk.paper_for(sheet) is some(paper) {
    <Questions sheet={sheet} paper={paper} on.leave={on.leave()}/>
  } else {
    <NameForm sheet={sheet} on.leave={on.leave()}/>
  }
}

view NameForm(sheet: Worksheet, on.leave) {
  var typed = ""
  var is_refused = false

  fn start() {
    if name_from(@typed) is some(name) { desk.start(sheet, name) } else { @is_refused = true }
  }

  <form class="panel cover" on.submit={start()}>
    <h2>{say(:sheet_of(sheet.questions.size))}</h2>
    <p>{say(:sheet_rules)}</p>
    <label>{say(:your_name)}<input autofocus autocomplete="off" value={edit @typed}/></label>
    if @is_refused and name_from(@typed) is none {
      <p class="notice" role="alert">{say(:bad_name)}</p>
    }
    <div class="buttons">
      <button class="primary">{say(:start)}</button>
      <button type="button" class="ghost" on.click={on.leave()}>{say(:leave)}</button>
    </div>
  </form>
}

view Questions(sheet: Worksheet, paper: Paper, on.leave) {
  var position = 0
  live question = sheet.questions[@position]
  live entry = paper.entry(sheet, @position)
  live placed = handles_at(@entry)
  live answers = paper.answers(sheet)

  fn enter(axis: Axis, text: Text) { desk.enter(sheet, @position, axis, text) }

  fn go_on() {
    @position = (@position + 1) % sheet.questions.size
    focus_question(sheet.questions[@position].direction)
  }

  <div class="panel bar">
    <strong class="student">{paper.name}</strong>
    <nav aria-label={say(:questions)}>
      for i, answer in @answers key i {
        <button
          class.answered={answer is not none}
          aria-label="{say(:question(i + 1))}, {say(state_of(answer is not none))}"
          aria-current={if i == @position { "step" }}
          on.click={@position = i}
        >
          {i + 1}
        </button>
      }
    </nav>
    <div class="buttons">
      <button class="ghost" on.click={on.leave()}>{say(:leave)}</button>
      <button class="primary" on.click={await ask_to_hand_in(sheet)}>{say(:hand_in)}</button>
    </div>
  </div>
  <div class="bench">
    <Stage
      scene={unaided_scene(@question, @placed)}
      view_key={@position}
      on.move={enter(value.0, value.1.text())}
    />
    <form class="panel" on.submit={go_on()}>
      <header>
        <p class="eyebrow">{say(:question_of(@position + 1, sheet.questions.size))}</p>
        <p class="eyebrow state">{say(state_of(@answers[@position] is not none))}</p>
      </header>
      <h2><Prompt question={@question}/></h2>
      <AnswerControls
        question_key={@position}
        direction={@question.direction}
        entry={@entry}
        on.enter={enter(value.0, value.1)}
      />
      if sheet.questions.size > 1 {
        <div class="buttons">
          <button>{say(:next_question)}<Icon name={icons.arrow_right}/></button>
        </div>
      }
    </form>
  </div>
}

// It asks again if another tab has changed the answers meanwhile.
fn ask_to_hand_in(sheet: Worksheet) {
  while desk.paper_for(sheet) is some(paper) and not paper.is_handed_in {
    is_sure = await dialog.confirm(
      say(:hand_in_title),
      detail: say(:hand_in_detail(paper.answers(sheet).count(answer => answer is none))),
      accept: say(:hand_in_now),
    )
    if not is_sure { return }
    desk.hand_in(sheet, paper)
  }
}

fn state_of(is_answered: Bool) -> Say {
  if is_answered { :answered } else { :unanswered }
}
