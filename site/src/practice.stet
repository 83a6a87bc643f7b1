// The drill's screen: the cell, and beside it the question.
import icons { Icon }
import ./axes { Triple, triple }
import ./camera { Angles }
import ./drill
import ./entering { Unmarkable, placed_answer, typed_answer }
import ./feedback { Feedback }
import ./fraction { Value }
import ./geometry { normal_of }
import ./index_fields { IndexFields }
import ./meter { Meter }
import ./progress { Step }
import ./steps { Steps }
import ./notation { Prompt }
import ./question { Direction }
import ./sliders { Sliders }
import ./question_scene { scene_for }
import ./stage { Stage }
import ./summary { Summary }
import ./words { Say, say }

live is_naming = drill.current.question.direction == :naming

pub view Practice() {
  <div class="bench">
    <Stage
      scene={scene_for(drill.current, drill.placed, drill.help(:crossings))}
      number={drill.number}
      on.move={drill.place(value.0, value.1)}
    />
    <div class="beside">
      <QuestionForm/>
      <Steps/>
      if drill.current.is_solved() { <Summary plane={drill.current.question.plane}/> }
      <News/>
    </div>
    <Meter standing={drill.standing} only={drill.only}/>
  </div>
}

// One form serves every question, so that the button which opens a new one can keep the focus.
view QuestionForm() {
  // This says why an entry couldn't be marked. Such an entry isn't held against the student.
  var notice: Say? = none

  task clear_notice {
    restart on drill.number, drill.typed, drill.placed

    @notice = none
  }

  fn check() {
    answer = entered_answer() catch problem {
      @notice = why_not(problem)
      return
    }

    drill.submit(answer)
  }

  // Holding Enter down would otherwise run on past the feedback.
  <form
    class="sheet"
    on.submit={check()}
    on.keydown.enter={if event.repeat { event.prevent_default() }}
  >
    <header><p class="eyebrow">{say(:question(drill.number))}</p><Directions/></header>
    <h2><Prompt question={drill.current.question}/></h2>
    <LinkNote/>
    if not drill.current.is_over() {
      // Each question has its own controls, or it would inherit the last one's undo or drag.
      if @is_naming {
        <IndexFields
          key={drill.number}
          typed={drill.typed}
          on.type={drill.type_index(value.0, value.1)}
        />
      } else {
        <Sliders
          key={drill.number}
          crossings={drill.placed}
          on.move={drill.place(value.0, value.1)}
        />
      }
      if @notice is some(notice) { <p class="notice" role="alert">{say(notice)}</p> }
    }
    <Feedback attempt={drill.current}/>
    <Buttons/>
  </form>
}

view LinkNote() {
  <div role="status">
    if drill.current.is_repeat(drill.history) {
      <p class="link-note"><Icon name={icons.info}/>{say(:repeat)}</p>
    } else if drill.current.source == :stand_in {
      <p class="link-note"><Icon name={icons.info}/>{say(:unaskable)}</p>
    }
  </div>
}

view Directions() {
  <div class="segmented" role="group" aria-label={say(:directions)}>
    <button
      type="button"
      class="small"
      aria-pressed={drill.only is none}
      on.click={drill.keep_to(none)}
    >
      {say(:both_ways)}
    </button>
    for direction in Direction.all {
      <button
        type="button"
        class="small"
        aria-pressed={drill.only == direction}
        on.click={drill.keep_to(direction)}
      >
        {say(:direction(direction))}
      </button>
    }
  </div>
}

view News() {
  for step, help in drill.faded {
    <p class="sheet news">
      <Icon name={if help == :gone { icons.award } else { icons.trending_up }}/>
      {say(:faded(say(:step(step)), help))}
    </p>
  }
  if not drill.faded.is_empty() and Step.all.all(step => drill.standing.help(step) == :gone) {
    <p class="sheet news finale"><Icon name={icons.gem}/>{say(:all_mastered)}</p>
  }
}

table why_not(problem: Unmarkable) -> Say {
  :not_moved  => :move_first
  :unfinished => :fill_all
  :unreadable => :unreadable
  :all_zero   => :all_zero
}

fn entered_answer() -> Triple<Value> {
  if @is_naming { typed_answer(drill.typed) } else { placed_answer(drill.placed) }
}

view Buttons() {
  <div class="buttons">
    if drill.current.is_over() {
      <button type="button" class="primary" autofocus on.click={go_on()}>
        {say(:next)}<Icon name={icons.arrow_right}/>
      </button>
    } else {
      <button class="primary">{say(:check)}</button>
      <button type="button" class="ghost" data-sets-answer="" on.click={drill.give_up()}>
        {say(:show_me)}
      </button>
    }
  </div>
}

fn go_on() {
  drill.next()
  focus_question(drill.current.question.direction)
}

pub fn focus_question(direction: Direction) {
  // On a phone, the keyboard would cover a plane that hasn't been seen yet.
  if Window.matches_media("(pointer: coarse)") { return Window.scroll_into_view("stage") }
  Window.focus(if direction == :naming { "index-a" } else { "crossing-a" })
}
