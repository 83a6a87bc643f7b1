// The drill's screen: the cell, and beside it the question.
import icons { Icon }
import ./axes { Triple, triple }
import ./camera { Angles }
import ./drill
import ./feedback { Feedback }
import ./fraction { Value, parse_each }
import ./geometry { normal_of }
import ./index_fields { IndexFields }
import ./meter { Meter }
import ./progress { Step }
import ./steps { Steps }
import ./notation { Miller }
import ./question { Direction }
import ./sliders { Sliders }
import ./question_scene { scene_for }
import ./stage { Stage }
import ./summary { Summary }
import ./words { Say, say }

live is_naming = drill.current.question.direction == :naming

pub view Practice() {
  <div class="bench">
    <Stage
      scene={scene_for(drill.current, drill.placed, drill.help(:crossings))}
      number={drill.number}
      on.move={drill.place(value.0, value.1)}
    />
    <div class="beside">
      <QuestionForm/>
      <Steps/>
      if drill.current.is_solved() { <Summary plane={drill.current.question.plane}/> }
      <News/>
    </div>
    <Meter standing={drill.standing} only={drill.only}/>
  </div>
}

// One form serves every question, so that the button which opens a new one can keep the focus.
view QuestionForm() {
  // This says why an entry couldn't be marked. Such an entry isn't held against the student.
  var notice: Say? = none

  task clear_notice {
    restart on drill.number, drill.typed, drill.placed

    @notice = none
  }

  fn check() {
    answer = entered_answer() catch Unmarkable(problem) {
      @notice = problem.reason
      return
    }

    drill.submit(answer)
  }

  // Holding Enter down would otherwise run on past the feedback.
  <form
    class="sheet"
    on.submit={check()}
    on.keydown.enter={if event.repeat { event.prevent_default() }}
  >
    <header><p class="eyebrow">{say(:question(drill.number))}</p><Directions/></header>
    <h2>
      if @is_naming {
        {say(:name_prompt)}
      } else {
        "{say(:build_prompt)} " <Miller indices={drill.current.question.givens()}/>
      }
    </h2>
    <LinkNote/>
    if not drill.current.is_over() {
      if @is_naming {
        <IndexFields/>
      } else {
        <Sliders crossings={drill.placed} on.move={drill.place(value.0, value.1)}/>
      }
      if @notice is some(notice) { <p class="notice" role="alert">{say(notice)}</p> }
    }
    <Feedback attempt={drill.current}/>
    <Buttons/>
  </form>
}

view LinkNote() {
  <div role="status">
    if drill.current.is_repeat(drill.history) {
      <p class="link-note"><Icon name={icons.info}/>{say(:repeat)}</p>
    } else if drill.current.source == :stand_in {
      <p class="link-note"><Icon name={icons.info}/>{say(:unaskable)}</p>
    }
  </div>
}

view Directions() {
  <div class="segmented" role="group" aria-label={say(:directions)}>
    <button
      type="button"
      class="small"
      aria-pressed={drill.only is none}
      on.click={drill.keep_to(none)}
    >
      {say(:both_ways)}
    </button>
    for direction in Direction.all {
      <button
        type="button"
        class="small"
        aria-pressed={drill.only == direction}
        on.click={drill.keep_to(direction)}
      >
        {say(:direction(direction))}
      </button>
    }
  </div>
}

view News() {
  for step, help in drill.faded {
    <p class="sheet news">
      <Icon name={if help == :gone { icons.award } else { icons.trending_up }}/>
      {say(:faded(say(:step(step)), help))}
    </p>
  }
  if not drill.faded.is_empty() and Step.all.all(step => drill.standing.help(step) == :gone) {
    <p class="sheet news finale"><Icon name={icons.gem}/>{say(:all_mastered)}</p>
  }
}

data Unmarkable { reason: Say }

fn entered_answer() -> Triple<Value> {
  if not @is_naming {
    if drill.placed == drill.unmoved { fail Unmarkable { reason: :move_first } }
    return drill.placed
  }

  if drill.typed.any(it => it.is_blank()) { fail Unmarkable { reason: :fill_all } }
  indices = parse_each(drill.typed) else fail Unmarkable { reason: :unreadable }
  if indices.all(it => it.is_zero()) { fail Unmarkable { reason: :all_zero } }
  indices
}

view Buttons() {
  <div class="buttons">
    if drill.current.is_over() {
      <button type="button" class="primary" autofocus on.click={go_on()}>
        {say(:next)}<Icon name={icons.arrow_right}/>
      </button>
    } else {
      <button class="primary">{say(:check)}</button>
      <button type="button" class="ghost" on.click={drill.give_up()}>{say(:show_me)}</button>
    }
  </div>
}

fn go_on() {
  drill.next()

  // On a phone, the keyboard would cover a plane that hasn't been seen yet.
  if Window.matches_media("(pointer: coarse)") { return Window.scroll_into_view("stage") }
  Window.focus(if @is_naming { "index-a" } else { "crossing-a" })
}
