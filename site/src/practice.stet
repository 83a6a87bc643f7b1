// The drill's screen: the cell, and beside it the question.
import icons { Icon }
import ./answer_controls { AnswerControls, focus_question }
import ./drill
import ./entering { Unmarkable, read_entry }
import ./feedback { Feedback }
import ./meter { Meter }
import ./notation { Prompt }
import ./progress { Step }
import ./question { Direction }
import ./question_scene { scene_for }
import ./stage { Stage }
import ./steps { Steps }
import ./summary { Summary }
import ./words { Say, say }

pub view Practice() {
  <div class="bench">
    <Stage
      scene={scene_for(drill.current, drill.placed, drill.help(:crossings))}
      view_key={drill.question_key}
      on.move={drill.enter(value.0, value.1.text())}
    />
    <div class="beside">
      <QuestionForm/>
      <Steps/>
      if drill.current.is_solved() { <Summary plane={drill.current.question.plane}/> }
      <News/>
    </div>
    <Meter progress={drill.progress} only={drill.only}/>
  </div>
}

// One form serves every question, so that the button which opens a new one can keep the focus.
view QuestionForm() {
  // This says why an entry couldn't be marked. Such an entry isn't held against the student.
  var notice: Say? = none

  task clear_notice {
    restart on drill.question_key, drill.entry

    @notice = none
  }

  fn check() {
    answer = read_entry(drill.current.question.direction, drill.entry) catch problem {
      @notice = why_not(problem)
      return
    }

    drill.submit(answer)
  }

  // Holding Enter down would otherwise run on past the feedback.
  <form
    class="panel"
    on.submit={check()}
    on.keydown.enter={if event.repeat { event.prevent_default() }}
  >
    <header><p class="eyebrow">{say(:question(drill.number))}</p><Directions/></header>
    <h2><Prompt question={drill.current.question}/></h2>
    <LinkNote/>
    if not drill.current.is_over() {
      <AnswerControls
        question_key={drill.question_key}
        direction={drill.current.question.direction}
        entry={drill.entry}
        on.enter={drill.enter(value.0, value.1)}
      />
      if @notice is some(notice) { <p class="notice" role="alert">{say(notice)}</p> }
    }
    <Feedback attempt={drill.current}/>
    <Buttons/>
  </form>
}

view LinkNote() {
  <div role="status">
    if drill.current.is_repeat(drill.record) {
      <p class="link-note"><Icon name={icons.info}/>{say(:repeat)}</p>
    } else if drill.current.source == :stand_in {
      <p class="link-note"><Icon name={icons.info}/>{say(:unaskable)}</p>
    }
  </div>
}

view Directions() {
  <div class="segmented" role="group" aria-label={say(:directions)}>
    <button
      type="button"
      class="small"
      aria-pressed={drill.only is none}
      on.click={drill.keep_to(none)}
    >
      {say(:both_ways)}
    </button>
    for direction in Direction.all {
      <button
        type="button"
        class="small"
        aria-pressed={drill.only == direction}
        on.click={drill.keep_to(direction)}
      >
        {say(:direction(direction))}
      </button>
    }
  </div>
}

view News() {
  for step, help in drill.faded {
    <p class="panel news">
      <Icon name={if help == :gone { icons.award } else { icons.trending_up }}/>
      {say(:faded(say(:step(step)), help))}
    </p>
  }
  if not drill.faded.is_empty() and Step.all.all(step => drill.progress.help(step) == :gone) {
    <p class="panel news finale"><Icon name={icons.gem}/>{say(:all_mastered)}</p>
  }
}

table why_not(problem: Unmarkable) -> Say {
  :not_moved  => :move_first
  :unfinished => :fill_all
  :unreadable => :unreadable
  :all_zero   => :all_zero
}

view Buttons() {
  <div class="buttons">
    if drill.current.is_over() {
      <button type="button" class="primary" autofocus on.click={go_on()}>
        {say(:next)}<Icon name={icons.arrow_right}/>
      </button>
    } else {
      <button class="primary">{say(:check)}</button>
      <button type="button" class="ghost" data-sets-answer="" on.click={drill.give_up()}>
        {say(:show_me)}
      </button>
    }
  </div>
}

fn go_on() {
  drill.next()
  focus_question(drill.current.question.direction)
}
