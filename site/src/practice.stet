// The drill's screen: the cell, and beside it the question.
import icons { Icon }
import ./axes { Triple, triple }
import ./camera { Angles }
import ./drill
import ./feedback { Feedback }
import ./fraction { Value, parse_each }
import ./geometry { normal_of }
import ./index_fields { IndexFields }
import ./meter { Meter }
import ./progress { Step }
import ./steps { Steps }
import ./scene { Scene }
import ./stage { Stage }
import ./words { Say, say }

pub view Practice() {
  plane = drill.current.question.plane

  <div class="bench">
    <Stage
      scene={Scene {
        crossings: plane.crossings,
        home: Angles.showing(normal_of(plane)),
        has_labels: drill.help(:crossings) == :worked or drill.current.is_over(),
      }}
      number={drill.number}
    />
    <div class="beside"><QuestionForm key={drill.number}/><Steps/><News/></div>
    <Meter standing={drill.standing}/>
  </div>
}

view QuestionForm() {
  // This says why an entry couldn't be marked. Such an entry isn't held against the student.
  var notice: Say? = none

  fn check() {
    answer = entered_answer() catch Unmarkable(problem) {
      @notice = problem.reason
      return
    }

    @notice = none
    drill.submit(answer)
  }

  // Holding Enter down would otherwise run on past the feedback.
  <form
    class="sheet"
    on.submit={check()}
    on.input={@notice = none}
    on.keydown.enter={if event.repeat { event.prevent_default() }}
  >
    <p class="eyebrow">{say(:question(drill.number))}</p>
    <h2>{say(:name_prompt)}</h2>
    if not drill.current.is_over() {
      <IndexFields/>
      if @notice is some(notice) { <p class="notice" role="alert">{say(notice)}</p> }
    }
    <Feedback attempt={drill.current}/>
    <Buttons/>
  </form>
}

view News() {
  for step, help in drill.faded {
    <p class="sheet news">
      <Icon name={if help == :gone { icons.award } else { icons.trending_up }}/>
      {say(:faded(say(:step(step)), help))}
    </p>
  }
  if not drill.faded.is_empty() and Step.all.all(step => drill.standing.help(step) == :gone) {
    <p class="sheet news finale"><Icon name={icons.gem}/>{say(:all_mastered)}</p>
  }
}

data Unmarkable { reason: Say }

fn entered_answer() -> Triple<Value> {
  if drill.typed.any(it => it.is_blank()) { fail Unmarkable { reason: :fill_all } }
  indices = parse_each(drill.typed) else fail Unmarkable { reason: :unreadable }
  if indices.all(it => it.is_zero()) { fail Unmarkable { reason: :all_zero } }
  indices
}

view Buttons() {
  <div class="buttons">
    if drill.current.is_over() {
      <button type="button" class="primary" autofocus on.click={go_on()}>
        {say(:next)}<Icon name={icons.arrow_right}/>
      </button>
    } else {
      <button class="primary">{say(:check)}</button>
      <button type="button" class="ghost" on.click={drill.give_up()}>{say(:show_me)}</button>
    }
  </div>
}

fn go_on() {
  drill.next()
  Window.focus("index-a")
}
