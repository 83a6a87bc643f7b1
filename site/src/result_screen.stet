// A worksheet's result, with the picture and the working of the question that's chosen.
import ./feedback { Answer, Remarks, describe }
import ./mistakes { Mistake }
import ./notation { Prompt, Task }
import ./question_scene { solution_scene }
import ./result { Result }
import ./stage { Stage }
import ./steps { FullWorking }
import ./summary { Summary }
import ./words { say }

// `children` is what can be done with the result.
pub view ResultScreen(result: Result, children: view()) {
  var position = 0

  fn choose(chosen: Int) {
    @position = chosen
    Window.scroll_into_view("stage")
  }

  <section class="panel result">
    <header>
      <h2 class="student" tabindex="-1" autofocus>{result.name}</h2>
      <p class="score">{say(:out_of(result.score(), result.answers.size))}</p>
    </header>
    children()
  </section>
  <p class="eyebrow choose">{say(:choose_question)}</p>
  <ol class="marks">
    for i in 0..result.answers.size {
      <li>
        <button class="plain panel" aria-pressed={i == @position} on.click={choose(i)}>
          <Mark result={result} position={i}/>
        </button>
      </li>
    }
  </ol>
  <Solution result={result} position={@position}/>
}

view Mark(result: Result, position: Int) {
  question = result.sheet.questions[position]
  outcome = result.outcome(position)

  <span class="task">"{position + 1}. " <Task question={question}/></span>
  <strong class="outcome" class.right={outcome is :right} class.wrong={outcome is :wrong(_)}>
    {describe(outcome, :unanswered)}
  </strong>
  <span class="muted">{say(:given_answer)}</span>
  <span class="given">
    if result.answers[position] is some(answer) {
      <Answer direction={question.direction} answer={answer}/>
    } else {
      "—"
    }
  </span>
  <span class="muted">{say(:right_answer)}</span>
  <span class="expected"><Answer direction={question.direction} answer={question.answer()}/></span>
}

view Solution(result: Result, position: Int) {
  question = result.sheet.questions[position]
  answer = result.answers[position]
  found = if result.outcome(position) is :wrong(mistakes) { mistakes } else { List<Mistake>() }

  <div class="bench">
    <Stage scene={solution_scene(question, answer)} view_key={position} on.move={}/>
    <div class="beside">
      <section class="panel solution">
        <p class="eyebrow">{say(:question_of(position + 1, result.answers.size))}</p>
        <h3><Prompt question={question}/></h3>
        if answer is some(given) {
          <Remarks question={question} answer={given} found={found}/>
        }
      </section>
      <FullWorking question={question} found={found}/>
      <Summary plane={question.plane}/>
    </div>
  </div>
}
