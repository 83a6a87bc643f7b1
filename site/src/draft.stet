// The worksheet that a teacher is setting, in Explore.
import icons { Icon }
import json { Json }
import storage
import extra/sortable { Sortable }
import ./axes { Triple }
import ./notation { Task }
import ./plane { Plane }
import ./question { Direction, Question }
import ./share { Share }
import ./words { Say, say }
import ./worksheet { Reason, Worksheet, code_of, question_for }

// Each question as the link has it.
data Drafted is Json { codes: List<Text> = [] }

live saved = storage.slot("crystal-draft", Drafted {})

// A question is added only if the link would still set a worksheet.
fn add_to_draft(question: Question) {
  @saved.change(it => {
    it.codes.push(code_of(question))
    _ = Worksheet.read(it.codes.join(";"))
  })
}

fn remove_from_draft(code: Text) { @saved.change(it => it.codes.retain(other => other != code)) }

fn reorder_draft(move: sortable.Move<Text>) {
  @saved.change(it => move.apply(edit it.codes, code => code))
}

// `plane` is the one on show.
pub view Draft(plane: Plane?) {
  var refusal: Reason? = none
  live codes = @saved.value.codes

  task clear_refusal {
    restart on plane, @codes

    @refusal = none
  }

  fn add(direction: Direction) {
    add_to_draft(Question { direction, plane: plane else return }) catch fault {
      @refusal = fault.reason
    }
  }

  <section class="panel draft" tabindex="-1">
    <p class="eyebrow">{say(:draft)}</p>
    <div class="adders">
      for direction in Direction.all {
        <button disabled={plane is none} on.click={add(direction)}>
          <Icon name={icons.plus}/>{say(:add(direction))}
        </button>
      }
    </div>
    if @refusal is some(reason) { <p class="notice" role="alert">{say(refused(reason))}</p> }
    if @codes.is_empty() {
      <p class="muted">{say(:empty_draft)}</p>
    } else {
      <Sortable
        items={@codes}
        id={code => code}
        name={code => spoken(code)}
        label={say(:draft)}
        on.move={reorder_draft(value)}
      >
        view row(code) {
          <Row code={code} number={(@codes.find(code) else 0) + 1}/>
        }
      </Sortable>
      <Share label={say(:sheet_link)} query="sheet={@codes.join(";")}"/>
    }
  </section>
}

fn refused(reason: Reason) -> Say {
  match reason {
    :unaskable => :refused_unaskable
    :parallel_to(number) => :refused_parallel(number)
    :too_many => :refused_full
  }
}

// What a screen reader calls a row while it's being moved.
fn spoken(code: Text) -> Text {
  question = question_for(code) else return code
  Triple { a, b, c } = question.givens().map(it => it.text())
  "{say(:direction(question.direction))} {a}, {b}, {c}"
}

view Row(code: Text, number: Int) {
  <div class="drafted">
    <span class="task">
      "{number}. "
      if question_for(code) is some(question) { <Task question={question}/> } else { {code} }
    </span>
    <button
      class="ghost icon small"
      aria-label={say(:remove(number))}
      on.click={remove_from_draft(code)}
    >
      <Icon name={icons.x}/>
    </button>
  </div>
}
