// The state of the drill: the question that's open, and the student's saved progress.
import random
import router
import storage
import ./attempt { Attempt }
import ./axes { Axis, Triple, triple }
import ./bank
import ./fraction { Value }
import ./link { linked_question }
import ./plane { Plane }
import ./progress { Help, Progress, Step }
import ./question { Question }

live saved = storage.slot("crystal-progress", Progress())
pub live standing = @saved.value

pub var current = Attempt(first_question())
pub var number = 1

// The indices that are being typed.
pub var typed: Triple<Text> = triple("", "", "")

// What the student has written in the steps' blanks.
pub var notes = Map<(Step, Axis), Text>()

// The steps whose help faded with the latest answer, and what it faded to.
pub var faded = Map<Step, Help>()

pub fn help(step: Step) -> Help { @current.help(step, @standing) }

fn first_question() -> Question {
  linked_question(router.query("name") else "") else draw(none)
}

fn draw(last: Plane?) -> Question {
  var rng = random.new(Random.below(Int.max_value()))
  bank.pick(@standing, :naming, last, edit rng).question
}

pub fn next() {
  @current = Attempt(draw(@current.question.plane))
  @number += 1
  @typed = triple("", "", "")
  @notes = Map()
  @faded = Map()
}

pub fn type_index(axis: Axis, text: Str) { @typed.at(axis) = text }
pub fn type_note(step: Step, axis: Axis, text: Str) { @notes[(step, axis)] = text }

pub fn submit(answer: Triple<Value>) {
  before = @current
  earlier = @standing
  @current = @saved.change(it => {
    var after = before
    after.submit(answer, edit it)
    after
  })

  changed = Step.all.filter(step => Int(@standing.help(step)) > Int(earlier.help(step)))
  @faded = Map.of(changed, step => (step, @standing.help(step)))
  forget_link()
}

pub fn give_up() {
  @current.give_up()
  forget_link()
}

// Otherwise a reload would offer a question whose answer has been seen.
fn forget_link() { router.replace("?") }
