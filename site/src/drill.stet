// The state of the drill: the question that's open, and the student's saved progress.
import random
import router
import storage
import ./attempt { Attempt, Source }
import ./axes { Axis, Triple }
import ./bank
import ./entering { handles_at, unmoved, untouched_entry }
import ./fraction { Value }
import ./handout
import ./link { Link }
import ./plane { Plane }
import ./progress { Help, Progress, Step }
import ./question { Direction, Question }
import ./record { Record }
import ./result { Result }

live saved_progress = storage.slot("crystal-progress", Progress())
pub live progress = @saved_progress.value

live saved_record = storage.slot("crystal-log", Record())
pub live record = @saved_record.value

pub live link = if handout.current is :absent {
  Link.read(router.query("name"), router.query("build"))
} else {
  Link.absent
}

pub var current = first_attempt()

// The open question's number, as the student sees it.
pub var number = 1

// This changes whenever a question opens, even under the same number. Practice goes by it to start
// the controls, the hints' blanks and the picture's view afresh.
pub var question_key = 0

// Questions go each way in turn, unless the student has chosen one direction.
pub var only: Direction? = none

// What the student has entered for the open question.
pub var entry = untouched_entry(@current.question.direction)

// Where that puts the handles. A plane to name has none, so typing doesn't rework its picture.
pub live placed = if @current.question.direction == :building {
  handles_at(@entry)
} else {
  unmoved
}

// What the student has written in the steps' blanks.
pub var notes = Map<(Step, Axis), Text>()

// The steps whose help faded with the latest answer, and what it faded to.
pub var faded = Map<Step, Help>()

pub fn help(step: Step) -> Help { @current.help(step, @progress) }

fn first_attempt() -> Attempt {
  match @link {
    :absent => Attempt(draw(:naming, none), :picked)
    :sets(question) => Attempt(question, :linked)
    :unaskable => Attempt(draw(:naming, none), :stand_in)
  }
}

task follow_link {
  restart on @link

  if @link is :sets(question) and @current != Attempt(question, :linked) { ask(question, :linked) }
  if @link is :unaskable and not (@current.source == :stand_in and @current.is_untried()) {
    ask(draw(@only else :naming, @current.question.plane), :stand_in)
  }
}

fn draw(direction: Direction, last: Plane?) -> Question {
  var rng = random.new(Random.below(Int.max_value()))
  bank.pick(@progress, direction, last, edit rng).question
}

pub fn keep_to(direction: Direction?) {
  @only = direction
  if direction is some(chosen) and chosen != @current.question.direction { next() }
}

pub fn next() {
  forget_link()
  last = @current.question
  other_way = if last.direction == :naming { Direction.building } else { Direction.naming }
  ask(draw(@only else other_way, last.plane), :picked)
}

// Opens a question under the next number.
fn ask(question: Question, source: Source) {
  claim @current.question == question and @current.is_untried() and @number == old @number + 1
  claim @current.source == source

  open(question, source)
  @number += 1
}

// Puts a question in the open one's place, with nothing entered for it.
fn open(question: Question, source: Source) {
  claim @question_key != old @question_key and @number == old @number

  @current = Attempt(question, source)
  @question_key += 1
  @entry = untouched_entry(question.direction)
  @notes = Map()
  @faded = Map()
}

pub fn enter(axis: Axis, text: Str) {
  if not @current.is_over() { @entry.at(axis) = text }
}

pub fn type_note(step: Step, axis: Axis, text: Str) { @notes[(step, axis)] = text }

pub fn submit(answer: Triple<Value>) {
  claim any mark_and_save(given) returned after { given == answer and move_on(after) called }

  earlier = @progress
  move_on(mark_and_save(answer))
  changed = Step.all.filter(step => Int(@progress.help(step)) > Int(earlier.help(step)))
  @faded = Map.of(changed, step => (step, @progress.help(step)))
  forget_link()
}

pub fn give_up() {
  claim if old @current.is_untried() { record_first_try called }

  var after = copy @current
  after.give_up(@record)
  move_on(after)
  forget_link()
}

// Saves what this answer does to the student's progress, and returns the attempt that has it.
fn mark_and_save(answer: Triple<Value>) -> Attempt {
  spec earlier = old @current
  claim result.question == earlier.question and not result.is_untried()
  claim if not earlier.is_over() { result.latest?.answer == answer }

  before = @current

  // A tab that's been frozen may not have heard of another's answer.
  @saved_record.read_again()
  recorded = @record
  @saved_progress.change(it => {
    var after = before
    after.submit(answer, recorded, edit it)
    after
  })
}

// A question is recorded when it stops being untried.
fn move_on(after: Attempt) {
  proved require not after.is_untried()
  claim @current == after
  claim if old @current.is_untried() { record_first_try(after) called }

  if @current.is_untried() { record_first_try(after) } else { @current = after }
}

// This needs an untried question and leaves a tried one, so it can't record a question twice.
fn record_first_try(after: Attempt) {
  proved require @current.is_untried() and not after.is_untried()
  claim @current == after
  claim any Record.add(_, added) returned _ { added == after.entry() }

  first_try = after.entry() else panic("a question that's been tried has an entry")
  @saved_record.change(it => it.add(first_try))
  @current = after
}

// Saves what a worksheet does to the student's progress and Record, as it's handed in.
pub fn count_and_save(result: Result) {
  @saved_record.read_again()
  recorded = @record
  entries = @saved_progress.change(it => result.count(recorded, edit it))
  @saved_record.change(it => for first_try in entries { it.add(first_try) })
}

// The page picks a question for the weakest step, which a worksheet may since have changed. So one
// that the student hasn't begun gives way to another, under the same number.
pub fn pick_again_if_untouched() {
  Question { direction, plane } = @current.question
  is_untouched = @entry == untouched_entry(direction) and @notes.is_empty()
  if @current.source == :picked and @current.is_untried() and is_untouched {
    open(draw(direction, plane), :picked)
  }
}

// Clears the bench for the next student.
pub fn start_over() {
  @saved_progress.set(Progress())
  @saved_record.set(Record())
  @only = none
  @number = 1
  forget_link()
  open(draw(:naming, none), :picked)
}

// Otherwise a reload would offer a question whose answer has been seen, or bring back the notice
// about a link that can't be asked.
fn forget_link() {
  if @link is not :absent { router.replace("?") }
}
