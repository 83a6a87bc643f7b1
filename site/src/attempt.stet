// A student's work on one question, and what it does to their progress.
import ./axes { Triple }
import ./fraction { Value }
import ./marking { Verdict }
import ./mistakes { Mistake, copies_fractional_crossings, gives_infinity_for_a_crossing }
import ./outcome { Outcome }
import ./parallel { are_parallel }
import ./progress { Help, Progress, Step, mastery }
import ./question { Question }
import ./record { Entry, Record }
import ./skipping { can_skip_reciprocals }

pub data Marked { answer: Triple<Value>, verdict: Verdict }

// Whether the page picked a question, or a link set it. A stand-in is picked too, in place of a
// link's plane that can't be asked. A worksheet's question is a linked one that comes with no help.
pub type Source = picked | linked | stand_in | worksheet

fn Source.is_linked(self) -> Bool { self is :linked | :worksheet }

pub type Attempt {
  pub readonly question: Question,
  pub readonly source: Source,
  pub readonly latest: Marked? = none,
  pub readonly is_revealed: Bool = false,
  // How the first try went, which is what the Record keeps.
  pub readonly first: Outcome? = none,
  // Those of every try so far.
  mistakes: Set<Mistake> = Set(),
  // Whether it was a repeat at its first try.
  was_repeat: Bool = false,
}
  claim if @was_repeat { @source is :linked | :worksheet }
  claim (@first is none) == (@latest is none and not @is_revealed)
  claim if @latest is none { @mistakes.is_empty() }
  // Nothing swaps the question or its source, or rewrites its first try.
  claim every method {
    @question == old @question
      and @source == old @source
      and (old @first is none or @first == old @first)
  }

pub fn Attempt.new(question: Question, source: Source) -> Attempt {
  claim result.question == question and result.source == source and result.is_untried()

  Attempt { question, source }
}

// The question's entry in the Record, once it's been tried.
pub fn Attempt.entry(self) -> Entry? {
  claim (result is none) == @is_untried()
  claim if result is some(entry) {
    entry.direction == @question.direction
      and entry.indices == @question.plane.indices
      and entry.outcome == @first
  }

  Entry { direction: @question.direction, indices: @question.plane.indices, outcome: try @first }
}

pub fn Attempt.is_solved(self) -> Bool { @latest is some(marked) and marked.verdict is :right }
pub fn Attempt.is_over(self) -> Bool { @is_revealed or @is_solved() }
pub fn Attempt.is_untried(self) -> Bool { @latest is none and not @is_revealed }

// Whether a link has set a plane that the Record already has. The first try settles it, since the
// Record then has this question's own entry.
pub fn Attempt.is_repeat(self, record: Record) -> Bool {
  claim if @source is :picked | :stand_in { not result }

  if @is_untried() { @source.is_linked() and record.holds(@question.plane) } else { @was_repeat }
}

// Asking for the solution earns nothing and costs nothing.
pub fn Attempt.give_up(edit self, record: Record) {
  claim @is_over() and @latest == old @latest
  claim if old @is_untried() { @first == :unanswered }

  if @is_over() { return }
  @was_repeat = @is_repeat(record)
  @first = @first else :unanswered
  @is_revealed = true
}

// A step can go wrong where there's nothing to do at it, as with a stray minus.
fn Attempt.involves(self, step: Step) -> Bool {
  @question.needs(step) or @mistakes.has(step.mistake)
}

fn Attempt.is_unaided(self) -> Bool {
  claim result == (@source == :worksheet and @is_untried())

  @source == :worksheet and @first is none
}

// The help to show with a step of this question.
pub fn Attempt.help(self, step: Step, progress: Progress) -> Help {
  claim if @is_unaided() { result == :gone }
  claim if @question.needs(step) and not @is_over() and not @is_unaided() {
    result == progress.help(step)
  }

  claim if not @involves(step) or @is_solved() { result == :gone }
  claim if progress.help(step) == :gone and not @is_revealed { result == :gone }

  if @is_unaided() or not @involves(step) or @is_solved() { return :gone }
  if @is_revealed { :worked } else { progress.help(step) }
}

fn Attempt.has_working(self, progress: Progress) -> Bool {
  claim if @is_untried() {
    result
      == (@source != :worksheet
        and any step: Step { @question.needs(step) and progress.streak(step) == 0 })
  }

  Step.all.any(step => @help(step, progress) == :worked)
}

pub fn Attempt.submit(edit self, answer: Triple<Value>, record: Record, edit progress: Progress) {
  spec verdict = (old @question).mark(answer)
  spec is_recorded =
    record.entries.any(entry => are_parallel((old @question).plane.indices, entry.indices))
  spec can_count = old @is_untried() and (old @source is :picked | :stand_in or not is_recorded)
  claim if old @is_over() {
    identical(self, old self) and identical(progress, old progress)
  }

  claim if not old @is_over() { @latest == Marked { answer, verdict } }

  claim if old @is_untried() {
    @first == if verdict is :wrong(found) { Outcome.wrong(found) } else { Outcome.right }
  }

  // Each mistake brings back its step's working at once, and the other steps are left alone.
  claim if not old @is_over() and verdict is :wrong(mistakes) {
    every step: Step {
      if mistakes.has(step.mistake) {
        progress.help(step) == :worked
      } else {
        progress.streak(step) == (old progress).streak(step)
      }
    }
  }

  // That working is on show with this very question, and a further mistake doesn't take it away.
  claim if not old @is_over() and verdict is :wrong(mistakes) {
    every step: Step {
      if mistakes.has(step.mistake) or (old self).help(step, old progress) == :worked {
        @help(step, progress) == :worked
      }
    }
  }

  // Nobody keeps all their mastery after a wrong answer, or loses any for a right one.
  claim if not old @is_over() and verdict is :wrong(_) {
    any step: Step { progress.streak(step) == 0 }
  }

  claim if verdict is :right {
    every step: Step { progress.streak(step) >= (old progress).streak(step) }
  }

  // Typing the crossings as the indices brings back the reciprocals. It isn't held against the step
  // for whole numbers, nor against the crossings if none was missed.
  claim if not old @is_over()
      and @question.direction == :naming
      and copies_fractional_crossings(@question.plane, answer) {
    progress.help(:reciprocals) == :worked
      and progress.streak(:fractions) == (old progress).streak(:fractions)
      and (gives_infinity_for_a_crossing(@question.plane, answer)
        or progress.streak(:crossings) == (old progress).streak(:crossings))
  }

  // A step moves on only for a right first try, at a question that would have caught its mistake.
  claim every step: Step {
    if progress.streak(step) > (old progress).streak(step) {
      old @is_untried() and verdict is :right and @question.tests(step)
    }
  }

  // A link never moves a step on while its plane, or a parallel one, is in the Record.
  claim if @source is :linked | :worksheet and is_recorded {
    every step: Step { progress.streak(step) <= (old progress).streak(step) }
  }

  // The page calls it a repeat just when that's why it can't count.
  claim if old @is_untried() {
    (old self).is_repeat(record) == not can_count and @was_repeat == not can_count
  }

  // Reciprocals never moves on for a plane that can be named without them.
  claim if progress.streak(:reciprocals) > (old progress).streak(:reciprocals) {
    not can_skip_reciprocals(@question.plane)
  }

  // With no working on show, any other right first try does move on the steps that it tests.
  claim if can_count and verdict is :right and not (old self).has_working(old progress) {
    every step: Step {
      if @question.tests(step) {
        progress.streak(step) == min((old progress).streak(step) + 1, mastery)
      }
    }
  }

  // Even with working on show, a step is no longer worked out once it's been got right.
  claim if can_count and verdict is :right {
    every step: Step {
      if @question.tests(step) { progress.help(step) != :worked }
    }
  }

  // Help never goes for an answer that could have been copied from the working.
  claim if (old self).has_working(old progress) {
    every step: Step {
      if progress.help(step) == :gone { (old progress).help(step) == :gone }
    }
  }

  if @is_over() { return }
  @was_repeat = @is_repeat(record)
  marked = Marked { answer, verdict: @question.mark(answer) }
  match marked.verdict {
    :wrong(found) => {
      progress.relapse(found)
      for mistake in found { @mistakes.add(mistake) }
    }
    :right => if @is_untried() and not @was_repeat {
      progress.credit(Step.all.filter(step => @question.tests(step)), @has_working(progress))
    }
  }

  if @first is none { @first = Outcome.of(marked.verdict) }
  @latest = marked

  // Once it's been tried, a worksheet's question has the same help as any other.
  prove not @is_unaided()
}
