// A worksheet that's been handed in. It holds no marks, which are always worked out afresh.
import ./attempt { Attempt }
import ./axes { Triple }
import ./fraction { Value }
import ./outcome { Outcome }
import ./paper { Name, Paper }
import ./progress { Progress, Step, mastery }
import ./question { Question }
import ./record { Entry, Record }
import ./worksheet { Worksheet }

pub type Result {
  pub readonly name: Name,
  pub readonly sheet: Worksheet,
  // There's none for a question that's unanswered.
  pub readonly answers: List<Triple<Value>?>,
}
  claim @answers.size == @sheet.questions.size

pub fn Result.new(sheet: Worksheet, paper: Paper) -> Result {
  Result { name: paper.name, sheet, answers: paper.answers(sheet) }
}

pub fn Result.outcome(self, position: Int) -> Outcome {
  claim (result is :unanswered) == (@answers[position] is none)
  claim if @answers[position] is some(given) {
    result == match @sheet.questions[position].mark(given) {
      :right => Outcome.right
      :wrong(mistakes) => Outcome.wrong(mistakes)
    }
  }

  answer = @answers[position] else return :unanswered
  Outcome.of(@sheet.questions[position].mark(answer))
}

pub fn Result.outcomes(self) -> List<Outcome> {
  List.filled_by(@answers.size, position => @outcome(position))
}

pub fn Result.score(self) -> Int {
  claim result == range_list(0, @answers.size).count(position => @is_right(position))

  @outcomes().count(outcome => outcome is :right)
}

spec fn Result.is_right(self, position: Int) -> Bool {
  @answers[position] is some(given) and @sheet.questions[position].mark(given) is :right
}

// Takes each question in order as a first try, and returns their entries for the Record.
pub fn Result.count(self, record: Record, edit progress: Progress) -> List<Entry> {
  // The Record is told what the result shows, once for each question.
  claim result.size == @answers.size
    and every position in 0..result.size { result[position] == @entry(position) }

  // A step moves on only for a right answer that tests it, and back only for its own mistake.
  claim every step: Step {
    if progress.streak(step) > (old progress).streak(step) { @earns(step, @answers.size) }
  }

  claim every step: Step {
    if progress.streak(step) < (old progress).streak(step) { @gets_wrong(step, @answers.size) }
  }

  var recorded = copy record, entries = List<Entry>()
  for position, question in @sheet.questions {
    invariant entries.size == position
      and every done in 0..position { entries[done] == @entry(done) }
    invariant every step: Step {
      if progress.streak(step) > (old progress).streak(step) { @earns(step, position) }
    }

    invariant every step: Step {
      if progress.streak(step) < (old progress).streak(step) { @gets_wrong(step, position) }
    }

    entry = try_once(question, @answers[position], recorded, edit progress)
    recorded.add(entry)
    entries.push(entry)
  }

  entries
}

spec fn Result.entry(self, position: Int) -> Entry {
  question = @sheet.questions[position]
  Entry {
    direction: question.direction,
    indices: question.plane.indices,
    outcome: @outcome(position),
  }
}

// These two are about the first `count` questions.
spec fn Result.earns(self, step: Step, count: Int) -> Bool {
  any position in 0..count {
    @is_right(position) and @sheet.questions[position].tests(step)
  }
}

spec fn Result.gets_wrong(self, step: Step, count: Int) -> Bool {
  any position in 0..count {
    @outcome(position) is :wrong(found) and found.has(step.mistake)
  }
}

fn try_once(
  question: Question,
  answer: Triple<Value>?,
  record: Record,
  edit progress: Progress,
) -> Entry {
  spec verdict = answer.map(given => question.mark(given))
  spec is_repeat = record.holds(question.plane)
  claim result.direction == question.direction and result.indices == question.plane.indices
  claim result.outcome == match verdict {
    none => Outcome.unanswered
    some(:right) => Outcome.right
    some(:wrong(found)) => Outcome.wrong(found)
  }

  // Whatever help the meter would have given, it counts as an answer with no working on show.
  claim every step: Step {
    before = (old progress).streak(step)
    progress.streak(step) == match verdict {
      some(:right) if question.tests(step) and not is_repeat => min(before + 1, mastery)
      some(:wrong(found)) if found.has(step.mistake) => 0
      else => before
    }
  }

  // An unanswered question counts as "Show me" does.
  var attempt = Attempt(question, :worksheet)
  match answer {
    some(given) => attempt.submit(given, record, edit progress)
    none => attempt.give_up(record)
  }

  attempt.entry() else panic("a question that's been tried has an entry")
}
