// A worksheet that's been handed in. It holds no marks, which are always worked out afresh.
import ./attempt { Attempt }
import ./axes { Triple }
import ./fraction { Value }
import ./logbook { Entry, Logbook, Outcome }
import ./paper { Name, Paper }
import ./progress { Progress, Step }
import ./question { Question }
import ./worksheet { Worksheet }

pub type Result {
  pub readonly name: Name,
  pub readonly sheet: Worksheet,
  // There's none for a question that's unanswered.
  pub readonly answers: List<Triple<Value>?>,
}
  claim @answers.size == @sheet.questions.size

pub fn Result.new(sheet: Worksheet, paper: Paper) -> Result {
  Result { name: paper.name, sheet, answers: paper.answers(sheet) }
}

// An unanswered question counts as "Show me" does.
pub fn Result.outcome(self, position: Int) -> Outcome {
  answer = @answers[position] else return :revealed
  if @sheet.questions[position].mark(answer) is :wrong(found) { :wrong(found) } else { :right }
}

pub fn Result.outcomes(self) -> List<Outcome> {
  List.filled_by(@answers.size, position => @outcome(position))
}

pub fn Result.score(self) -> Int { @outcomes().count(outcome => outcome is :right) }

// Takes each question in order as a first try, and returns their entries for the record.
pub fn Result.count(self, history: Logbook, edit progress: Progress) -> List<Entry> {
  var recorded = copy history, entries = List<Entry>()
  for position, question in @sheet.questions {
    entry = try_once(question, @answers[position], recorded, edit progress)
    recorded.add(entry)
    entries.push(entry)
  }

  entries
}

fn try_once(
  question: Question,
  answer: Triple<Value>?,
  history: Logbook,
  edit progress: Progress,
) -> Entry {
  var attempt = Attempt(question, :worksheet)
  match answer {
    some(given) => attempt.submit(given, history, edit progress)
    none => attempt.give_up(history)
  }

  attempt.entry() else panic("a question that's been tried has an entry")
}
