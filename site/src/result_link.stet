// A result in an address, as ?result=CODE. The code is JSON in base64, so a name needs no escaping,
// and a code that's cut short has lost its closing brace.
import codec
import json { Json }
import ./axes { Triple }
import ./paper { Name, Paper, answer_to, name_from }
import ./result { Result }
import ./worksheet { Worksheet }

// An answer is as it was entered, as in "0,5 -1 0", since a fraction that's worked out from a
// decimal can have too many digits to read back. It's empty if the question is unanswered.
data Slip is Json { name: Name, sheet: Text, answers: List<Text> }

pub fn result_code(sheet: Worksheet, paper: Paper) -> Text {
  answers = List.filled_by(sheet.questions.size, position => {
    entry = paper.entry(sheet, position)
    if answer_to(sheet.questions[position], entry) is none { return "" }
    "{entry.a.trim()} {entry.b.trim()} {entry.c.trim()}"
  })

  codec.base64_url(json.encode(Slip { name: paper.name, sheet: sheet.text(), answers }))
}

pub fn read_result(code: Str) -> Result? {
  bytes = try codec.from_base64_exact(code, codec.base64_url_safe)
  slip = try json.try_decode<Slip>(try bytes.utf8())
  sheet = Worksheet.read(slip.sheet) catch _ { return none }
  if slip.answers.size != sheet.questions.size or name_from(slip.name) != slip.name { return none }

  var paper = Paper { name: slip.name }
  for position, answer in slip.answers {
    if answer.is_empty() { continue }
    [a, b, c] = answer.split(' ').list() else return none
    entry = Triple<Text> { a, b, c }
    if answer_to(sheet.questions[position], entry) is none { return none }
    paper.entries[position] = entry
  }

  Result(sheet, paper)
}
