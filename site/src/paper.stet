// A student's name and entries for each worksheet that they've started.
import json { Json }
import unicode
import ./axes { Axis, Triple }
import ./entering { read_entry, untouched_entry }
import ./fraction { Value }
import ./question { Question }
import ./worksheet { Worksheet }

pub type Name = Text where 1 <= it.char_count() <= 40

pub fn name_from(typed: Str) -> Name? { Name.of(unicode.trim(typed)) }

// `entries` goes by the question's position, and has only those that have been touched.
pub data Paper { name: Name, entries: Map<Int, Triple<Text>> = Map(), is_handed_in: Bool = false }

pub fn Paper.entry(self, sheet: Worksheet, position: Int) -> Triple<Text> {
  @entries.get(position) else untouched_entry(sheet.questions[position].direction)
}

// There's none for a question that's unanswered.
pub fn Paper.answers(self, sheet: Worksheet) -> List<Triple<Value>?> {
  List.filled_by(
    sheet.questions.size,
    position => answer_to(sheet.questions[position], @entry(sheet, position)),
  )
}

// The answer that Practice would mark, if it would mark this entry.
pub fn answer_to(question: Question, entry: Triple<Text>) -> Triple<Value>? {
  read_entry(question.direction, entry) catch _ { return none }
}

// Each paper is kept under its worksheet's text.
pub type Papers { pub readonly by_sheet: Map<Text, Paper> = Map() }
  // Nothing changes a paper that's been handed in, or takes it back.
  claim every method {
    every key, paper in old @by_sheet {
      if paper.is_handed_in { @by_sheet.get(key) == paper }
    }
  }

pub Papers is Json

pub fn Papers.new() -> Papers {
  claim result.by_sheet.is_empty()

  Papers {}
}

pub fn Papers.of(self, sheet: Worksheet) -> Paper? { @by_sheet.get(sheet.text()) }

// If another tab has already started this worksheet, its paper stays.
pub fn Papers.start(edit self, sheet: Worksheet, name: Name) {
  key = sheet.text()
  if not @by_sheet.has(key) { @by_sheet[key] = Paper { name } }
}

pub fn Papers.enter(edit self, sheet: Worksheet, position: Int, axis: Axis, text: Str) {
  if edit @by_sheet.get(sheet.text()) is some(paper) and not paper.is_handed_in {
    var entry = paper.entry(sheet, position)
    entry.at(axis) = text
    paper.entries[position] = entry
  }
}

// Returns whether this call handed it in. It doesn't unless the paper is still as it was `seen`.
pub fn Papers.hand_in(edit self, sheet: Worksheet, seen: Paper) -> Bool {
  claim result == (old @of(sheet) == seen and not seen.is_handed_in)
  claim if result { @of(sheet) == Paper { ..seen, is_handed_in: true } }
  claim if not result { identical(self, old self) }

  key = sheet.text()
  if seen.is_handed_in or @by_sheet.get(key) != seen { return false }
  @by_sheet[key] = Paper { ..seen, is_handed_in: true }
  true
}
