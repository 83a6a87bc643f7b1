// Short ways to write values in tests, and the worksheets and students that tests share.
import json
import ./axes { Triple, triple }
import ./fraction { Value }
import ./paper { Name, Paper }
import ./plane { Plane }
import ./progress { Progress, Step }
import ./result { Result }
import ./result_link { result_code }
import ./worksheet { Worksheet }

// Reads three values, as in "1/2 -1 inf".
pub fn values(text: Str) -> Triple<Value> {
  [a, b, c] = text.words().list() else panic("three values are needed")
  triple(a, b, c).map(word => Value.parse(word) else panic("that isn't a value"))
}

pub fn plane_at(text: Str) -> Plane { Plane.through(values(text)) else panic("that isn't a plane") }

// Progress as it's saved. Here and below, streaks are in the order of the steps.
pub fn progress_json(streaks: [Int]) -> Text {
  pairs = Step.all.map(step => "[\"{step.name}\",{streaks[Int(step)]}]")
  "\{\"streaks\":[{pairs.join(",")}]}"
}

pub fn progress_at(streaks: [Int]) -> Progress {
  json.try_decode<Progress>(progress_json(streaks)) else panic("those aren't streaks")
}

pub fn streaks_of(progress: Progress) -> List<Int> {
  Step.all.map(step => Int(progress.streak(step)))
}

// The worksheet that most tests use. Its answers are (3 -2 0); 1, -1/2, 1; (2 3 1); and inf, 1,
// 1/2.
pub const four_questions = "n2/3,-1,inf;b1,-2,1;n1/2,1/3,1;b0,1,2"

// Thirteen questions, of which no two are parallel.
pub const thirteen: List<Text> = [
  "n-2/3,-1/3,-1/2", "b1,0,0", "b0,1,0", "b0,0,1", "b1,1,0", "n1,inf,1", "b0,1,1",
  "n1,-1,inf", "b1,0,-1", "n1/3,-2/3,inf", "b-3,-2,-1", "n1,1,1", "b2,1,0",
]

// A paper with these entries, as in "1 -2 0". An empty one is left untouched.
pub fn paper_with(name: Name, entries: [Text]) -> Paper {
  var paper = Paper { name }
  for position, entry in entries {
    if entry.split(' ').list() is [a, b, c] { paper.entries[position] = Triple { a, b, c } }
  }

  paper
}

fn sheet_of(text: Str) -> Worksheet {
  Worksheet.read(text) catch _ { panic("that isn't a worksheet") }
}

pub fn result_of(name: Name, sheet: Str, entries: [Text]) -> Result {
  Result(sheet_of(sheet), paper_with(name, entries))
}

pub fn link_of(name: Name, sheet: Str, entries: [Text]) -> Text {
  "https://lab.example/planes/?result={result_code(sheet_of(sheet), paper_with(name, entries))}"
}

// What a student handed in for `four_questions`.
pub data Student { name: Name, entries: List<Text> }

pub fn Student.result(self) -> Result { result_of(@name, four_questions, @entries) }
pub fn Student.link(self) -> Text { link_of(@name, four_questions, @entries) }

// Loses a sign on question 2, and leaves question 4 unanswered. Her name is hard to put in a link.
pub const awa = Student {
  name: "Awa N'Diaye & Sène; #2",
  entries: ["3 -2 0", "1 1/2 1", "4 6 2", ""],
}

// Gets all four right.
pub const moussa = Student { name: "Moussa", entries: ["3 -2 0", "1 -1/2 1", "2 3 1", "inf 1 1/2"] }

// Loses a sign on question 1, skips the reciprocals on 3, and mishandles the parallel axis on 4.
pub const fatou = Student { name: "Fatou", entries: ["3 2 0", "2 -1 2", "0,5 0,33 1", "1 1 1/2"] }

// Loses a sign on question 2, as Awa does.
pub const khady = Student { name: "Khady", entries: ["3 -2 0", "1 1/2 1", "2 3 1", "inf 1 1/2"] }

// Both loses a sign and mishandles the parallel axis on question 1.
pub const omar = Student { name: "Omar", entries: ["3 2 1"] }

// Leaves a fraction on question 1, and misreads the crossings on 3.
pub const aminata = Student { name: "Aminata", entries: ["3/2 -1 0", "", "1 1 1"] }

// Lines for a teacher to paste in Class. One is blank.
pub fn three_results() -> List<Text> { [awa.link(), moussa.link(), "", fatou.link()] }

pub fn result_for_another_sheet() -> Text { link_of("Ibou", "n2/3,-1,inf", ["3 -2 0"]) }

// After the three results, line 5 repeats one, and lines 6 and 7 can't be counted.
pub fn untidy_lines() -> List<Text> {
  three_results() + [awa.link(), result_for_another_sheet(), "hello"]
}

// A code as the page has given it out, for (1 2 0) and 1, -1/2, 1 on n1,-1/2,inf;b1,-2,1. The name
// on it is Awa.
pub const issued_code = "eyJuYW1lIjoiQXdhIiwic2hlZXQiOiJuMSwtMS8yLGluZjtiMSwtMiwxIiwiYW5zd2VycyI6WyIxIDIgMCIsIjEgLTEvMiAxIl19"
