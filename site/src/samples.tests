// Short ways to write values in tests.
import ./axes { Triple, triple }
import ./fraction { Value }
import ./paper { Name, Paper }
import ./plane { Plane }
import ./result { Result }
import ./result_link { result_code }
import ./worksheet { Worksheet }

// Reads three values, as in "1/2 -1 inf".
pub fn values(text: Str) -> Triple<Value> {
  [a, b, c] = text.words().list() else panic("three values are needed")
  triple(a, b, c).map(word => Value.parse(word) else panic("that isn't a value"))
}

pub fn plane_at(text: Str) -> Plane { Plane.through(values(text)) else panic("that isn't a plane") }

// The ticket's worksheet. Its answers are (3 -2 0); 1, -1/2, 1; (2 3 1); and inf, 1, 1/2.
pub const sheet_w = "n2/3,-1,inf;b1,-2,1;n1/2,1/3,1;b0,1,2"

// Thirteen questions, of which no two are parallel.
pub const thirteen: List<Text> = [
  "n-2/3,-1/3,-1/2", "b1,0,0", "b0,1,0", "b0,0,1", "b1,1,0", "n1,inf,1", "b0,1,1",
  "n1,-1,inf", "b1,0,-1", "n1/3,-2/3,inf", "b-3,-2,-1", "n1,1,1", "b2,1,0",
]

// A paper with these entries, as in "1 -2 0". An empty one is left untouched.
pub fn paper_with(name: Name, entries: [Text]) -> Paper {
  var paper = Paper { name }
  for position, entry in entries {
    if entry.split(' ').list() is [a, b, c] { paper.entries[position] = Triple { a, b, c } }
  }

  paper
}

fn sheet_of(text: Str) -> Worksheet {
  Worksheet.read(text) catch _ { panic("that isn't a worksheet") }
}

pub fn result_of(name: Name, sheet: Str, entries: [Text]) -> Result {
  Result(sheet_of(sheet), paper_with(name, entries))
}

pub fn link_of(name: Name, sheet: Str, entries: [Text]) -> Text {
  "https://lab.example/planes/?result={result_code(sheet_of(sheet), paper_with(name, entries))}"
}

// The results for W that the ticket gives.
pub fn awa() -> Result {
  result_of("Awa N'Diaye & Sène; #2", sheet_w, ["3 -2 0", "1 1/2 1", "4 6 2", ""])
}

pub fn moussa() -> Result {
  result_of("Moussa", sheet_w, ["3 -2 0", "1 -1/2 1", "2 3 1", "inf 1 1/2"])
}

pub fn fatou() -> Result {
  result_of("Fatou", sheet_w, ["3 2 0", "2 -1 2", "0,5 0,33 1", "1 1 1/2"])
}

// The ticket's seven lines.
pub fn pasted_lines() -> List<Text> {
  first = link_of(awa().name, sheet_w, ["3 -2 0", "1 1/2 1", "4 6 2", ""])
  [
    first,
    link_of("Moussa", sheet_w, ["3 -2 0", "1 -1/2 1", "2 3 1", "inf 1 1/2"]),
    "",
    link_of("Fatou", sheet_w, ["3 2 0", "2 -1 2", "0,5 0,33 1", "1 1 1/2"]),
    first,
    link_of("Ibou", "n2/3,-1,inf", ["3 -2 0"]),
    "hello",
  ]
}

// Three more results for W, from the ticket for follow-ups.
pub fn khady_line() -> Text {
  link_of("Khady", sheet_w, ["3 -2 0", "1 1/2 1", "2 3 1", "inf 1 1/2"])
}

pub fn omar_line() -> Text { link_of("Omar", sheet_w, ["3 2 1"]) }
pub fn aminata_line() -> Text { link_of("Aminata", sheet_w, ["3/2 -1 0", "", "1 1 1"]) }
