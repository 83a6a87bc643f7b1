// The student's saved papers.
import storage
import ./axes { Axis }
import ./paper { Name, Paper, Papers }
import ./worksheet { Worksheet }

live saved = storage.slot("crystal-papers", Papers())

pub fn paper_for(sheet: Worksheet) -> Paper? { @saved.value.of(sheet) }

pub fn start(sheet: Worksheet, name: Name) { @saved.change(it => it.start(sheet, name)) }

pub fn enter(sheet: Worksheet, position: Int, axis: Axis, text: Text) {
  @saved.change(it => it.enter(sheet, position, axis, text))
}

pub fn erase() { @saved.set(Papers()) }
