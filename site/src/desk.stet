// The student's saved papers.
import storage
import ./axes { Axis }
import ./drill
import ./paper { Name, Paper, Papers }
import ./result { Result }
import ./worksheet { Worksheet }

live saved = storage.slot("crystal-papers", Papers())

pub fn paper_for(sheet: Worksheet) -> Paper? { @saved.value.of(sheet) }

pub fn start(sheet: Worksheet, name: Name) { @saved.change(it => it.start(sheet, name)) }

pub fn enter(sheet: Worksheet, position: Int, axis: Axis, text: Text) {
  @saved.change(it => it.enter(sheet, position, axis, text))
}

pub fn handed_in(sheet: Worksheet) -> Paper? {
  paper = try paper_for(sheet)
  if paper.is_handed_in { paper } else { none }
}

// It's the saved paper that decides, since another tab may have changed it or handed it in.
pub fn hand_in(sheet: Worksheet, seen: Paper) {
  is_first = @saved.change(it => it.hand_in(sheet, seen))

  // If that wasn't saved, it could be handed in again after a reload, and would count twice.
  if is_first and not @saved.has_failed {
    drill.count_and_save(Result(sheet, seen))
    drill.pick_again_if_untouched()
  }
}

pub fn erase() { @saved.set(Papers()) }
