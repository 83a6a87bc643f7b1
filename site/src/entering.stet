// What a student has entered for a question, and whether it can be marked. Practice and worksheets
// both go by this. An entry has the indices as they were typed, or the crossings that the handles
// are at. It's text, so that an unfinished one can be kept too.
import ./axes { Triple, triple }
import ./fraction { Value, parse_each, ratio }
import ./question { Direction }
import ./rail { stops }

// The handles start where no question's answer is, nor any mistake's.
pub const unmoved = triple(ratio(2, 3), ratio(2, 3), ratio(2, 3))

pub fn untouched_entry(direction: Direction) -> Triple<Text> {
  if direction == :naming { triple("", "", "") } else { unmoved.map(it => it.text()) }
}

// Where an entry puts the handles. They stay unmoved unless it's three of their stops, as it always
// is for a plane to build, short of editing a link or what's saved.
pub fn handles_at(entry: Triple<Text>) -> Triple<Value> {
  placed = parse_each(entry) else return unmoved
  is_on_stops = placed.all(crossing => stops.any(stop => stop.crossing == crossing))
  if is_on_stops { placed } else { unmoved }
}

pub type Unmarkable = not_moved | unfinished | unreadable | all_zero

// The answer that an entry gives. It fails with the reason if there's none to mark.
pub fn read_entry(direction: Direction, entry: Triple<Text>) -> Triple<Value> {
  if direction == :naming { typed_answer(entry) } else { placed_answer(handles_at(entry)) }
}

fn typed_answer(typed: Triple<Text>) -> Triple<Value> {
  if typed.any(it => it.is_blank()) { fail Unmarkable.unfinished }
  indices = parse_each(typed) else fail Unmarkable.unreadable
  if indices.all(it => it.is_zero()) { fail Unmarkable.all_zero }
  indices
}

fn placed_answer(placed: Triple<Value>) -> Triple<Value> {
  if placed == unmoved { fail Unmarkable.not_moved }
  placed
}
