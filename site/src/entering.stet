// Which entries can be marked. Practice and worksheets both go by this.
import ./axes { Triple, triple }
import ./fraction { Value, parse_each, ratio }

// The handles start where no question's answer is, nor any mistake's.
pub const unmoved = triple(ratio(2, 3), ratio(2, 3), ratio(2, 3))

pub type Unmarkable = not_moved | unfinished | unreadable | all_zero

pub fn placed_answer(placed: Triple<Value>) -> Triple<Value> {
  if placed == unmoved { fail Unmarkable.not_moved }
  placed
}

pub fn typed_answer(typed: Triple<Text>) -> Triple<Value> {
  if typed.any(it => it.is_blank()) { fail Unmarkable.unfinished }
  indices = parse_each(typed) else fail Unmarkable.unreadable
  if indices.all(it => it.is_zero()) { fail Unmarkable.all_zero }
  indices
}
