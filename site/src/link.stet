// A question in an address, so that a teacher can set one for a class. ?name=1,-1/2,inf gives the
// crossings of a plane to name, and ?build=1,-2,0 the indices of one to build.
import ./axes { Triple }
import ./bank
import ./fraction { parse_each }
import ./question { Direction, Question }

pub fn linked_question(direction: Direction, text: Str) -> Question? {
  [a, b, c] = text.split(',').list() else return none
  givens = try parse_each(Triple { a, b, c })
  bank.questions(direction).first_where(question => question.givens() == givens)
}
