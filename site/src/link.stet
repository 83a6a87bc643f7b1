// A question in an address, such as ?name=1,-1/2,inf, so that a teacher can set one for a class.
import ./axes { Triple, triple }
import ./bank
import ./fraction { parse_each }
import ./question { Direction, Question }

// Finds the question whose crossings are in `text`.
pub fn linked_question(text: Str) -> Question? {
  [a, b, c] = text.split(',').list() else return none
  given = try parse_each(Triple { a, b, c })
  bank.questions(:naming).first_where(question => question.plane.crossings == given)
}

expect linked_question("1,-1/2,inf")?.plane.indices == triple(1, -2, 0)
expect linked_question(each("", "1,1", "0,1,1", "1/7,1,1", "x,1,1", "inf,inf,inf")) is none
