// A question in an address, so that a teacher can set one for a class. ?name=1,-1/2,inf gives the
// crossings of a plane to name, and ?build=1,-2,0 the indices of one to build.
import ./axes { Triple }
import ./bank
import ./fraction { parse_each }
import ./plane { Plane }
import ./question { Direction, Question }

// What an address asks for.
pub type Link = absent | sets(Question) | unaskable

// Takes the address's `name` and `build`. It's enough that one of them sets a question.
pub fn Link.read(name: Text?, build: Text?) -> Link {
  claim (result is :absent) == (name is none and build is none)

  if name is none and build is none { return :absent }
  question = linked_question(:naming, name else "") else linked_question(:building, build else "")
  if question is some(it) { :sets(it) } else { :unaskable }
}

pub fn linked_question(direction: Direction, text: Str) -> Question? {
  [a, b, c] = text.split(',').list() else return none
  bank.find(direction, try parse_each(Triple { a, b, c }))
}

// The text that sets this plane as a question, if it's one that the drill can ask.
pub fn link_to(direction: Direction, plane: Plane) -> Text? {
  text = givens_text(Question { direction, plane })
  if linked_question(direction, text) is none { none } else { text }
}

pub fn givens_text(question: Question) -> Text {
  Triple { a, b, c } = question.givens().map(it => it.text())
  "{a},{b},{c}".replace("−", "-").replace("∞", "inf")
}
