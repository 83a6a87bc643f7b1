// A teacher's list of questions, and its text in a link. In n1,-1/2,inf;b1,-2,1 there's a plane to
// name and then one to build, each written as link.stet has it.
import ./link { givens_text, linked_question }
import ./parallel { are_parallel, fits_just_the_parallel }
import ./question { Direction, Question }

const most_questions = 12

pub type Worksheet { pub readonly questions: List<Question> }
  claim 1 <= @questions.size <= 12
  // One plane would give a parallel one away.
  claim every later in 0..@questions.size {
    every earlier in 0..later {
      not are_parallel(@questions[earlier].plane.indices, @questions[later].plane.indices)
    }
  }

pub type Reason = unaskable | parallel_to(number: Int) | too_many

// The first question that breaks a rule. Questions are numbered from 1.
pub data Fault { number: Int, reason: Reason }

pub fn Worksheet.read(text: Str) -> Worksheet {
  var questions = List<Question>()
  for code in text.split(';') {
    number = questions.size + 1
    if number > most_questions { fail Fault { number, reason: :too_many } }
    question = question_for(code) else fail Fault { number, reason: :unaskable }
    if first_parallel(questions, question) is some(position) {
      fail Fault { number, reason: :parallel_to(position + 1) }
    }

    questions.push(question)
  }

  Worksheet { questions }
}

fn first_parallel(questions: [Question], question: Question) -> Size? {
  claim result == questions.find_where(it => are_parallel(it.plane.indices, question.plane.indices))

  prove every it in questions {
    it.plane.fits(question.plane.indices) == are_parallel(it.plane.indices, question.plane.indices)
  } by {
    fits_just_the_parallel(it.plane, it.plane.indices, question.plane.indices)
  }

  questions.find_where(earlier => earlier.plane.fits(question.plane.indices))
}

// Whether these are positions of its questions, with none given twice.
pub spec fn Worksheet.has_each_once(self, positions: [Int]) -> Bool {
  positions.size <= @questions.size
    and every position in positions { 0 <= position < @questions.size }
    and every later in 0..positions.size {
      every earlier in 0..later { positions[earlier] != positions[later] }
    }
}

// A worksheet of the questions at these positions, each turned. There's none without a question.
pub fn Worksheet.turned(self, positions: [Int]) -> Worksheet? {
  proved require @has_each_once(positions)

  claim (result is none) == positions.is_empty()
  claim if result is some(sheet) {
    sheet.questions == positions.map(position => @questions[position].turned())
  }

  if positions.is_empty() { return none }
  Worksheet { questions: positions.map(position => @questions[position].turned()) }
}

// This is the same for the same questions in the same order, however they were written.
pub fn Worksheet.text(self) -> Text { @questions.map(question => code_of(question)).join(";") }

table letter(direction: Direction) -> Str {
  :naming   => "n"
  :building => "b"
}

// A question as a worksheet's link has it, whether or not it can be asked.
pub fn code_of(question: Question) -> Text { "{letter(question.direction)}{givens_text(question)}" }

pub fn question_for(code: Str) -> Question? {
  for direction in Direction.all {
    if code.trim().strip_prefix(letter(direction)) is some(givens) {
      return linked_question(direction, givens)
    }
  }

  none
}
