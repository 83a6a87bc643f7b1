// A class's results for one worksheet, read from the links that the teacher has pasted.
import unicode
import url
import ./mistakes { Mistake }
import ./result { Result }
import ./result_link { read_result }

pub type Why = unreadable | other_sheet

// Lines are numbered from 1, blank ones included.
pub data LeftOut { line: Int, why: Why }

pub type ClassList {
  pub readonly results: List<Result> = [],
  pub readonly left_out: List<LeftOut> = [],
}
  claim every result in @results { result.sheet == @results[0].sheet }
  claim every later in 0..@results.size {
    every earlier in 0..later { @results[earlier] != @results[later] }
  }

pub fn ClassList.read(pasted: Str) -> ClassList {
  var class = ClassList {}
  for position, line in pasted.lines() {
    link = unicode.trim(line)
    if not link.is_empty() { class.add(position + 1, result_at(link)) }
  }

  class
}

// The link may be to any copy of the page, in either language.
fn result_at(link: Str) -> Result? {
  read_result(try url.find_param(try url.parse(link)?.query, "result"))
}

fn ClassList.add(edit self, line: Int, found: Result?) {
  // A line is counted or it's left out with its reason, and the lines before it stay as they were.
  spec fits = found is some(it) and (old @results.is_empty() or (old @results)[0].sheet == it.sheet)
  claim if found is some(it) and fits {
    @left_out == old @left_out
      and @results == if old @results.has(it) { old @results } else { old @results + [it] }
  } else {
    @results == old @results
      and @left_out
        == old @left_out
          + [LeftOut { line, why: if found is none { :unreadable } else { :other_sheet } }]
  }

  match found {
    none => @left_out.push(LeftOut { line, why: :unreadable })
    some(result) if @results.first() is some(first) and first.sheet != result.sheet =>
      @left_out.push(LeftOut { line, why: :other_sheet })
    some(result) => if not @results.has(result) { @results.push(result) }
  }
}

// For each result, whether another has its name. Capitals, and how an accent was typed, are
// ignored.
pub fn ClassList.flags(self) -> List<Bool> {
  names = @results.map(result => unicode.name_key(result.name))
  names.map(name => names.count(other => other == name) > 1)
}

pub fn ClassList.right_count(self, position: Int) -> Int {
  @results.count(result => result.outcome(position) is :right)
}

pub fn ClassList.count_of(self, mistake: Mistake) -> Int {
  @results.sum(result => result.outcomes().count(outcome => outcome.has(mistake)))
}

// How many results made this mistake on one question, alone or beside another.
pub fn ClassList.count_at(self, position: Int, mistake: Mistake) -> Int {
  claim result == @results.count(
    it => it.answers[position] is some(given)
      and it.sheet.questions[position].mark(given).names(mistake)
  )

  @results.count(result => result.outcome(position).has(mistake))
}
