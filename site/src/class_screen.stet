// How a class did on a worksheet. Nothing here is saved.
import fields
import icons { Icon }
import extra/data_table
import ./class_list { ClassList, LeftOut }
import ./feedback { describe, name_of }
import ./follow_up { follow_up }
import ./notation { Task }
import ./progress { Step }
import ./share { Share }
import ./words { Say, say }
import ./worksheet { Worksheet }

var pasted = ""
live class = ClassList.read(@pasted)

pub view ClassScreen() {
  <div class="class">
    <label class="panel">
      {say(:paste_links)}
      <textarea wrap="off" spellcheck="false" autocapitalize="off" value={edit @pasted}></textarea>
    </label>
    if not @class.left_out.is_empty() {
      <ul class="left-out">
        for line in @class.left_out key line.line { <li>{say(why_left_out(line))}</li> }
      </ul>
    }
    <h2 aria-live="polite">{say(:result_count(@class.results.size))}</h2>
    if @class.results.first() is some(first) {
      <Counts sheet={first.sheet}/>
      <div class="panel students">
        <Students key={first.sheet.text()} count={first.answers.size}/>
      </div>
    }
  </div>
}

fn why_left_out(line: LeftOut) -> Say {
  match line.why {
    :unreadable => :line_unreadable(line.line)
    :other_sheet => :line_other_sheet(line.line)
  }
}

view Counts(sheet: Worksheet) {
  <h3>{say(:got_right)}</h3>
  <dl class="panel tally got-right">
    for i, question in sheet.questions key i {
      <div><dt>"{i + 1}. " <Task question={question}/></dt><dd>{@class.right_count(i)}</dd></div>
    }
  </dl>
  <h3>{say(:mistakes_made)}</h3>
  <div class="panel by-mistake">
    for step in Step.all { <MistakeCount step={step}/> }
  </div>
}

// How often this step's mistake was made, and its follow-up.
view MistakeCount(step: Step) {
  live name = say(name_of(step.mistake))
  live count = @class.count_of(step.mistake)
  live offered = follow_up(@class, step)

  <div role="group" aria-label={@name}>
    <dl class="tally mistakes"><div><dt>{@name}</dt><dd>{@count}</dd></div></dl>
    if @offered is some(sheet) {
      <Share label={say(:follow_up(sheet.questions.size))} query="sheet={sheet.text()}"/>
    } else if @count > 0 {
      <p class="muted">{say(:no_follow_up)}</p>
    }
  </div>
}

data Row { position: Int, name: Text, is_flagged: Bool, score: Int, outcomes: List<Text> }
Row is fields.Fields

fn rows(class: ClassList) -> List<Row> {
  flags = class.flags()
  List.filled_by(class.results.size, position => {
    result = class.results[position]
    outcomes = result.outcomes().map(outcome => describe(outcome, :unanswered))
    Row {
      position,
      name: result.name,
      is_flagged: flags[position],
      score: result.score(),
      outcomes,
    }
  })
}

// `count` is how many questions there are. A question's column is named by its position.
view Students(count: Int) {
  live columns = [
    data_table.column("name", say(:name_column), cell_class: "wrap"),
    data_table.column("score", say(:score_column)),
  ]
    + List.filled_by(count, i => {
      data_table.column("{i}", say(:question(i + 1)), cell_class: "wrap", has_data: false)
    })

  live students = data_table.table(rows(@class), row => "{row.position}", @columns)

  <data_table.Table table={@students} label={say(:class)} class="pin-first">
    view cell(row, field) {
      if field.to_int() is some(position) {
        {row.outcomes.get(position) else ""}
      } else if field == "score" {
        {say(:out_of(row.score, row.outcomes.size))}
      } else {
        <span class="student">{row.name}</span>
        if row.is_flagged {
          " " <span class="flag"><Icon name={icons.flag}/>{say(:same_name)}</span>
        }
      }
    }
  </data_table.Table>
  <data_table.Footer table={@students}/>
}
