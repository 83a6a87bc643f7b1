// The Record's screen: the student's mastery, their mistakes, and the questions that they've had.
import fields
import extra/data_table
import widgets/dialog
import ./desk
import ./drill
import ./feedback { describe, name_of }
import ./fraction { whole }
import ./meter { Meter }
import ./mistakes { Mistake }
import ./notation { Miller }
import ./record { Entry }
import ./words { say }

pub view RecordScreen() {
  <div class="record">
    <header>
      <h2>{say(:record_heading(drill.record.right_count(), drill.record.entries.size))}</h2>
      <button on.click={await ask_to_start_over()}>{say(:start_over)}</button>
    </header>
    <Meter progress={drill.progress} only={drill.only}/>
    <p>{say(:how_help_fades)}</p>
    <h3>{say(:tally)}</h3>
    <dl class="panel tally">
      for mistake in Mistake.all {
        <div><dt>{say(name_of(mistake))}</dt><dd>{drill.record.count_of(mistake)}</dd></div>
      }
    </dl>
    <div class="panel questions"><Questions entries={drill.record.entries}/></div>
  </div>
}

pub fn ask_to_start_over() {
  is_sure = await dialog.confirm(
    say(:start_over_title),
    detail: say(:start_over_detail),
    accept: say(:erase),
    is_destructive: true,
  )
  if not is_sure { return }
  drill.start_over()
  desk.erase()
}

data Row { position: Int, task: Text, outcome: Text }
Row is fields.Fields

fn rows(entries: [Entry]) -> List<Row> {
  List.filled_by(entries.size, position => {
    entry = entries[position]
    outcome = describe(entry.outcome, :was_shown)
    Row { position, task: say(:direction(entry.direction)), outcome }
  })
}

view Questions(entries: [Entry]) {
  live columns = [
    data_table.column("plane", say(:plane_column), has_data: false),
    data_table.column("task", say(:directions)),
    data_table.column("outcome", say(:outcome_column), cell_class: "wrap"),
  ]
  live questions = data_table.table(rows(entries), row => "{row.position}", @columns)

  <data_table.Table
    table={@questions}
    label={say(:record)}
    empty={say(:no_questions)}
    cards={false}
  >
    view cell(row, field) {
      if field == "plane" and entries.get(row.position) is some(entry) {
        <span class="plane"><Miller indices={entry.indices.map(index => whole(index))}/></span>
      } else {
        {@questions.cell_text(row, field)}
      }
    }
  </data_table.Table>
  if @questions.page_count > 1 { <data_table.Footer table={@questions}/> }
}
