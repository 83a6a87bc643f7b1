// A drill that goes between planes in a cell and their Miller indices.
import locale
import router
import site
import widgets/dialog
import widgets/tabs
import ./attempt { Attempt }
import ./class_screen { ClassScreen }
import ./desk
import ./draft
import ./drill
import ./explore { Explore }
import ./handout
import ./paper { Paper, Papers }
import ./practice { Practice }
import ./progress { Progress }
import ./record { Record }
import ./record_screen { RecordScreen, ask_to_start_over }
import ./refusal { Refusal, reason_for }
import ./result { Result }
import ./result_link { result_code }
import ./result_screen { ResultScreen }
import ./second_press { BrowserLayout, Layout, SecondPressGuard }
import ./share { Share }
import ./sitting { Sitting }
import ./words { Say, say }
import ./worksheet { Worksheet }

const config = site.Config { base: "./" }

with Layout = BrowserLayout {}

// Whatever a handler does, only these functions save anything.
claim never uses Storage.set except [
  drill.mark_and_save, drill.record_first_try, drill.start_over,
  draft.add_to_draft, draft.remove_from_draft, draft.reorder_draft, desk.start, desk.enter,
  desk.hand_in, desk.erase,
]

// Progress changes only when an answer is marked, or when the student agrees to start over.
claim never uses Progress.credit except [Attempt.submit]
claim never uses Progress.relapse except [Attempt.submit]
claim never uses Attempt.submit except [drill.mark_and_save, drill.count_and_save]
claim never uses drill.mark_and_save except [drill.submit]
claim before drill.start_over() { dialog.confirm returned true }
claim before desk.erase() { drill.start_over returned _ }

claim never uses Record.add except [drill.record_first_try, drill.count_and_save]

// A worksheet counts only when the student has agreed to hand it in, and that has just been done.
claim never uses drill.count_and_save except [desk.hand_in]
claim before desk.hand_in(_, _) { dialog.confirm returned true }
claim before drill.count_and_save(_) { Papers.hand_in returned true }
claim before drill.pick_again_if_untouched() { drill.count_and_save returned _ }

table Screen | label: Say {
  worksheet  | :worksheet
  practice   | :practice
  explore    | :explore
  record     | :record
  class      | :class
}

var screen = Screen.practice

// A worksheet has a tab only while the address has it.
live has_handout = handout.current is not :absent

fn go_to(chosen: Screen) {
  if chosen == :worksheet { return }
  handout.put_away()
  @screen = chosen
}

task show_linked_question {
  restart on drill.link

  if drill.link is not :absent { @screen = :practice }
}

view Page() {
  // The other screens are out of reach while there's one of these.
  live open_sheet = if handout.current is :sheet(sheet) and desk.handed_in(sheet) is none {
    some(sheet)
  } else {
    none
  }

  live shown = if @has_handout { Screen.worksheet } else { @screen }

  <div class="page">
    <header>
      <h1>{say(:title)}</h1>
      if @open_sheet is none {
        <tabs.Tabs
          id="screens"
          aria-label={say(:title)}
          items={Screen.all.filter(item => item != :worksheet or @has_handout)}
          selected={@shown}
          on.select={go_to(value)}
        >
          view label(item) { {say(item.label)} }
        </tabs.Tabs>
      }
      <OtherLanguage/>
    </header>
    <main>
      if @open_sheet is some(sheet) {
        <Sitting key={sheet.text()} sheet={sheet} on.leave={go_to(:practice)}/>
      } else {
        <tabs.Panel id="screens">
          match @shown {
            :worksheet => <Handout/>
            :practice => <Practice/>
            :explore => <Explore on.resume={@screen = :practice}/>
            :record => <RecordScreen/>
            :class => <ClassScreen/>
          }
        </tabs.Panel>
      }
    </main>
    <dialog.ConfirmDialog/>
    <SecondPressGuard/>
  </div>
}

view Handout() {
  match handout.current {
    :absent => {}
    :sheet(sheet) => if desk.handed_in(sheet) is some(paper) {
      <OwnResult key={sheet.text()} sheet={sheet} paper={paper}/>
    }
    :faulty(fault) => <Refusal
      title={:no_sheet}
      reason={reason_for(fault)}
      on.leave={go_to(:practice)}
    />
    :result(result) => <ResultScreen
      key={router.query("result") else ""}
      result={result}
    ></ResultScreen>
    :unreadable_result => <Refusal
      title={:no_result}
      reason={:cut_short}
      on.leave={go_to(:practice)}
    />
  }
}

view OwnResult(sheet: Worksheet, paper: Paper) {
  <ResultScreen result={Result(sheet, paper)}>
    <Share label={say(:result_link)} query="result={result_code(sheet, paper)}"/>
    <button on.click={await ask_to_start_over()}>{say(:start_over)}</button>
  </ResultScreen>
}

// A static host goes by the file's name, and `stet run` by the query. The rest of the query is
// kept, since it may set the question.
view OtherLanguage() {
  if locale.language() == "fr" {
    <a class="language" href={router.with_current_query("./index.html?lang=en")} lang="en">
      "English"
    </a>
  } else {
    <a class="language" href={router.with_current_query("./index.fr.html?lang=fr")} lang="fr">
      "Français"
    </a>
  }
}
