// A drill that goes between planes in a cell and their Miller indices.
import locale
import router
import site
import widgets/dialog
import widgets/tabs
import ./attempt { Attempt }
import ./draft
import ./drill
import ./explore { Explore }
import ./logbook { Logbook }
import ./practice { Practice }
import ./progress { Progress }
import ./record { Record }
import ./words { Say, say }

const config = site.Config { base: "./" }

// Whatever a handler does, only these functions save anything.
claim never uses Storage.set except [
  drill.mark_and_save, drill.record_first_try, drill.start_over,
  draft.add_to_draft, draft.remove_from_draft, draft.reorder_draft,
]

// Progress changes only when an answer is marked, or when the student agrees to start over.
claim never uses Progress.credit except [Attempt.submit]
claim never uses Progress.relapse except [Attempt.submit]
claim never uses Attempt.submit except [drill.mark_and_save]
claim never uses drill.mark_and_save except [drill.submit]
claim before drill.start_over() { dialog.confirm returned true }

claim never uses Logbook.add except [drill.record_first_try]

table Screen | label: Say {
  practice   | :practice
  explore    | :explore
  record     | :record
}

var screen = Screen.practice

task show_linked_question {
  restart on drill.link

  if drill.link is not :absent { @screen = :practice }
}

view Page() {
  <div class="page">
    <header>
      <h1>{say(:title)}</h1>
      <tabs.Tabs
        id="screens"
        aria-label={say(:title)}
        items={Screen.all}
        selected={@screen}
        on.select={@screen = value}
      >
        view label(item) { {say(item.label)} }
      </tabs.Tabs>
      <OtherLanguage/>
    </header>
    <main>
      <tabs.Panel id="screens">
        match @screen {
          :practice => <Practice/>
          :explore => <Explore on.resume={@screen = :practice}/>
          :record => <Record/>
        }
      </tabs.Panel>
    </main>
    <dialog.ConfirmDialog/>
  </div>
}

// A static host goes by the file's name, and `stet run` by the query. The rest of the query is
// kept, since it may set the question.
view OtherLanguage() {
  if locale.language() == "fr" {
    <a class="language" href={router.with_current_query("./index.html?lang=en")} lang="en">
      "English"
    </a>
  } else {
    <a class="language" href={router.with_current_query("./index.fr.html?lang=fr")} lang="fr">
      "Français"
    </a>
  }
}
