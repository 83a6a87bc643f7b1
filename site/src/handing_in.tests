// Handing a worksheet in: what it does to the progress and the Record, and that it counts once.
import test_tabs { BrowserTab, css, open_tab }
import ./samples { awa, four_questions, moussa }
import ./second_press { Layout }
import ./student {
  NoLayout, awa_shown, enter, fill_in, hand_in, helped, new_student, open_with, record_shown,
  result_shown, saved_papers, saved_progress_and_record, set_draft, sign, sit, start_over,
}

with test_tabs, Layout = NoLayout {}

const link = "/?sheet={four_questions}"

const after_awa: (List<Int>, List<Text>) = (
  [3, 3, 2, 0, 2],
  [
    "(0 1 2) Build Solution shown",
    "(2 3 1) Name ✓ Correct",
    "(1 −2 1) Build Lost sign",
    "(3 −2 0) Name ✓ Correct",
  ],
)

fn filled_in_by_awa() -> BrowserTab {
  tab = open_with([1, 1, 1, 1, 1], link)
  fill_in(tab, awa.name, awa.entries)
  tab
}

test "handing in asks first, and then marks the answers as they last were" {
  tab = filled_in_by_awa()
  enter(tab, 1, "3 2 0")
  tab.reload()
  tab.click("Français")
  tab.click("English")
  enter(tab, 1, "3 -2 0")
  tab.click("Hand in")
  expect tab.is_visible("1 question is unanswered. You can’t change your answers afterward.")
  tab.click("Cancel")
  expect result_shown(tab).is_empty()
  expect saved_progress_and_record(tab).1 is none and student.pips(open_tab("/")) == [1, 1, 1, 1, 1]
  hand_in(tab)
  expect result_shown(tab) == awa_shown and record_shown(tab) == after_awa
}

test "no second tab, reload, Back or other spelling changes a result or counts it again" {
  first = filled_in_by_awa()
  set_draft(first, ["b1,1,0"])
  second = open_tab(link)
  second.click("Hand in")
  hand_in(first)
  second.click("Hand it in")
  expect result_shown(second) == awa_shown
  first.reload()
  expect result_shown(first) == awa_shown and record_shown(first) == after_awa
  first.back()
  expect result_shown(first) == awa_shown
  first.visit(link.replace("1/2", "0.5"))
  expect result_shown(first) == awa_shown and record_shown(second) == after_awa

  new_student(first)
  sign(first, "Moussa")
  expect first.count(css(".answered")) == 0 and record_shown(second) == ([0, 0, 0, 0, 0], [])
  second.click("Explore")
  expect second.texts(css(".draft .task")) == ["1. Build (1 1 0)"]
}

test "a tab that slept through the handing in can't change an answer, or hand in again" {
  tab = filled_in_by_awa()
  before = saved_progress_and_record(tab)
  papers = saved_papers(tab) else panic("nothing was saved")
  tab.store(:local, "crystal-papers", papers.replace("false", "true"), is_heard: false)
  if each(true, false) { hand_in(tab) } else { tab.type("h", "1") }
  expect result_shown(tab) == awa_shown and saved_progress_and_record(tab) == before
}

test "if another tab changes an answer while it's being confirmed, it's asked again" {
  (first, second) = (filled_in_by_awa(), open_tab(link))
  first.click("Hand in")
  second.type("h", "")
  first.click("Hand it in")
  expect first.is_visible("2 questions are unanswered. You can’t change your answers afterward.")
  first.click("Hand it in")
  expect result_shown(second)[1] == "1 of 4"
}

test "a handing in that can't be saved shows its result, and leaves the counting to one that can" {
  tab = filled_in_by_awa()
  tab.set_storage_full(true)
  hand_in(tab)
  expect result_shown(tab) == awa_shown and record_shown(tab) == ([1, 1, 1, 1, 1], [])
  tab.set_storage_full(false)
  tab.visit(link)
  hand_in(tab)
  expect record_shown(tab) == after_awa
}

test "a repeat scores, but moves no step on" {
  tab = open_with([1, 1, 1, 1, 1], "/?build=3,-2,0")
  tab.click("Show me")
  tab.visit(link)
  sit(tab, moussa.name, moussa.entries)
  expect result_shown(tab)[1] == "4 of 4"
  (pips, rows) = record_shown(tab)
  expect pips == [4, 4, 2, 2, 1] and rows.size == 5
}

test "an answer counts as unaided, though the meter would have worked a step" {
  tab = open_with([0, 3, 3, 3, 3], "/?sheet=n2/3,-1,inf")
  sit(tab, "Ibou", ["3 -2 0"])
  expect result_shown(tab)[1] == "1 of 1" and record_shown(tab).0 == [1, 4, 4, 4, 4]
}

test "Practice goes on with the step that a worksheet set back" {
  tab = open_with([4, 4, 3, 4, 4], "/?sheet=b1,-2,1")
  sit(tab, "Awa", ["1 1/2 1"])
  tab.click("Practice")
  expect helped(tab).has("Signs") and tab.is_visible("Question 1")
}

test "but it keeps a question that the student has begun" {
  tab = open_with([4, 4, 3, 4, 4], "/?sheet=b1,-2,1")
  sign(tab, "Awa")
  expect tab.is_visible("Question 1 of 1") and not tab.is_visible("Next question")
  tab.click("Leave")
  tab.type("h", "7")
  plane = student.indices_shown(tab)
  tab.back()
  enter(tab, 1, "1 1/2 1")
  hand_in(tab)
  tab.click("Practice")
  expect tab.is_visible("Question 1") and student.indices_shown(tab) == plane
  expect tab.value("h") == "7" and student.pips(tab) == [4, 4, 3, 0, 4]
}

type Move = answer(is_right: Bool) | hand_in | reload | leave_and_return | switch_tab | start_over
type Moves = List<Move> where it.size <= 6

// Whichever tab is used, it's one paper: unsigned, then open, and then handed in.
fn expect_to_count_once(moves: [Move]) {
  address = "/?sheet=n1,-1/2,inf"
  var tabs = [open_with([2, 2, 2, 2, 2], address), open_tab(address)]
  var is_signed = false, is_handed_in = false, is_right: Bool? = none, pips = [2, 2, 2, 2, 2]
  watcher = open_tab("/")
  for move in moves {
    tab = tabs[0]
    if not is_signed { sign(tab, "Awa") }
    is_signed = true
    match move {
      :answer(right) => if not is_handed_in {
        enter(tab, 1, if right { "1 -2 0" } else { "1 2 0" })
        is_right = right
      }
      :hand_in => if not is_handed_in {
        hand_in(tab)
        is_handed_in = true
        if is_right == true {
          pips = [pips[0] + 1, pips[1] + 1, pips[2] + 1, pips[3] + 1, pips[4]]
        }

        if is_right == false { pips[3] = 0 }
      }
      :reload => tab.reload()
      :leave_and_return => {
        tab.click(if is_handed_in { "Practice" } else { "Leave" })
        tab.back()
      }
      :switch_tab => tabs.reverse()
      :start_over => {
        start_over(watcher)
        (is_signed, is_handed_in, is_right, pips) = (false, false, none, [0, 0, 0, 0, 0])
      }
    }

    outcome = match is_right {
      none => "Unanswered"
      some(right) => if right { "✓ Correct" } else { "Lost sign" }
    }

    for other in tabs {
      expect other.texts(css(".outcome")) == if is_handed_in { [outcome] } else { [] }
      expect other.is_visible("Your name") == not is_signed
      expect other.is_visible("Hand in") == (is_signed and not is_handed_in)
    }

    expect record_shown(watcher).0 == pips
    expect watcher.count(css("tbody .plane")) == if is_handed_in { 1 } else { 0 }
  }
}

test "a worksheet counts once, over any run of moves in two tabs" (moves: Moves) {
  set_time_limit(5m)
  expect_to_count_once(moves)
}

test "it counts once whatever comes between two tries to hand it in" {
  set_time_limit(120s)
  between = each(Move.reload, Move.leave_and_return, Move.switch_tab, Move.start_over)
  expect_to_count_once([:answer(true), :hand_in, between, :answer(false), :hand_in])
}
