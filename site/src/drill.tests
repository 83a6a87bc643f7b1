// Compares the Record and the meter with a plain model, over whatever a student might do.
import test_tabs { BrowserTab, css }
import ./second_press { Layout }
import ./student { NoLayout }

with test_tabs, Layout = NoLayout {}

type Move =
  | get_right
  | get_wrong
  | leave_unfinished
  | show_me
  | switch_direction
  | follow_link
  | reload
  | start_over(is_sure: Bool)

type Moves = List<Move> where it.size <= 8

// What the Record and the meter should show, and whether the open question is in the Record.
data Model {
  rows: List<Text> = [],
  pips: List<Int>,
  is_recorded: Bool = false,
  // If a link set the open question, the two ways that the Record may write its plane.
  linked: List<Text> = [],
  // The planes in the Record. The page picks most of them, so these are read from it.
  planes: List<Text> = [],
}

// In the order of the steps.
const mistake_names: List<Text> = [
  "Wrong crossing",
  "Skipped reciprocals",
  "Mishandled parallel axis",
  "Lost sign",
  "Fractions not cleared",
]

fn is_naming(tab: BrowserTab) -> Bool { tab.is_visible("Name this plane") }

fn Model.record(edit self, tab: BrowserTab, outcome: Str) {
  if not @is_recorded {
    @rows.insert(0, "{if is_naming(tab) { "Name" } else { "Build" }} {outcome}")
  }

  @is_recorded = true
}

fn Model.open(edit self, linked: [Text]) {
  @is_recorded = false
  @linked = linked
}

fn Model.follow(edit self, tab: BrowserTab, move: Move) {
  if tab.is_visible("Next plane")
      and move is :get_right | :get_wrong | :leave_unfinished | :show_me {
    tab.click("Next plane")
    @open([])
  }

  is_repeat = @linked.any(plane => @planes.has(plane))
  if not @is_recorded { expect student.says_repeat(tab) == is_repeat }

  match move {
    :get_right => {
      student.solve(tab)
      if not @is_recorded and not is_repeat {
        pips = student.pips(tab)
        expect every i in 0..5 { 0 <= pips[i] - @pips[i] <= 1 }
        @pips = pips
      }

      @record(tab, "✓ Correct")
    }
    :get_wrong => {
      // Neither of these is right for any question.
      if is_naming(tab) { student.answer(tab, "5 -7 11") } else { student.build(tab, "2 0 -3") }
      named = tab.texts(css(".feedback strong")).map(it => it.replace(".", ""))
      expect not named.is_empty()
      for i, name in mistake_names {
        if named.has(name) { @pips[i] = 0 }
      }

      @record(tab, named.join(" · "))
    }
    :leave_unfinished => {
      if is_naming(tab) { student.answer(tab, "1 x 1") } else { student.build(tab, "2/3 2/3 2/3") }
      expect tab.count(css(".notice")) == 1
    }
    :show_me => {
      tab.click("Show me")
      @record(tab, "Solution shown")
    }
    :switch_direction => {
      tab.click(if is_naming(tab) { "Build" } else { "Name" })
      @open([])
    }
    :follow_link => {
      tab.click("Explore")
      tab.click("Set it as a plane to name")
      @open(["(2 3 2)", "(−2 −3 −2)"])
    }
    :reload => {
      tab.reload()
      if @is_recorded { @open([]) }
    }
    :start_over(is_sure) => {
      student.start_over(tab, is_sure: is_sure)
      if is_sure { self = Model { pips: [0, 0, 0, 0, 0] } }
    }
  }
}

fn expect_to_agree(moves: [Move]) {
  var model = Model { pips: [2, 3, 4, 3, 2], linked: ["(1 −2 0)", "(−1 2 0)"] }
  tab = student.open_with(model.pips, "/?name=1,-1/2,inf")
  for move in moves {
    model.follow(tab, move)
    tab.click("Record")
    rows = tab.texts(css("tbody tr")).filter_map(row => row.cut_text(") ").1.map(it => Text(it)))
    expect rows == model.rows and student.pips(tab) == model.pips
    model.planes = tab.texts(css("tbody .plane"))
    tab.click("Practice")
  }
}

test "the record and the meter agree with a plain model" (moves: Moves) {
  set_time_limit(5m)
  expect_to_agree(moves)
}

test "they agree after each kind of move, on a question that's been tried and on one that hasn't" {
  set_time_limit(120s)
  move = each(
    Move.get_right,
    Move.get_wrong,
    Move.leave_unfinished,
    Move.show_me,
    Move.switch_direction,
    Move.follow_link,
    Move.reload,
    Move.start_over(false),
    Move.start_over(true),
  )
  expect_to_agree([move, :get_wrong, move, :get_right])
}

test "they agree when a link is followed a second time" {
  first_try = each(Move.get_right, Move.get_wrong, Move.show_me)
  expect_to_agree([:follow_link, first_try, :follow_link, :reload, :get_right])
}
