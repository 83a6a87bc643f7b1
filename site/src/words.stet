// Everything that the page says.
import messages
import ./progress { Help, Step }
import ./question { Direction }

pub table Say                                  | text: Literal? {
  title                                        | `Crystal Plane Indices`
  practice                                     | `Practice`
  explore                                      | `Explore`
  record                                       | `Record`

  // The picture
  cell(a: Text, b: Text, c: Text)              | `A cell, with crossings at a = {a}, b = {b} and c = {c}. The arrow keys turn it.`
  turn_hint                                    | `Drag to turn the cell`
  drag_hint                                    | `Drag a handle, or drag elsewhere to turn`
  through_origin                               | `A crossing at O doesn’t fix a plane.`
  all_parallel                                 | `No plane is parallel to all three axes.`
  misses_cell                                  | `This plane passes outside the cell.`
  rival                                        | `The dashed plane has your indices.`
  family                                       | `The faint planes are its parallel family.`
  edge_on                                      | `Edge on`
  reset_view                                   | `Reset view`

  // A question
  question(number: Int)                        | `Question {number}`
  name_prompt                                  | `Name this plane`
  build_prompt                                 | `Build the plane`
  repeat                                       | `This plane won’t count again, since it or a parallel one is in your Record.`
  unaskable                                    | `The link’s plane can’t be asked, so this is another.`
  directions                                   | `Kind of question`
  both_ways                                    | `Both`
  direction(way: Direction)                    | `{way, select, naming {Name} other {Build}}`
  crossing_on(axis: Text)                      | `Crossing on {axis}`
  move_first                                   | `Move the crossings first.`
  change_sign(index: Text)                     | `Change the sign of {index}`
  check                                        | `Check`
  show_me                                      | `Show me`
  next                                         | `Next plane`
  fill_all                                     | `Fill in all three indices.`
  unreadable                                   | `Write each index as a small number, such as 2 or -1.`
  all_zero                                     | `(0 0 0) isn’t a plane, since every plane meets some axis.`

  // Feedback
  right                                        | `Right:`
  wrong                                        | `Not yet:`
  solution                                     | `Solution:`
  also_right                                   | `Any parallel plane counts. The usual answer is`
  wrong_crossing                               | `Wrong crossing`
  skipped_reciprocals                          | `Skipped reciprocals`
  mishandled_parallel                          | `Mishandled parallel axis`
  lost_sign                                    | `Lost sign`
  uncleared_fractions                          | `Fractions not cleared`
  why_crossing(way: Direction)                 | `{way, select, naming {Those indices have another tilt. Read again where the plane meets each axis.} other {Those crossings don’t give this plane. Go through the axes one at a time.}}`
  why_reciprocals(way: Direction)              | `{way, select, naming {Your numbers follow the crossings themselves. Turn each one upside down first.} other {Your crossings follow the indices themselves. A larger index means a nearer crossing.}}`
  why_sign(way: Direction)                     | `{way, select, naming {A minus is missing or misplaced. Each index has the sign of its own crossing.} other {A crossing is on the wrong side of O. Each one has the sign of its own index.}}`
  why_fractions                                | `Multiply all three reciprocals by the same number, so that each is whole.`
  why_parallel(way: Direction, axis: Text)     | `{way, select, naming {The plane never meets {axis}, so that index is 0.} other {The index for {axis} is 0, so that crossing is at ∞.}}`
  why_not_parallel(way: Direction, axis: Text) | `{way, select, naming {The plane does meet {axis}, so that index isn’t 0.} other {The index for {axis} isn’t 0, so the plane has to meet that axis.}}`

  // The steps
  step(step: Step)                             | `{step, select, crossings {Crossings} reciprocals {Reciprocals} parallel {Parallel axes} signs {Signs} other {Whole numbers}}`
  help(help: Help)                             | `{help, select, worked {Worked for you} hinted {Hint only} other {Mastered}}`
  rule_crossings(way: Direction)               | `{way, select, naming {From O, see where the plane meets each axis. One edge is 1. If it never does, write inf for ∞.} other {Drag each handle to where the plane meets its axis. One edge of the cell is 1.}}`
  rule_reciprocals(way: Direction)             | `{way, select, naming {Turn each crossing upside down. If all three come out whole, they’re the indices.} other {Turn each index upside down to get its crossing.}}`
  rule_parallel(way: Direction)                | `{way, select, naming {A plane meets a parallel axis only at ∞, and 1/∞ is 0.} other {An index of 0 means that the plane never meets that axis.}}`
  rule_signs(way: Direction)                   | `{way, select, naming {A crossing behind O, against the arrow, gives a negative index.} other {A bar is a minus, which puts that crossing behind O.}}`
  rule_fractions                               | `Multiply all three reciprocals by one number that makes them whole.`
  ticked                                       | `Correct`
  unaided                                      | `You’ve mastered every step of this one, so there’s no help.`
  out_of(count: Int, total: Int)               | `{count} of {total}`
  only_naming                                  | `Whole numbers is practiced only by naming planes.`
  faded(step: Text, help: Help)                | `{step}: {help, select, gone {mastered, so that help is gone.} other {next time, you do the working.}}`
  all_mastered                                 | `All five steps are mastered. You can name planes unaided!`

  // Exploring
  explore_prompt                               | `Move a crossing, and watch the indices`
  no_plane                                     | `No plane`
  indices                                      | `Indices`
  show_family                                  | `Show its parallel family`
  classics                                     | `Planes worth knowing`
  link(way: Direction)                         | `{way, select, naming {Set it as a plane to name} other {Set it as a plane to build}}`

  // The Record
  record_heading(right: Int, total: Int)       | `{total, plural, =0 {No questions yet} one {{right} of 1 right at the first try} other {{right} of the last # right at the first try}}`
  how_help_fades                               | `A step is worked for you until you get it right. It then becomes a hint, which goes after three more right first tries with no working on show. Only a question that tests the step counts. A mistake brings its working back.`
  tally                                        | `Mistakes at the first try`
  plane_column                                 | `Plane`
  outcome_column                               | `First try`
  was_shown                                    | `Solution shown`
  no_questions                                 | `The questions that you answer will be listed here.`
  start_over                                   | `New student`
  start_over_title                             | `Start over for a new student?`
  start_over_detail                            | `This erases the progress, the record, and every worksheet’s name, answers and result that are kept in this browser.`
  erase                                        | `Erase`

  // Setting a worksheet
  draft                                        | `Draft worksheet`
  add(way: Direction)                          | `{way, select, naming {Add it to name} other {Add it to build}}`
  empty_draft                                  | `Add up to 12 planes, and give the worksheet’s link to your class.`
  refused_unaskable                            | `Not added, since this plane can’t be asked that way.`
  refused_parallel(number: Int)                | `Not added, since it’s parallel to question {number}.`
  refused_full                                 | `Not added, since a worksheet has at most 12 questions.`
  remove(number: Int)                          | `Remove question {number}`
  sheet_link                                   | `The worksheet’s link`
  copy_link                                    | `Copy link`
  copied                                       | `Copied.`
  not_copied                                   | `This browser wouldn’t copy it. Select the link and copy it yourself.`

  // Doing a worksheet
  worksheet                                    | `Worksheet`
  no_sheet                                     | `This link sets no worksheet`
  fault_unaskable(number: Int)                 | `Question {number} can’t be asked.`
  fault_parallel(number: Int, earlier: Int)    | `Question {number} is parallel to question {earlier}.`
  fault_too_many(number: Int)                  | `Question {number} is one too many, since a worksheet has at most 12.`
  to_practice                                  | `Go on to Practice`
  sheet_of(count: Int)                         | `{count, plural, one {A worksheet of # question} other {A worksheet of # questions}}`
  sheet_rules                                  | `There’s no help on a worksheet. You can change your answers until you hand it in.`
  your_name                                    | `Your name`
  bad_name                                     | `Give a name of 1 to 40 characters.`
  start                                        | `Start`
  leave                                        | `Leave`
  questions                                    | `Questions`
  question_of(number: Int, count: Int)         | `Question {number} of {count}`
  answered                                     | `Answered`
  unanswered                                   | `Unanswered`
  next_question                                | `Next question`

  // A worksheet's result
  hand_in                                      | `Hand in`
  hand_in_title                                | `Hand in this worksheet?`
  hand_in_detail(count: Int)                   | `{count, plural, =0 {No question is unanswered.} one {# question is unanswered.} other {# questions are unanswered.}} You can’t change your answers afterward.`
  hand_in_now                                  | `Hand it in`
  choose_question                              | `Choose a question to see its picture and working`
  given_answer                                 | `Given answer`
  right_answer                                 | `Right answer`
  result_link                                  | `The result’s link, for your teacher`
  no_result                                    | `This link shows no result`
  cut_short                                    | `It’s been cut short or changed. Ask for the whole link again.`

  // The class
  class                                        | `Class`
  paste_links                                  | `Paste the result links, one to a line`
  line_unreadable(line: Int)                   | `Line {line} is left out, since it can’t be read as a result link.`
  line_other_sheet(line: Int)                  | `Line {line} is left out, since it’s another worksheet’s result.`
  result_count(count: Int)                     | `{count, plural, =0 {No results yet} one {# result} other {# results}}`
  got_right                                    | `How many got each question right`
  mistakes_made                                | `How often each mistake was made`
  follow_up(count: Int)                        | `{count, plural, one {A follow-up of # question} other {A follow-up of # questions}}`
  no_follow_up                                 | `There’s no follow-up, since it was made only on questions that can’t test it.`
  name_column                                  | `Student`
  score_column                                 | `Score`
  same_name                                    | `Another result has this name`
}

pub Say is translated
