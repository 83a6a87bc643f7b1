import ./axes { triple }
import ./samples { awa, fatou, four_questions, moussa, progress_at, result_of, streaks_of }

fn after_counting(result: Result, streaks: [Int], record: Record = Record()) -> List<Int> {
  var progress = progress_at(streaks)
  _ = result.count(record, edit progress)
  streaks_of(progress)
}

fn shown(h: Int, k: Int, l: Int) -> Entry {
  Entry { direction: :building, indices: triple(h, k, l), outcome: :unanswered }
}

expect awa.result().outcomes() == [:right, :wrong([:lost_sign]), :right, :unanswered]

expect fatou.result().outcomes()
  == [:wrong([:lost_sign]), :right, :wrong([:skipped_reciprocals]), :wrong([:mishandled_parallel])]

expect (awa.result().score(), moussa.result().score(), fatou.result().score()) == (2, 4, 1)

expect after_counting(awa.result(), [1, 1, 1, 1, 1]) == [3, 3, 2, 0, 2]
expect after_counting(result_of("Awa", four_questions, []), [0, 1, 2, 3, 4]) == [0, 1, 2, 3, 4]

test "there's no working on show, whatever the meter says" {
  ibou = result_of("Ibou", "n2/3,-1,inf", ["3 -2 0"])
  expect after_counting(ibou, [0, 3, 3, 3, 3]) == [1, 4, 4, 4, 4]
}

test "the questions count in order" {
  expect after_counting(result_of("Awa", "b1,-2,1;b1,-2,0", ["1 1/2 1", "1 -1/2 inf"]), [2; 5])[3]
    == 1
  expect after_counting(result_of("Awa", "b1,-2,0;b1,-2,1", ["1 -1/2 inf", "1 1/2 1"]), [2; 5])[3]
    == 0
}

test "a repeat moves no step on, though a mistake on one sets its step back" {
  var record = Record()
  record.add(shown(-3, 2, 0))
  expect after_counting(moussa.result(), [1; 5], record: record) == [4, 4, 2, 2, 1]
  wrong = result_of("Awa", four_questions, ["3 2 0"])
  expect after_counting(wrong, [1; 5], record: record) == [1, 1, 1, 0, 1]
}

test "a plane that an earlier question pushes off the end of the record counts, as in Practice" {
  var record = Record()
  record.add(shown(1, -2, 1))
  for _ in 0..99 { record.add(shown(1, 0, 0)) }
  expect after_counting(result_of("Awa", four_questions, ["", "1 -1/2 1"]), [1; 5], record: record)
    == [2, 2, 1, 2, 1]
}
