import ./samples { streaks_of }

test "help fades from working to a hint to nothing" {
  var progress = Progress(), seen = List<Help>()
  for _ in 0..6 {
    seen.push(progress.help(:signs))
    progress.credit([:signs], had_working: false)
  }

  expect seen == [:worked, :hinted, :hinted, :hinted, :gone, :gone]
  expect streaks_of(progress) == [0, 0, 0, 4, 0]
}

test "a relapse brings back the working for those steps alone" {
  var progress = Progress()
  for _ in 0..4 { progress.credit(Step.all, had_working: false) }
  progress.relapse([:skipped_reciprocals, :lost_sign])
  expect streaks_of(progress) == [4, 0, 4, 0, 4]
  progress.relapse([:mishandled_parallel])
  expect streaks_of(progress) == [4, 0, 0, 0, 4]
}

test "an answer that could be copied moves only the steps that were worked out" {
  var progress = Progress()
  progress.credit([:crossings], had_working: true)
  progress.credit([:crossings, :parallel], had_working: true)
  expect streaks_of(progress) == [1, 0, 1, 0, 0]
}
