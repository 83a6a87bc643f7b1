import ./axes { triple }
import ./samples { plane_at }

test "only the latest hundred questions are kept" {
  var record = Record()
  for number in 1..=105 {
    record.add(Entry { direction: :naming, indices: triple(number, 1, 0), outcome: :right })
  }

  expect record.right_count() == 100
  expect record.entries[0].indices.a == 105 and record.entries[99].indices.a == 6
  expect record.holds(plane_at("1/6 1 inf")) and not record.holds(plane_at("1/5 1 inf"))
}
