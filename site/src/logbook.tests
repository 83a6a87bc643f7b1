import ./axes { triple }
import ./samples { plane_at }

test "only the latest hundred questions are kept" {
  var book = Logbook()
  for number in 1..=105 {
    book.add(Entry { direction: :naming, indices: triple(number, 1, 0), outcome: :right })
  }

  expect book.right_count() == 100
  expect book.entries[0].indices.a == 105 and book.entries[99].indices.a == 6
  expect book.holds(plane_at("1/6 1 inf")) and not book.holds(plane_at("1/5 1 inf"))
}
