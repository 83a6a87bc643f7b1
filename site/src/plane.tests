import ./samples { plane_at, values }

test "textbook planes have their textbook indices" {
  expect plane_at("1 1 1").indices == triple(1, 1, 1)
  expect plane_at("1/2 inf inf").indices == triple(1, 0, 0)
  expect plane_at("inf -1 1/2").indices == triple(0, -1, 2)
  expect plane_at("3 2 2").indices == triple(2, 3, 3)
  expect plane_at("1/3 -1/2 2/3").indices == triple(6, -4, 3)
  expect plane_at("-1 -1 inf").indices == triple(-1, -1, 0)
}

test "crossings at the origin, or all at infinity, make no plane" {
  expect Plane.through(values(each("0 1 1", "1 1 0", "inf inf inf"))) is none
  expect Plane.named(triple(0, 0, 0)) is none
}

expect Plane.named(triple(2, -3, 0)) == plane_at("1/2 -1/3 inf")

test "the multiplier clears fractions, or takes out a common factor" {
  expect plane_at("-2/3 1 inf").multiplier().text() == "2"
  expect plane_at("inf 1/2 1/2").multiplier().text() == "1/2"
  expect plane_at("1 1/2 1/3").multiplier().text() == "1"
}

test "indices come back from their plane, in lowest terms" (h: i8, k: i8, l: i8) {
  indices = triple(Int(h), Int(k), Int(l))
  plane = Plane.named(indices) else return
  factor = indices.a.gcd(indices.b.gcd(indices.c))
  expect plane.indices.map(index => index * factor) == indices
}
