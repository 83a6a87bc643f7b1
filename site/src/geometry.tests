import ./bank
import ./samples { plane_at, values }

fn cut_by(plane: Plane) -> List<Point> {
  Cell.holding(plane.crossings).section(normal_of(plane), 1.0)
}

expect Cell.holding(values("-1/2 inf 1")).center == vec3(-0.5, 0.5, 0.5)
expect Cell.holding(values("1 1 1")).edges().size == 12

test "a plane cuts out the shape that it should" {
  expect cut_by(plane_at("1 1 1")).size == 3
  expect cut_by(plane_at(each("1 inf inf", "1 -1 inf", "inf 1/2 -1/3"))).size == 4
  expect cut_by(plane_at("3/2 3/2 3/2")).size == 6
  expect cut_by(plane_at(each("2 inf inf", "2 2 inf", "3 3 3"))).is_empty()
}

test "a section's corners go round it, and not across it" {
  [p, q, r, s] = cut_by(plane_at("1 -1/2 inf")) else panic("it should have four corners")
  expect (p + r - q - s).length() < tolerance
}

test "every question's section has a corner at each of its crossings" {
  for question in bank.questions(:naming) + bank.questions(:building) {
    corners = cut_by(question.plane)
    for axis in Axis.all {
      :finite(crossing) = question.plane.crossings.at(axis) else continue
      point = along(axis, F64(crossing.top) / F64(crossing.bottom))
      expect corners.count(corner => (corner - point).length() < tolerance) == 1
    }
  }
}
