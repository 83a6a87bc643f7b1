// The algebra behind the claims about marking.
part of marking

// If a built plane's reciprocals have the real one's tilt, its crossings suit the real indices.
proof fn level_when_built(h: Int, k: Int, x: Value, y: Value, built_x: Value, built_y: Value) {
  require not x.is_zero() and not y.is_zero() and is_level(h, x, k, y)
  require not built_x.is_zero() and not built_y.is_zero()

  spec has_tilt = are_level(built_x.reciprocal(), x, built_y.reciprocal(), y)
  claim if x is :finite(_) and y is :finite(_) and has_tilt { is_level(h, built_x, k, built_y) }

  if (x, y, built_x, built_y) is (:finite(p), :finite(q), :finite(u), :finite(v)) and has_tilt {
    prove u.bottom * p.top * v.top * q.bottom == v.bottom * q.top * u.top * p.bottom
    cancel(h * u.top * v.bottom, k * v.top * u.bottom, p.top * q.bottom)
  }
}

// Indices that fit a plane have the signs of all its crossings, or of none.
proof fn fit_keeps_signs(plane: Plane, indices: Indices) {
  claim if plane.fits(indices) {
    every first in Axis.all {
      every second in Axis.all {
        if indices.at(first) != 0 and indices.at(second) != 0 {
          ((indices.at(first) < 0) == plane.crossings.at(first).is_negative())
            == ((indices.at(second) < 0) == plane.crossings.at(second).is_negative())
        }
      }
    }
  }

  level_keeps_signs(indices.a, plane.crossings.a, indices.b, plane.crossings.b)
  level_keeps_signs(indices.a, plane.crossings.a, indices.c, plane.crossings.c)
  level_keeps_signs(indices.b, plane.crossings.b, indices.c, plane.crossings.c)
}

proof fn level_keeps_signs(h: Int, x: Value, k: Int, y: Value) {
  claim if h != 0
      and k != 0
      and x is :finite(p)
      and y is :finite(q)
      and p.top != 0
      and q.top != 0
      and is_level(h, x, k, y) {
    ((h < 0) == (p.top < 0)) == ((k < 0) == (q.top < 0))
  }
}

// Handles lose a sign just when the indices that they imply do.
proof fn reciprocals_keep_signs(plane: Plane, placed: Triple<Value>) {
  claim loses_a_sign(plane, implied_indices(placed)) == loses_a_sign(plane, placed)

  prove every axis in Axis.all {
    implied_indices(placed).at(axis).is_negative() == placed.at(axis).is_negative()
  }
}
