// The algebra behind the claims about marking.
part of marking

// If a built plane's reciprocals have the real one's tilt, its crossings suit the real indices.
proof fn level_when_built(h: Int, k: Int, x: Value, y: Value, built_x: Value, built_y: Value) {
  require not x.is_zero() and not y.is_zero() and is_level(h, x, k, y)
  require not built_x.is_zero() and not built_y.is_zero()

  spec has_tilt = are_level(built_x.reciprocal(), x, built_y.reciprocal(), y)
  claim if x is :finite(_) and y is :finite(_) and has_tilt { is_level(h, built_x, k, built_y) }

  if (x, y, built_x, built_y) is (:finite(p), :finite(q), :finite(u), :finite(v)) and has_tilt {
    prove u.bottom * p.top * v.top * q.bottom == v.bottom * q.top * u.top * p.bottom
    cancel(h * u.top * v.bottom, k * v.top * u.bottom, p.top * q.bottom)
  }
}
