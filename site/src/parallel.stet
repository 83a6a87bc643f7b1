// Proofs that `Plane.fits`, which marks the answers, accepts every parallel plane and no other.
import ./axes { triple }
import ./factors { cancel }
import ./fraction { Value }
import ./plane { Indices, Plane, is_level }

// Indices point along their plane's normal, so two planes are parallel if the cross product of
// their indices is 0.
pub spec fn are_parallel(u: Indices, v: Indices) -> Bool {
  u != triple(0, 0, 0)
    and v != triple(0, 0, 0)
    and u.a * v.b == u.b * v.a
    and u.a * v.c == u.c * v.a
    and u.b * v.c == u.c * v.b
}

pub proof fn parallel_to_the_same(u: Indices, v: Indices, w: Indices) {
  require are_parallel(u, v) and are_parallel(u, w)

  claim are_parallel(v, w)

  not_zero = if u.a != 0 { u.a } else if u.b != 0 { u.b } else { u.c }

  // Each part of v × w is 0 once it's multiplied by one of u's indices.
  cancel(v.a * w.b, v.b * w.a, not_zero)
  cancel(v.a * w.c, v.c * w.a, not_zero)  // The second part.
  cancel(v.b * w.c, v.c * w.b, not_zero)  // The third part, likewise.
}

pub proof fn fits_just_the_parallel(plane: Plane, known: Indices, other: Indices) {
  require plane.fits(known)

  claim plane.fits(other) == are_parallel(known, other)

  crossings = plane.crossings
  level_in_ratio(known.a, known.b, other.a, other.b, crossings.a, crossings.b)
  level_in_ratio(known.a, known.c, other.a, other.c, crossings.a, crossings.c)
  level_in_ratio(known.b, known.c, other.b, other.c, crossings.b, crossings.c)
}

// The same for two of the axes.
proof fn level_in_ratio(h: Int, k: Int, other_h: Int, other_k: Int, first: Value, second: Value) {
  require not first.is_zero() and not second.is_zero() and is_level(h, first, k, second)
  require (h == 0) == (first is :infinite) and (k == 0) == (second is :infinite)

  claim if h != 0 and k != 0 {
    is_level(other_h, first, other_k, second) == (h * other_k == k * other_h)
  }

  if (first, second) is (:finite(x), :finite(y)) {
    (p, q) = (x.top * y.bottom, y.top * x.bottom)
    if other_h * p == other_k * q { cancel(h * other_k, k * other_h, p) }
    if h * other_k == k * other_h { cancel(other_h * p, other_k * q, h) }
  }
}

// Whether `after` is `before` multiplied by top / bottom.
pub spec fn is_scaled(before: Value, after: Value, top: Int, bottom: Int) -> Bool {
  match (before, after) {
    (:finite(x), :finite(y)) => y.top * x.bottom * bottom == x.top * y.bottom * top
    else => before == after
  }
}

// Sliding a plane without tilting it multiplies all its crossings by one number, which is negative
// if it passes the origin. It still fits the same indices.
pub proof fn sliding_keeps_the_fit(
  plane: Plane,
  slid: Plane,
  indices: Indices,
  top: Int,
  bottom: Int,
) {
  require plane.fits(indices) and bottom != 0
  require is_scaled(plane.crossings.a, slid.crossings.a, top, bottom)
  require is_scaled(plane.crossings.b, slid.crossings.b, top, bottom)
  require is_scaled(plane.crossings.c, slid.crossings.c, top, bottom)

  claim slid.fits(indices)

  (from, to) = (plane.crossings, slid.crossings)
  slides_level(indices.a, indices.b, (from.a, from.b), (to.a, to.b), top, bottom)
  slides_level(indices.a, indices.c, (from.a, from.c), (to.a, to.c), top, bottom)
  slides_level(indices.b, indices.c, (from.b, from.c), (to.b, to.c), top, bottom)
}

// The same for two of the axes.
proof fn slides_level(
  h: Int,
  k: Int,
  from: (Value, Value),
  to: (Value, Value),
  top: Int,
  bottom: Int,
) {
  require bottom != 0 and is_level(h, from.0, k, from.1)
  require is_scaled(from.0, to.0, top, bottom) and is_scaled(from.1, to.1, top, bottom)

  claim is_level(h, to.0, k, to.1)

  if from is (:finite(x), :finite(y)) and to is (:finite(u), :finite(v)) {
    cancel(h * u.top * v.bottom, k * v.top * u.bottom, x.bottom * y.bottom * bottom)
  }
}
