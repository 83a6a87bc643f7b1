// The planes that can be named without taking reciprocals, or without multiplying them, and so say
// nothing about that step.
import ./axes { Axis, Triple }
import ./factors { cancel }
import ./fraction { Value }
import ./plane { Indices, Plane, is_level }

// Whether a student could skip the reciprocals, clear the fractions, and still be right.
pub spec fn can_skip_reciprocals(plane: Plane) -> Bool {
  any cleared: Indices {
    any factor: Int { is_right_multiple(plane, cleared, factor) }
  }
}

// Whether the indices are the crossings multiplied by `factor`, and are a right answer too.
spec fn is_right_multiple(plane: Plane, indices: Indices, factor: Int) -> Bool {
  plane.fits(indices) and every axis in Axis.all {
    is_multiple(indices.at(axis), plane.crossings.at(axis), factor)
  }
}

spec fn is_multiple(index: Int, crossing: Value, factor: Int) -> Bool {
  match crossing {
    :finite(x) => index * x.bottom == factor * x.top
    :infinite => index == 0
  }
}

// Whether the plane meets each axis that it crosses equally far from the origin. Only such
// crossings are in the same ratio as their reciprocals.
pub fn has_equal_crossings(plane: Plane) -> Bool {
  claim if can_skip_reciprocals(plane) { result }

  Triple { a, b, c } = plane.crossings
  are_equal = are_equally_far(a, b) and are_equally_far(a, c) and are_equally_far(b, c)
  prove every cleared: Indices {
    every factor: Int { are_equal or not is_right_multiple(plane, cleared, factor) }
  } by {
    level_multiples(cleared.a, a, cleared.b, b, factor)
    level_multiples(cleared.a, a, cleared.c, c, factor)
    level_multiples(cleared.b, b, cleared.c, c, factor)
  }

  are_equal
}

fn are_equally_far(first: Value, second: Value) -> Bool {
  (:finite(x), :finite(y)) = (first, second) else return true
  (x.top * y.bottom).abs() == (y.top * x.bottom).abs()
}

// If h and k are x and y multiplied alike, then hx = ky means that x² = y².
proof fn level_multiples(h: Int, first: Value, k: Int, second: Value, factor: Int) {
  spec are_level_multiples = h != 0
    and is_multiple(h, first, factor)
    and is_multiple(k, second, factor)
    and is_level(h, first, k, second)
  claim if are_level_multiples { are_equally_far(first, second) }

  if are_level_multiples and (first, second) is (:finite(x), :finite(y)) {
    (p, q) = (x.top * y.bottom, y.top * x.bottom)
    cancel(p * p, q * q, factor)
    prove p == q or p == -q
  }
}

// Whether the reciprocals, 0 aside, all have the same bottom. Just dropping it is then right.
pub fn has_one_bottom(plane: Plane) -> Bool {
  Triple { a, b, c } = plane.crossings
  share_a_top(a, b) and share_a_top(a, c) and share_a_top(b, c)
}

fn share_a_top(first: Value, second: Value) -> Bool {
  (:finite(x), :finite(y)) = (first, second) else return true
  x.top.abs() == y.top.abs()
}

// Whether all the indices but 0 have one size.
pub spec fn has_equal_sizes(indices: Indices) -> Bool {
  Triple { a, b, c } = indices
  are_one_size(a, b) and are_one_size(a, c) and are_one_size(b, c)
}

pub spec fn are_one_size(h: Int, k: Int) -> Bool { h == 0 or k == 0 or h == k or h == -k }

// A plane's crossings are equally far just when its indices have one size.
pub proof fn sizes_follow_crossings(plane: Plane, indices: Indices) {
  require plane.fits(indices)

  claim has_equal_crossings(plane) == has_equal_sizes(indices)

  Triple { a, b, c } = plane.crossings
  level_sizes(indices.a, a, indices.b, b)
  level_sizes(indices.a, a, indices.c, c)
  level_sizes(indices.b, b, indices.c, c)
}

// The same for two of the axes.
proof fn level_sizes(h: Int, first: Value, k: Int, second: Value) {
  require not first.is_zero() and not second.is_zero() and is_level(h, first, k, second)
  require (h == 0) == (first is :infinite) and (k == 0) == (second is :infinite)

  claim are_equally_far(first, second) == are_one_size(h, k)

  if (first, second) is (:finite(x), :finite(y)) {
    (p, q) = (x.top * y.bottom, y.top * x.bottom)
    if h == k { cancel(p, q, h) }    // Equal indices give equal crossings.
    if h == -k { cancel(p, -q, h) }  // The same, with opposite signs.
    if p == q { cancel(h, k, p) }    // And the other way round.
    if p == -q { cancel(h, -k, p) }  // And again.
  }
}

// In lowest terms, that one size is 1.
pub proof fn equal_sizes_are_ones(plane: Plane) {
  require has_equal_sizes(plane.indices)

  claim plane.indices.all(index => index.abs() <= 1)

  Triple { a, b, c } = plane.indices
  size = max(a.abs(), max(b.abs(), c.abs()))
  prove size > 0 and a % size == 0 and b % size == 0 and c % size == 0
}
