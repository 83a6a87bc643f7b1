// The planes that can be named without taking reciprocals, and so say nothing about that step.
import ./axes { Axis, Triple }
import ./factors { cancel }
import ./fraction { Value }
import ./plane { Indices, Plane, is_level }

// Whether a student could skip the reciprocals, clear the fractions, and still be right.
pub spec fn can_skip_reciprocals(plane: Plane) -> Bool {
  any cleared: Indices {
    any factor: Int { is_right_multiple(plane, cleared, factor) }
  }
}

// Whether the indices are the crossings multiplied by `factor`, and are a right answer too.
spec fn is_right_multiple(plane: Plane, indices: Indices, factor: Int) -> Bool {
  plane.fits(indices) and every axis in Axis.all {
    is_multiple(indices.at(axis), plane.crossings.at(axis), factor)
  }
}

spec fn is_multiple(index: Int, crossing: Value, factor: Int) -> Bool {
  match crossing {
    :finite(x) => index * x.bottom == factor * x.top
    :infinite => index == 0
  }
}

// Whether the plane meets each axis that it crosses equally far from the origin. Only such
// crossings are in the same ratio as their reciprocals.
pub fn has_equal_crossings(plane: Plane) -> Bool {
  claim if can_skip_reciprocals(plane) { result }

  Triple { a, b, c } = plane.crossings
  are_equal = are_equally_far(a, b) and are_equally_far(a, c) and are_equally_far(b, c)
  prove every cleared: Indices {
    every factor: Int { are_equal or not is_right_multiple(plane, cleared, factor) }
  } by {
    level_multiples(cleared.a, a, cleared.b, b, factor)
    level_multiples(cleared.a, a, cleared.c, c, factor)
    level_multiples(cleared.b, b, cleared.c, c, factor)
  }

  are_equal
}

fn are_equally_far(first: Value, second: Value) -> Bool {
  (:finite(x), :finite(y)) = (first, second) else return true
  (x.top * y.bottom).abs() == (y.top * x.bottom).abs()
}

// If h and k are x and y multiplied alike, then hx = ky means that x² = y².
proof fn level_multiples(h: Int, first: Value, k: Int, second: Value, factor: Int) {
  spec are_level_multiples = h != 0
    and is_multiple(h, first, factor)
    and is_multiple(k, second, factor)
    and is_level(h, first, k, second)
  claim if are_level_multiples { are_equally_far(first, second) }

  if are_level_multiples and (first, second) is (:finite(x), :finite(y)) {
    (p, q) = (x.top * y.bottom, y.top * x.bottom)
    cancel(p * p, q * q, factor)
    prove p == q or p == -q
  }
}
