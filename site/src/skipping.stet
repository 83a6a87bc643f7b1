// The planes that can be named without taking reciprocals, or without multiplying them, and so say
// nothing about that step.
import ./axes { Axis, Triple }
import ./factors { cancel }
import ./fraction { Value }
import ./plane { Indices, Plane, is_level }

part proofs/skipping

// Whether the plane meets each axis that it crosses equally far from the origin. Only such
// crossings are in the same ratio as their reciprocals.
pub fn has_equal_crossings(plane: Plane) -> Bool {
  claim if can_skip_reciprocals(plane) { result }

  proof skipping_needs_equal_crossings(plane)
  Triple { a, b, c } = plane.crossings
  are_equally_far(a, b) and are_equally_far(a, c) and are_equally_far(b, c)
}

fn are_equally_far(first: Value, second: Value) -> Bool {
  (:finite(x), :finite(y)) = (first, second) else return true
  (x.top * y.bottom).abs() == (y.top * x.bottom).abs()
}

// Whether the reciprocals, 0 aside, all have the same bottom. Just dropping it is then right.
pub fn has_one_bottom(plane: Plane) -> Bool {
  Triple { a, b, c } = plane.crossings
  share_a_top(a, b) and share_a_top(a, c) and share_a_top(b, c)
}

fn share_a_top(first: Value, second: Value) -> Bool {
  (:finite(x), :finite(y)) = (first, second) else return true
  x.top.abs() == y.top.abs()
}

// The rest is what the claims mean by such planes. It's never run.

// Whether a student could skip the reciprocals, clear the fractions, and still be right.
pub spec fn can_skip_reciprocals(plane: Plane) -> Bool {
  any cleared: Indices {
    any factor: Int { is_right_multiple(plane, cleared, factor) }
  }
}

// Whether the indices are the crossings multiplied by `factor`, and are a right answer too.
spec fn is_right_multiple(plane: Plane, indices: Indices, factor: Int) -> Bool {
  plane.fits(indices) and every axis in Axis.all {
    is_multiple(indices.at(axis), plane.crossings.at(axis), factor)
  }
}

spec fn is_multiple(index: Int, crossing: Value, factor: Int) -> Bool {
  match crossing {
    :finite(x) => index * x.bottom == factor * x.top
    :infinite => index == 0
  }
}

// Whether all the indices but 0 have one size.
pub spec fn has_equal_sizes(indices: Indices) -> Bool {
  Triple { a, b, c } = indices
  are_one_size(a, b) and are_one_size(a, c) and are_one_size(b, c)
}

pub spec fn are_one_size(h: Int, k: Int) -> Bool { h == 0 or k == 0 or h == k or h == -k }
