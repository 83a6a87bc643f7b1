// Why only equal crossings let a student skip the reciprocals, and what that means for the indices.
part of skipping

proof fn skipping_needs_equal_crossings(plane: Plane) {
  spec (a, b, c) = (plane.crossings.a, plane.crossings.b, plane.crossings.c)
  spec are_equal = are_equally_far(a, b) and are_equally_far(a, c) and are_equally_far(b, c)
  claim if can_skip_reciprocals(plane) { are_equal }

  prove every cleared: Indices {
    every factor: Int { are_equal or not is_right_multiple(plane, cleared, factor) }
  } by {
    level_multiples(cleared.a, a, cleared.b, b, factor)
    level_multiples(cleared.a, a, cleared.c, c, factor)
    level_multiples(cleared.b, b, cleared.c, c, factor)
  }
}

// If h and k are x and y multiplied alike, then hx = ky means that x² = y².
proof fn level_multiples(h: Int, first: Value, k: Int, second: Value, factor: Int) {
  spec are_level_multiples = h != 0
    and is_multiple(h, first, factor)
    and is_multiple(k, second, factor)
    and is_level(h, first, k, second)
  claim if are_level_multiples { are_equally_far(first, second) }

  if are_level_multiples and (first, second) is (:finite(x), :finite(y)) {
    (p, q) = (x.top * y.bottom, y.top * x.bottom)
    cancel(p * p, q * q, factor)
    prove p == q or p == -q
  }
}

// A plane's crossings are equally far just when its indices have one size.
pub proof fn sizes_follow_crossings(plane: Plane, indices: Indices) {
  require plane.fits(indices)

  claim has_equal_crossings(plane) == has_equal_sizes(indices)

  Triple { a, b, c } = plane.crossings
  level_sizes(indices.a, a, indices.b, b)
  level_sizes(indices.a, a, indices.c, c)
  level_sizes(indices.b, b, indices.c, c)
}

// The same for two of the axes.
proof fn level_sizes(h: Int, first: Value, k: Int, second: Value) {
  require not first.is_zero() and not second.is_zero() and is_level(h, first, k, second)
  require (h == 0) == (first is :infinite) and (k == 0) == (second is :infinite)

  claim are_equally_far(first, second) == are_one_size(h, k)

  if (first, second) is (:finite(x), :finite(y)) {
    (p, q) = (x.top * y.bottom, y.top * x.bottom)
    if h == k { cancel(p, q, h) }    // Equal indices give equal crossings.
    if h == -k { cancel(p, -q, h) }  // The same, with opposite signs.
    if p == q { cancel(h, k, p) }    // And the other way round.
    if p == -q { cancel(h, -k, p) }  // And again.
  }
}

// In lowest terms, that one size is 1.
pub proof fn equal_sizes_are_ones(plane: Plane) {
  require has_equal_sizes(plane.indices)

  claim plane.indices.all(index => index.abs() <= 1)

  Triple { a, b, c } = plane.indices
  size = max(a.abs(), max(b.abs(), c.abs()))
  prove size > 0 and a % size == 0 and b % size == 0 and c % size == 0
}
