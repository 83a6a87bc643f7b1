// The algebra behind the claims about finding mistakes.
part of mistakes

// Whether `scale` is the size of `given` divided by the fraction that's been made.
spec fn is_scale(scale: Fraction, given: Fraction, made: (Int, Int)) -> Bool {
  (given.bottom * made.0).abs() > 0
    and scale.top * (given.bottom * made.0).abs() == (given.top * made.1).abs() * scale.bottom
}

// Whether, signs aside, h and k are x and y multiplied by one number.
spec fn have_one_scale(h: Fraction, x: (Int, Int), k: Fraction, y: (Int, Int)) -> Bool {
  (h.top * x.1).abs() * (k.bottom * y.0).abs() == (k.top * y.1).abs() * (h.bottom * x.0).abs()
}

proof fn scales_agree(
  s: Fraction,
  h: Fraction,
  x: (Int, Int),
  t: Fraction,
  k: Fraction,
  y: (Int, Int),
) {
  require is_scale(s, h, x) and is_scale(t, k, y)

  claim (s == t) == have_one_scale(h, x, k, y)

  (a, b) = ((h.top * x.1).abs(), (h.bottom * x.0).abs())
  (c, d) = ((k.top * y.1).abs(), (k.bottom * y.0).abs())
  equal_just_if_in_ratio(s, a, b, t, c, d)
}

spec fn are_sized_alike(p: Pair, q: Pair) -> Bool {
  have_one_scale(p.given, (p.right.top, p.right.bottom), q.given, (q.right.top, q.right.bottom))
}

spec fn are_sized_as_crossings(p: Pair, q: Pair) -> Bool {
  have_one_scale(p.given, (p.right.bottom, p.right.top), q.given, (q.right.bottom, q.right.top))
}

// Whether the given sizes are in the ratio of the reciprocals.
spec fn are_reciprocals(pairs: [Pair]) -> Bool {
  every p in pairs {
    every q in pairs { are_sized_alike(p, q) }
  }
}

// Whether they're in the ratio of the crossings.
spec fn are_crossings(pairs: [Pair]) -> Bool {
  every p in pairs {
    every q in pairs { are_sized_as_crossings(p, q) }
  }
}

// Two axes that agree in both size and sign have the plane's tilt.
proof fn alike_is_level(h: Value, x: Value, k: Value, y: Value) {
  claim if pair(x.reciprocal(), h) is some(p)
      and pair(y.reciprocal(), k) is some(q)
      and are_sized_alike(p, q)
      and is_flipped(p) == is_flipped(q) {
    are_level(h, x, k, y)
  }
}

// Two axes that are in the ratio of their crossings are in that of their reciprocals only if the
// crossings are equally far.
proof fn pairs_in_ratio(h: Value, x: Value, k: Value, y: Value) {
  spec pairs = (pair(x.reciprocal(), h), pair(y.reciprocal(), k))
  claim if pairs is (some(p), some(q)) { are_sized_as_crossings(p, q) == are_in_ratio(h, x, k, y) }
  claim if pairs is (some(p), some(q)) and are_sized_as_crossings(p, q) and are_sized_alike(p, q) {
    x.abs() == y.abs()
  }

  if pairs is (some(p), some(q)) and are_sized_as_crossings(p, q) and are_sized_alike(p, q) {
    (m, n) = (p.given.top.abs() * q.given.bottom, q.given.top.abs() * p.given.bottom)
    ratio_is_own_reciprocal(
      m,
      n,
      p.right.top.abs() * q.right.bottom,
      q.right.top.abs() * p.right.bottom,
    )
    if (x.abs(), y.abs()) is (:finite(u), :finite(v)) {
      equal_just_if_in_ratio(u, u.top, u.bottom, v, v.top, v.bottom)
    }
  }
}

proof fn ratio_is_own_reciprocal(m: Int, n: Int, u: Int, v: Int) {
  require m > 0 and n > 0 and u > 0 and v > 0 and m * v == n * u and m * u == n * v

  claim u == v
}

// The lemmas below take facts about the list of pairs back to the axes that it came from.
spec fn pair_on(plane: Plane, given: Triple<Value>, axis: Axis) -> Pair? {
  pair(plane.crossings.at(axis).reciprocal(), given.at(axis))
}

spec fn are_pairs_of(plane: Plane, given: Triple<Value>, pairs: [Pair]) -> Bool {
  (every axis in Axis.all {
    if pair_on(plane, given, axis) is some(it) { pairs.has(it) }
  })
    and (every it in pairs {
      any axis in Axis.all { pair_on(plane, given, axis) == it }
    })
}

proof fn copies_by_axis(plane: Plane, given: Triple<Value>, pairs: [Pair]) {
  require are_pairs_of(plane, given, pairs)

  claim copies_fractional_crossings(plane, given)
    == (pairs.all(is_copied) and pairs.any(it => it.given.bottom != 1))

  prove every axis in Axis.all {
    (pair_on(plane, given, axis) is not none) == has_sizes(plane, given, axis)
  }

  prove every axis in Axis.all {
    if pair_on(plane, given, axis) is some(it) {
      is_copied(it) == is_copy_of(given.at(axis), plane.crossings.at(axis))
        and (it.given.bottom == 1) == given.at(axis).is_whole()
    }
  }
}

proof fn signs_by_axis(plane: Plane, given: Triple<Value>, pairs: [Pair]) {
  require are_pairs_of(plane, given, pairs)

  claim has_sign_mistake(pairs) == loses_a_sign(plane, given)

  prove every axis in Axis.all {
    (pair_on(plane, given, axis) is not none) == has_sizes(plane, given, axis)
  }

  prove every axis in Axis.all {
    if pair_on(plane, given, axis) is some(it) { is_flipped(it) != keeps_sign(plane, given, axis) }
  }
}

proof fn tilt_by_axis(plane: Plane, given: Triple<Value>, pairs: [Pair]) {
  require are_pairs_of(plane, given, pairs)

  claim if given.all(it => it is :finite(_))
      and not mishandles_parallel(plane, given)
      and not has_sign_mistake(pairs)
      and are_reciprocals(pairs) {
    has_the_tilt(plane, given)
  }

  alike_is_level(given.a, plane.crossings.a, given.b, plane.crossings.b)
  alike_is_level(given.a, plane.crossings.a, given.c, plane.crossings.c)
  alike_is_level(given.b, plane.crossings.b, given.c, plane.crossings.c)
}

proof fn whole_by_axis(plane: Plane, given: Triple<Value>, pairs: [Pair]) {
  require are_pairs_of(plane, given, pairs)

  claim if has_the_tilt(plane, given) and pairs.all(it => it.given.bottom == 1) {
    given.all(it => it.is_whole())
  }

  prove every axis in Axis.all {
    if given.at(axis).is_zero() { given.at(axis).is_whole() }
  }

  prove if has_the_tilt(plane, given) and pairs.all(it => it.given.bottom == 1) {
    every axis in Axis.all { given.at(axis).is_whole() }
  }
}

proof fn ratio_by_axis(plane: Plane, given: Triple<Value>, pairs: [Pair]) {
  require are_pairs_of(plane, given, pairs)

  claim are_crossings(pairs) == follows_crossings(plane, given)
  claim if skips_reciprocals(plane, given) { not are_reciprocals(pairs) }

  real = plane.crossings
  prove every first in Axis.all {
    every second in Axis.all {
      if pair_on(plane, given, first) is some(p) and pair_on(plane, given, second) is some(q) {
        are_sized_as_crossings(p, q)
            == are_in_ratio(given.at(first), real.at(first), given.at(second), real.at(second))
          and (if are_sized_as_crossings(p, q) and are_sized_alike(p, q) {
            real.at(first).abs() == real.at(second).abs()
          })
      }
    }
  } by {
    pairs_in_ratio(given.at(first), real.at(first), given.at(second), real.at(second))
  }
}
