// The usual mistakes: what answer each one gives, and which of them explain a wrong answer.
import ./axes { Axis, Triple }
import ./fraction { Fraction, Value, equal_just_if_in_ratio, whole }
import ./plane { Plane }

part proofs/mistakes

pub type Mistake =
  | wrong_crossing
  | skipped_reciprocals
  | mishandled_parallel
  | lost_sign
  | uncleared_fractions

// The indices from a student who makes this mistake and no other.
pub fn Mistake.indices_for(self, plane: Plane) -> Triple<Value> {
  claim every axis in Axis.all {
    result.at(axis) is :finite(given)
      and @gives(given, plane.crossings.at(axis), plane.indices.at(axis))
  }

  match self {
    // This student takes every crossing to be at a corner of the cell.
    :wrong_crossing => plane.indices.map(index => whole(index.clamp(-1, 1)))
    :skipped_reciprocals => plane.crossings.map(it => if it is :infinite { whole(0) } else { it })
    :mishandled_parallel => plane.indices.map(index => whole(if index == 0 { 1 } else { index }))
    :lost_sign => plane.indices.map(index => whole(index.abs()))
    :uncleared_fractions => plane.reciprocals()
  }
}

// Compares an answer's indices with the plane's reciprocals. Sizes, zeros and signs are looked at
// separately, so that several mistakes in one answer are all found.
pub fn diagnose(plane: Plane, given: Triple<Value>, needs_whole: Bool) -> List<Mistake> {
  claim if needs_whole and copies_fractional_crossings(plane, given) {
    result.has(:skipped_reciprocals)
      and not result.has(:uncleared_fractions)
      and result.has(:wrong_crossing) == gives_infinity_for_a_crossing(plane, given)
  }

  // The three main mistakes are named whenever they're made, and never otherwise.
  claim if skips_reciprocals(plane, given) { result.has(:skipped_reciprocals) }
  claim if result.has(:skipped_reciprocals) {
    follows_crossings(plane, given) or (needs_whole and copies_fractional_crossings(plane, given))
  }

  claim result.has(:mishandled_parallel) == mishandles_parallel(plane, given)
  claim result.has(:lost_sign) == loses_a_sign(plane, given)

  // An answer gets off with no mistake only if there's nothing wrong with it.
  claim if result.is_empty() { has_the_tilt(plane, given) }
  claim if result.is_empty() and needs_whole { given.all(it => it.is_whole()) }

  pairs = Axis.all.filter_map(axis => pair(plane.reciprocals().at(axis), given.at(axis)))
  prove are_pairs_of(plane, given, pairs)
  has_fractions = needs_whole and pairs.any(it => it.given.bottom != 1)
  misses_a_crossing =
    Axis.all.any(axis => given.at(axis) is :infinite and plane.crossings.at(axis) is :finite(_))

  var found = List<Mistake>()
  if misses_a_crossing { found.push(:wrong_crossing) }

  // Ratios can't tell this one, since equal crossings are in the same ratio as their reciprocals.
  if has_fractions and pairs.all(is_copied) {
    found.push(:skipped_reciprocals)
  } else if mistake_in_sizes(pairs, has_fractions) is some(mistake) {
    // A missed crossing explains any other sizes.
    if not misses_a_crossing or mistake == :skipped_reciprocals { found.push(mistake) }
  }

  if not axes_with_wrong_zero(plane, given).is_empty() { found.push(:mishandled_parallel) }
  if has_sign_mistake(pairs) { found.push(:lost_sign) }

  proof copies_by_axis(plane, given, pairs)
  proof signs_by_axis(plane, given, pairs)
  proof tilt_by_axis(plane, given, pairs)
  proof whole_by_axis(plane, given, pairs)
  proof ratio_by_axis(plane, given, pairs)
  found
}

// The axes that are parallel but weren't given 0, or that were given 0 but aren't parallel.
pub fn axes_with_wrong_zero(plane: Plane, given: Triple<Value>) -> List<Axis> {
  claim every axis in Axis.all {
    result.has(axis) == (given.at(axis).is_zero() != (plane.crossings.at(axis) is :infinite))
  }

  Axis.all.filter(axis => given.at(axis).is_zero() != (plane.crossings.at(axis) is :infinite))
}

// An axis that both the plane and the answer cross, with the right reciprocal and the given index.
data Pair { right: Fraction, given: Fraction } where right.top != 0 and given.top != 0

fn pair(reciprocal: Value, index: Value) -> Pair? {
  (:finite(right), :finite(given)) = (reciprocal, index) else return none
  if right.top == 0 or given.top == 0 { none } else { Pair { right, given } }
}

// Whether, signs aside, the given index is the crossing itself. No decimal is exactly 1/3 or 2/3,
// so those may be off by less than 0.01.
fn is_copied(it: Pair) -> Bool {
  (top, bottom) = (it.right.bottom, it.right.top.abs())
  if bottom == 3 and top < 3 {
    return 100 * (3 * it.given.top.abs() - top * it.given.bottom).abs() < 3 * it.given.bottom
  }

  it.given.top.abs() == top and it.given.bottom == bottom
}

fn mistake_in_sizes(pairs: [Pair], has_fractions: Bool) -> Mistake? {
  claim result != :mishandled_parallel and result != :lost_sign
  claim (result is none) == (are_reciprocals(pairs) and not has_fractions)
  claim (result == :skipped_reciprocals) == (are_crossings(pairs) and not are_reciprocals(pairs))

  if follows(pairs, it => (it.top, it.bottom)) {
    return if has_fractions { :uncleared_fractions } else { none }
  }

  if follows(pairs, it => (it.bottom, it.top)) { return :skipped_reciprocals }

  // The bottoms were dropped, instead of all three numbers being multiplied.
  if follows(pairs, it => (it.top, 1)) { return :uncleared_fractions }
  :wrong_crossing
}

// Whether, signs aside, the given indices are in the same ratio as the fractions that `method`
// makes from the right ones.
fn follows(pairs: [Pair], method: fn(Fraction) -> (Int, Int)) -> Bool {
  claim result == every p in pairs {
    every q in pairs {
      have_one_scale(p.given, method(p.right), q.given, method(q.right))
    }
  }

  scales = pairs.map(it => scale_of(it.given, method(it.right)))
  prove every i, p in pairs {
    every j, q in pairs {
      (scales[i] == scales[j]) == have_one_scale(p.given, method(p.right), q.given, method(q.right))
    }
  } by {
    scales_agree(scales[i], p.given, method(p.right), scales[j], q.given, method(q.right))
  }

  scales.all(scale => scale == scales[0])
}

fn scale_of(given: Fraction, made: (Int, Int)) -> Fraction {
  claim is_scale(result, given, made)

  (top, bottom) = made
  Fraction((given.top * bottom).abs(), (given.bottom * top).abs())
}

// Changing every sign gives a parallel plane, so it's a mistake only to change some of them.
fn has_sign_mistake(pairs: [Pair]) -> Bool {
  claim result == any p in pairs {
    any q in pairs { is_flipped(p) != is_flipped(q) }
  }

  0 < pairs.count(is_flipped) < pairs.size
}

fn is_flipped(it: Pair) -> Bool { (it.right.top < 0) != (it.given.top < 0) }

// The rest is what the claims above mean by each mistake. It's never run, and is written apart from
// the code on purpose, so that one slip can't change both. Why they agree is in proofs/.

// Whether this mistake writes `given` for an axis with this crossing, where `index` is right.
spec fn Mistake.gives(self, given: Fraction, crossing: Value, index: Int) -> Bool {
  written = (given.top, given.bottom)
  :finite(x) = crossing
    else return written == if self == :mishandled_parallel { (1, 1) } else { (0, 1) }
  match self {
    :wrong_crossing => written == if x.top < 0 { (-1, 1) } else { (1, 1) }
    :skipped_reciprocals => given == x
    :mishandled_parallel => written == (index, 1)
    :lost_sign => written == if x.top < 0 { (-index, 1) } else { (index, 1) }
    :uncleared_fractions => given.top * x.top == given.bottom * x.bottom
  }
}

// Whether each index is a copy of its own crossing, and one at least is a fraction. An axis is left
// out if it's parallel, or was given 0 or ∞.
pub spec fn copies_fractional_crossings(plane: Plane, typed: Triple<Value>) -> Bool {
  (every axis in Axis.all {
    if has_sizes(plane, typed, axis) { is_copy_of(typed.at(axis), plane.crossings.at(axis)) }
  })
    and (any axis in Axis.all {
      has_sizes(plane, typed, axis) and not typed.at(axis).is_whole()
    })
}

// A copy has the size of its crossing, or is less than 1/100 from a size of 1/3 or 2/3.
spec fn is_copy_of(index: Value, crossing: Value) -> Bool {
  (:finite(h), :finite(x)) = (index.abs(), crossing.abs()) else return false
  if (x.top, x.bottom) is not (1, 3) | (2, 3) { return h == x }
  (100 * x.top - 3) * h.bottom < 300 * h.top < (100 * x.top + 3) * h.bottom
}

// Whether a parallel axis was given anything but 0, or an axis that's crossed was given 0.
pub spec fn mishandles_parallel(plane: Plane, given: Triple<Value>) -> Bool {
  any axis in Axis.all {
    given.at(axis).is_zero() != (plane.crossings.at(axis) is :infinite)
  }
}

pub spec fn gives_infinity_for_a_crossing(plane: Plane, given: Triple<Value>) -> Bool {
  any axis in Axis.all {
    given.at(axis) is :infinite and plane.crossings.at(axis) is :finite(_)
  }
}

// Whether one of an answer's numbers has the sign of its crossing, and another doesn't.
pub spec fn loses_a_sign(plane: Plane, answer: Triple<Value>) -> Bool {
  (any axis in Axis.all {
    has_sizes(plane, answer, axis) and keeps_sign(plane, answer, axis)
  })
    and (any axis in Axis.all {
      has_sizes(plane, answer, axis) and not keeps_sign(plane, answer, axis)
    })
}

spec fn keeps_sign(plane: Plane, answer: Triple<Value>, axis: Axis) -> Bool {
  answer.at(axis).is_negative() == plane.crossings.at(axis).is_negative()
}

// Whether, signs aside, the indices are in the same ratio as the crossings themselves.
pub spec fn follows_crossings(plane: Plane, given: Triple<Value>) -> Bool {
  every first in Axis.all {
    every second in Axis.all {
      if has_sizes(plane, given, first) and has_sizes(plane, given, second) {
        are_in_ratio(
          given.at(first),
          plane.crossings.at(first),
          given.at(second),
          plane.crossings.at(second),
        )
      }
    }
  }
}

// Whether h / x and k / y have the same size.
spec fn are_in_ratio(
  index: Value,
  crossing: Value,
  other_index: Value,
  other_crossing: Value,
) -> Bool {
  (:finite(h), :finite(x), :finite(k), :finite(y)) =
    (index, crossing, other_index, other_crossing) else return true
  (h.top * x.bottom).abs() * (k.bottom * y.top).abs()
    == (k.top * y.bottom).abs() * (h.bottom * x.top).abs()
}

// Whether the indices follow the crossings, on axes where that isn't to follow the reciprocals too.
pub spec fn skips_reciprocals(plane: Plane, given: Triple<Value>) -> Bool {
  follows_crossings(plane, given) and any first in Axis.all {
    any second in Axis.all {
      has_sizes(plane, given, first)
        and has_sizes(plane, given, second)
        and plane.crossings.at(first).abs() != plane.crossings.at(second).abs()
    }
  }
}

spec fn has_sizes(plane: Plane, typed: Triple<Value>, axis: Axis) -> Bool {
  plane.crossings.at(axis) is :finite(_) and typed.at(axis) is :finite(index) and index.top != 0
}

// Whether the given indices, whole or not, have the plane's own tilt: they're 0 just on its
// parallel axes, and hx = ky = lz on the others.
pub spec fn has_the_tilt(plane: Plane, given: Triple<Value>) -> Bool {
  (every axis in Axis.all {
    given.at(axis) is :finite(index) and (index.top == 0) == (plane.crossings.at(axis) is :infinite)
  })
    and are_level(given.a, plane.crossings.a, given.b, plane.crossings.b)
    and are_level(given.a, plane.crossings.a, given.c, plane.crossings.c)
    and are_level(given.b, plane.crossings.b, given.c, plane.crossings.c)
}

pub spec fn are_level(
  index: Value,
  crossing: Value,
  other_index: Value,
  other_crossing: Value,
) -> Bool {
  (:finite(h), :finite(x), :finite(k), :finite(y)) =
    (index, crossing, other_index, other_crossing) else return true
  h.top * x.top * k.bottom * y.bottom == k.top * y.top * h.bottom * x.bottom
}
