// Marks an answer, in either direction.
import ./axes { Axis, Triple, triple }
import ./factors { cancel }
import ./fraction { Value }
import ./mistakes {
  Mistake, are_level, copies_fractional_crossings, diagnose, loses_a_sign, mishandles_parallel,
  follows_crossings, gives_infinity_for_a_crossing, skips_reciprocals,
}
import ./parallel { are_parallel, fits_just_the_parallel }
import ./plane { Indices, Plane, is_level }

part proofs/marking

pub type Verdict = right | wrong(List<Mistake>)

pub spec fn Verdict.names(self, mistake: Mistake) -> Bool {
  self is :wrong(found) and found.has(mistake)
}

// Marks the indices that a student typed for a plane.
pub fn mark_indices(plane: Plane, typed: Triple<Value>) -> Verdict {
  claim (result is :right)
    == (whole_numbers(typed) is some(given) and are_parallel(plane.indices, given))
  claim if result is :wrong(found) { not found.is_empty() }  // Else no help would come back.
  claim result.names(:mishandled_parallel) == mishandles_parallel(plane, typed)
  claim result.names(:lost_sign) == loses_a_sign(plane, typed)
  claim if result is :wrong(_) and skips_reciprocals(plane, typed) {
    result.names(:skipped_reciprocals)
  }

  claim if result.names(:skipped_reciprocals) {
    follows_crossings(plane, typed) or copies_fractional_crossings(plane, typed)
  }

  claim if copies_fractional_crossings(plane, typed) {
    result is :wrong(found)
      and found.has(:skipped_reciprocals)
      and not found.has(:uncleared_fractions)
      and found.has(:wrong_crossing) == gives_infinity_for_a_crossing(plane, typed)
  }

  if whole_numbers(typed) is some(given) {
    proof fits_just_the_parallel(plane, plane.indices, given)
    proof fit_keeps_signs(plane, given)
    if plane.fits(given) { return :right }
  }

  :wrong(diagnose(plane, typed, needs_whole: true))
}

// Marks the crossings that a student placed, having been given the plane's indices.
pub fn mark_crossings(plane: Plane, placed: Triple<Value>) -> Verdict {
  claim (result is :right)
    == (Plane.through(placed) is some(built) and are_parallel(built.indices, plane.indices))
  claim if result is :wrong(found) { not found.is_empty() }
  claim result.names(:mishandled_parallel) == any axis in Axis.all {
    (placed.at(axis) is :infinite) != (plane.crossings.at(axis) is :infinite)
  }

  claim result.names(:lost_sign) == loses_a_sign(plane, placed)

  spec implied = implied_indices(placed)
  claim if result is :wrong(_) and skips_reciprocals(plane, implied) {
    result.names(:skipped_reciprocals)
  }

  claim if result.names(:skipped_reciprocals) { follows_crossings(plane, implied) }

  if Plane.through(placed) is some(built) {
    proof fits_just_the_parallel(built, built.indices, plane.indices)
    proof fit_keeps_signs(built, plane.indices)
    if built.fits(plane.indices) { return :right }

    spec (indices, real) = (plane.indices, plane.crossings)
    proof level_when_built(indices.a, indices.b, real.a, real.b, placed.a, placed.b)
    proof level_when_built(indices.a, indices.c, real.a, real.c, placed.a, placed.c)
    proof level_when_built(indices.b, indices.c, real.b, real.c, placed.b, placed.c)
  }

  proof reciprocals_keep_signs(plane, placed)
  :wrong(diagnose(plane, implied_indices(placed), needs_whole: false))
}

pub fn implied_indices(placed: Triple<Value>) -> Triple<Value> {
  claim every axis in Axis.all { result.at(axis) == placed.at(axis).reciprocal() }

  placed.map(it => it.reciprocal())
}

pub fn whole_numbers(values: Triple<Value>) -> Indices? {
  claim (result is not none) == values.all(it => it.is_whole())
  claim every axis in Axis.all {
    if result is some(numbers) and values.at(axis) is :finite(given) {
      numbers.at(axis) == given.top
    }
  }

  Triple { a: :finite(a), b: :finite(b), c: :finite(c) } = values else return none
  if values.all(it => it.is_whole()) { triple(a.top, b.top, c.top) } else { none }
}
