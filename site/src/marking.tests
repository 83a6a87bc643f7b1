import ./bank
import ./fraction { parse_each, ratio, whole }
import ./samples { plane_at, values }

fn typed(crossings: Str, indices: Str) -> Verdict {
  mark_indices(plane_at(crossings), values(indices))
}

fn placed(crossings: Str, answer: Str) -> Verdict {
  mark_crossings(plane_at(crossings), values(answer))
}

test "any parallel plane is accepted" {
  expect typed("1 -1/2 inf", each("1 -2 0", "2 -4 0", "-1 2 0", "-400000 800000 0")) == :right
  expect placed("1 -1/2 inf", each("1 -1/2 inf", "2 -1 inf", "-2/3 1/3 inf")) == :right
}

test "dropping every sign isn't a mistake if they were all minus" {
  expect typed("-1 -1/2 inf", "1 2 0") == :right
}

test "skipped reciprocals are recognized, with the fractions cleared or not" {
  expect typed("1 1/2 1/3", each("1 1/2 1/3", "6 3 2")) == :wrong([:skipped_reciprocals])
  expect placed("1 1/2 1/3", each("1 2 3", "1/3 2/3 1")) == :wrong([:skipped_reciprocals])
}

test "only crossings that are copied are told apart from fractions" {
  expect typed("1/2 1/2 inf", each("1/2 1/2 0", "-1/2 -1/2 0", "2/4 .50 0"))
    == :wrong([:skipped_reciprocals])
  expect typed("1/2 1/2 inf", "1/4 1/4 0") == :wrong([:uncleared_fractions])
  expect typed("1/3 inf inf", "0.333 0 0") == :wrong([:skipped_reciprocals])
}

test "a rounded copy is less than 0.01 from its own crossing, and only thirds are rounded" {
  // 97/300 and 103/300 are just 0.01 from 1/3, as 197/300 and 203/300 are from 2/3.
  expect typed("1/3 inf inf", each("0.32334 0 0", "0.34333 0 0", "-17/50 0 0"))
    == :wrong([:skipped_reciprocals])
  expect typed("-2/3 inf inf", each("0.65667 0 0", "-0.67666 0 0"))
    == :wrong([:skipped_reciprocals])
  expect typed("1/3 inf inf", each("97/300 0 0", "103/300 0 0", "0.67 0 0"))
    == :wrong([:uncleared_fractions])
  expect typed("2/3 inf inf", each("197/300 0 0", "203/300 0 0", "0.33 0 0"))
    == :wrong([:uncleared_fractions])
  expect typed(
    each("1/2 inf inf", "1 inf inf", "4/3 inf inf"),
    each("0.499 0 0", "0.999 0 0", "1.333 0 0"),
  ) == :wrong([:uncleared_fractions])
  expect typed("1/3 1/2 1", each("0.33 0.499 1", "0.3 0.5 1")) == :wrong([:wrong_crossing])
}

test "on every plane, fractional crossings that are copied are skipped reciprocals" {
  for_parallel = each(whole(0), whole(1), ratio(1, 2), Value.infinite)
  drops_signs = each(false, true)
  for question in bank.questions(:naming) {
    crossings = question.plane.crossings
    if crossings.all(it => it.is_whole() or it is :infinite) { continue }
    typed = crossings.map(it => if it is :infinite {
      for_parallel
    } else if drops_signs {
      it.abs()
    } else {
      it
    })

    var expected: List<Mistake> = [:skipped_reciprocals]
    if question.needs(:parallel) and not for_parallel.is_zero() {
      expected.push(:mishandled_parallel)
    }

    if drops_signs and question.tests(:signs) { expected.push(:lost_sign) }
    expect question.mark(typed) == :wrong(expected)
  }
}

test "on every plane, thirds that are rounded either way are skipped reciprocals alone" {
  (third, two_thirds) =
    each(("0.33", "0.67"), ("0,34", "0,66"), (".333333", "2/3"), ("0.324", "0.676"))
  for question in bank.questions(:naming) {
    texts = question.plane.crossings.map(it => it.text())
    if not texts.any(it => it.ends_with("/3")) { continue }
    typed = texts.map(it => it.replace("1/3", third).replace("2/3", two_thirds).replace("∞", "0"))
    expect parse_each(typed).map(it => question.mark(it)) == Verdict.wrong([:skipped_reciprocals])
  }
}

test "rounding makes no answer right, and isn't allowed for in a plane that's built" {
  expect typed("1/3 1 inf", "2.999 1 0") == :wrong([:wrong_crossing])
  expect placed("1/3 1/2 1", "100/33 2 1") == :wrong([:wrong_crossing])
}

test "where two mistakes give one answer, fractions get the blame" {
  expect typed("1 2/3 inf", "1 3 0") == :wrong([:uncleared_fractions])
}

test "a 0 or an ∞ on an axis that's crossed doesn't hide copied crossings" {
  expect typed("1/2 1/2 1", "1/2 1/2 0") == :wrong([:skipped_reciprocals, :mishandled_parallel])
  expect typed("1/2 1/2 1", "1/2 1/2 inf") == :wrong([:wrong_crossing, :skipped_reciprocals])
  expect typed("1/2 1 inf", "1/2 inf inf")
    == :wrong([:wrong_crossing, :skipped_reciprocals, :mishandled_parallel])
}

test "nor does it hide crossings whose fractions were cleared, or handles that follow the indices" {
  expect typed("1 1/2 1", "2 1 0") == :wrong([:skipped_reciprocals, :mishandled_parallel])
  expect typed("1 1/2 1", "2 1 inf") == :wrong([:wrong_crossing, :skipped_reciprocals])
  expect placed("1 1/2 1/3", "1 2 0") == :wrong([:wrong_crossing, :skipped_reciprocals])
}

test "copied crossings are looked for only when naming, and only with a fraction" {
  expect placed("1/2 1 inf", "2 inf inf") == :wrong([:mishandled_parallel])
  expect typed("1 1 inf", "1 1 inf") == :wrong([:mishandled_parallel])
}

test "a sign that's lost or moved is recognized" {
  expect typed("1 -1/2 -1", each("1 2 1", "1 -2 1", "-1 2 -1")) == :wrong([:lost_sign])
  expect placed("1 -1/2 inf", "1 1/2 inf") == :wrong([:lost_sign])
}

test "a mishandled parallel axis is recognized" {
  expect typed("1 1/2 inf", each("1 2 1", "1 2 inf", "0 0 1", "1 0 0"))
    == :wrong([:mishandled_parallel])
  expect placed("1 1/2 inf", each("1 1/2 0", "1 1/2 1", "1 1/2 3"))
    == :wrong([:mishandled_parallel])
}

test "fractions that are left, or whose bottoms are dropped, are recognized" {
  expect typed("2/3 1 1/2", each("3/2 1 2", "3 1 2")) == :wrong([:uncleared_fractions])
}

test "a built plane is never blamed for fractions" {
  expect placed("1 -1/2 inf", "2 1 inf") == :wrong([:lost_sign])
}

test "several mistakes in one answer are all found" {
  all_three = Verdict.wrong([:skipped_reciprocals, :mishandled_parallel, :lost_sign])
  expect typed("1 -1/2 inf", "2 1 1") == all_three
  expect placed("1 -1/2 inf", "1 2 0") == all_three
}

test "sizes that no method explains are put down to the crossings" {
  expect typed("1 1/2 1", each("1 3 1", "1 1 2", "1 inf 1")) == :wrong([:wrong_crossing])
  expect placed("1 1/2 1", each("1 1/3 1", "0 0 0")) == :wrong([:wrong_crossing])
}

test "the largest numbers that can be typed are marked" {
  expect typed("2/3 -1/3 1", "999999/999998 -.000001 999999") == :wrong([:wrong_crossing])
}

type Typed = Int where -999_999 <= it <= 999_999
type Bottom = Int where 0 <= it <= 1_000_000

// The proofs say nothing about a number that overflows.
test "nothing that can be typed overflows the marking" (answer: Triple<(Typed, Bottom)>) {
  given =
    answer.map(((top, bottom)) => if bottom == 0 { Value.infinite } else { ratio(top, bottom) })
  plane = plane_at(each("2/3 -1/3 1/2", "1/3 1/3 -1/3", "-2/3 inf 1"))
  expect mark_indices(plane, given) != :wrong([])
}

test "every wrong answer gets a reason" {
  words: List<Text> = ["-2", "-1", "0", "1/2", "1", "3/2", "2", "inf"]
  crossings = each("1 1 1", "2/3 -1 1/2", "1 -1/2 inf", "inf inf 2/3")
  for a in words {
    for b in words {
      for c in words {
        expect typed(crossings, "{a} {b} {c}") != :wrong([])
        expect placed(crossings, "{a} {b} {c}") != :wrong([])
      }
    }
  }
}
