// The algebra behind the claims about finding mistakes.
part of mistakes

// Whether, signs aside, both given indices are their reciprocals multiplied by one number.
spec fn are_sized_alike(p: Pair, q: Pair) -> Bool {
  (p.given.top * p.right.bottom).abs() * (q.given.bottom * q.right.top).abs()
    == (q.given.top * q.right.bottom).abs() * (p.given.bottom * p.right.top).abs()
}

proof fn one_scale(p: Pair, q: Pair) {
  require scale_of(p.given, (p.right.top, p.right.bottom))
    == scale_of(q.given, (q.right.top, q.right.bottom))

  claim are_sized_alike(p, q)

  scale = scale_of(p.given, (p.right.top, p.right.bottom))
  cancel(
    (p.given.top * p.right.bottom).abs() * (q.given.bottom * q.right.top).abs(),
    (q.given.top * q.right.bottom).abs() * (p.given.bottom * p.right.top).abs(),
    scale.bottom,
  )
}

// Two axes that agree in both size and sign have the plane's tilt.
proof fn alike_is_level(h: Value, x: Value, k: Value, y: Value) {
  claim if pair(x.reciprocal(), h) is some(p)
      and pair(y.reciprocal(), k) is some(q)
      and are_sized_alike(p, q)
      and is_flipped(p) == is_flipped(q) {
    are_level(h, x, k, y)
  }
}
