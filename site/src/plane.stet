// Planes, and the Miller indices that name them.
import ./axes { Axis, Triple, triple }
import ./factors { Reduced, cancel, reduce }
import ./fraction { Fraction, Value, whole }

pub type Indices = Triple<Int>

// A plane is known by where it crosses each axis, in cell edges from the origin.
pub type Plane { pub readonly crossings: Triple<Value>, pub readonly indices: Indices }
  claim makes_plane(@crossings)
  // The indices are exact, and have no common factor.
  claim is_in_family(@crossings, @indices)
  claim @indices.a.gcd(@indices.b).gcd(@indices.c) == 1
  // A parallel axis gives zero, and no other does. Each index has the sign of its crossing.
  claim every axis in Axis.all {
    (@indices.at(axis) == 0) == (@crossings.at(axis) is :infinite)
  }
  claim every axis in Axis.all { (@indices.at(axis) < 0) == @crossings.at(axis).is_negative() }

// Crossings don't fix a plane that passes through the origin, and none is parallel to all the axes.
fn makes_plane(crossings: Triple<Value>) -> Bool {
  not crossings.any(it => it.is_zero()) and crossings.any(it => it is :finite(_))
}

pub fn Plane.through(crossings: Triple<Value>) -> Plane? {
  claim (result is none)
    == (crossings.any(it => it.is_zero()) or crossings.all(it => it is :infinite))
  claim if result is some(plane) { plane.crossings == crossings }

  if makes_plane(crossings) { Plane { crossings, indices: indices_of(crossings) } } else { none }
}

// The plane that crosses at 1/h, 1/k and 1/l. There's none for (0 0 0).
pub fn Plane.named(indices: Indices) -> Plane? {
  claim (result is none) == (indices == triple(0, 0, 0))
  claim if result is some(plane) { plane.fits(indices) }

  Plane.through(indices.map(index => whole(index).reciprocal()))
}

pub fn Plane.fits(self, indices: Indices) -> Bool { is_in_family(@crossings, indices) }

// Whether hx + ky + lz is the same all over the plane. That's what it means for the plane to be one
// of the parallel family (h k l), so this decides every answer.
fn is_in_family(crossings: Triple<Value>, indices: Indices) -> Bool {
  Triple { a, b, c } = crossings
  (indices.a == 0) == (a is :infinite)
    and (indices.b == 0) == (b is :infinite)
    and (indices.c == 0) == (c is :infinite)
    and is_level(indices.a, a, indices.b, b)
    and is_level(indices.a, a, indices.c, c)
    and is_level(indices.b, b, indices.c, c)
}

// Whether h × x equals k × y. An axis that's never crossed has no point to compare.
pub fn is_level(h: Int, first: Value, k: Int, second: Value) -> Bool {
  (:finite(x), :finite(y)) = (first, second) else return true
  h * x.top * y.bottom == k * y.top * x.bottom
}

pub fn Plane.turned(self) -> Plane {
  claim result.crossings == triple(@crossings.c, @crossings.a, @crossings.b)
  claim result.indices == triple(@indices.c, @indices.a, @indices.b)

  Plane { crossings: @crossings.turned(), indices: @indices.turned() }
}

pub fn Plane.reciprocals(self) -> Triple<Value> { @crossings.map(it => it.reciprocal()) }

// The smallest whole numbers that are in the same ratio as the reciprocals.
fn indices_of(crossings: Triple<Value>) -> Indices {
  require makes_plane(crossings)

  claim is_in_family(crossings, result)
  claim result.map(index => index < 0) == crossings.map(it => it.is_negative())
  claim result.a.gcd(result.b).gcd(result.c) == 1

  Triple { a: :finite(a), b: :finite(b), c: :finite(c) } =
    crossings.map(it => it.reciprocal()) else panic("a plane has no crossing at 0")
  cleared =
    triple(times(a, b.bottom, c.bottom), times(b, a.bottom, c.bottom), times(c, a.bottom, b.bottom))
  Reduced { a: h, b: k, c: l, factor } = reduce(cleared.a, cleared.b, cleared.c)

  proof stays_level(h, crossings.a, a, k, crossings.b, b, c.bottom, factor)
  proof stays_level(h, crossings.a, a, l, crossings.c, c, b.bottom, factor)
  proof stays_level(k, crossings.b, b, l, crossings.c, c, a.bottom, factor)
  triple(h, k, l)
}

// A fraction multiplied by its own bottom and by two others.
fn times(fraction: Fraction, second: Int, third: Int) -> Int {
  require second > 0 and third > 0
  claim (result == 0) == (fraction.top == 0) and (result < 0) == (fraction.top < 0)

  fraction.top * second * third
}

// Two reciprocals that are scaled alike give indices that put their crossings on one plane.
proof fn stays_level(
  h: Int,
  first: Value,
  p: Fraction,
  k: Int,
  second: Value,
  q: Fraction,
  other: Int,
  factor: Int,
) {
  require factor > 0 and first.reciprocal() == :finite(p) and second.reciprocal() == :finite(q)
  require h * factor == p.top * q.bottom * other and k * factor == q.top * p.bottom * other
  claim is_level(h, first, k, second)

  cancel(h * p.bottom * q.top, k * q.bottom * p.top, factor)
}

// What the reciprocals are multiplied by to give the indices.
pub fn Plane.multiplier(self) -> Value {
  claim result is :finite(factor) and every axis in Axis.all {
    if @crossings.at(axis) is :finite(x) {
      factor.top * x.bottom == @indices.at(axis) * x.top * factor.bottom
    }
  }

  for axis in Axis.all {
    if @crossings.at(axis) is :finite(crossing) {
      factor = Fraction(@indices.at(axis) * crossing.top, crossing.bottom)
      prove every other in Axis.all {
        if @crossings.at(other) is :finite(x) {
          factor.top * x.bottom == @indices.at(other) * x.top * factor.bottom
        }
      } by {
        same_multiplier(
          factor,
          @indices.at(axis),
          crossing,
          @indices.at(other),
          @crossings.at(other),
        )
      }

      return :finite(factor)
    }
  }

  panic("a plane crosses at least one axis")
}

// What takes one reciprocal to its index does the same on any axis that's level with it.
proof fn same_multiplier(factor: Fraction, h: Int, x: Fraction, k: Int, second: Value) {
  require factor.top * x.bottom == h * x.top * factor.bottom and is_level(h, :finite(x), k, second)

  claim if second is :finite(y) { factor.top * y.bottom == k * y.top * factor.bottom }

  if second is :finite(y) {
    cancel(factor.top * y.bottom, k * y.top * factor.bottom, x.bottom)
  }
}
