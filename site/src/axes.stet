// The cell's three axes, and things of which each axis has one.

// `index` is the letter for the Miller index that belongs to the axis.
pub table Axis | index: Str {
  a            | "h"
  b            | "k"
  c            | "l"
}

pub data Triple<T> { a: T, b: T, c: T }

pub fn triple<T>(take a: T, take b: T, take c: T) -> Triple<T> { Triple { a, b, c } }

pub fn Triple.at(self, axis: Axis) -> edit T {
  match axis {
    :a => @a
    :b => @b
    :c => @c
  }
}

pub fn Triple.map<T, U>(self, change: fn(T) -> U) -> Triple<U> {
  Triple { a: change(@a), b: change(@b), c: change(@c) }
}

// What was on a goes to b, b to c, and c to a.
pub fn Triple.turned<T: Copy>(self) -> Triple<T> { Triple { a: @c, b: @a, c: @b } }

pub fn Triple.any(self, test: fn(T) -> Bool) -> Bool { test(@a) or test(@b) or test(@c) }
pub fn Triple.all(self, test: fn(T) -> Bool) -> Bool { test(@a) and test(@b) and test(@c) }
