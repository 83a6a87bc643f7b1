// Short ways to write values in tests.
import ./axes { Triple, triple }
import ./fraction { Value }
import ./plane { Plane }

// Reads three values, as in "1/2 -1 inf".
pub fn values(text: Str) -> Triple<Value> {
  [a, b, c] = text.words().list() else panic("three values are needed")
  triple(a, b, c).map(word => Value.parse(word) else panic("that isn't a value"))
}

pub fn plane_at(text: Str) -> Plane { Plane.through(values(text)) else panic("that isn't a plane") }
