// Exact fractions. Every crossing and index is worked out with these, and never with a float.
import ./axes { Triple, triple }
import ./factors { cancel, euclid, reduce }

// The sign is on top, and there's no common factor, so equal fractions have equal fields.
pub type Fraction { pub readonly top: Int, pub readonly bottom: Int }
  claim @bottom > 0
  claim @top.gcd(@bottom) == 1

pub fn Fraction.new(top: Int, bottom: Int) -> Fraction {
  require bottom != 0

  // Nothing is rounded.
  claim result.top * bottom == top * result.bottom
  claim (result.top == 0) == (top == 0)
  claim if bottom == 1 { result.top == top and result.bottom == 1 }

  low = if bottom < 0 { reduce(-top, -bottom, 0) } else { reduce(top, bottom, 0) }
  Fraction { top: low.a, bottom: low.b }
}

// If x is a / b and y is c / d, they're equal just when ad = cb.
pub proof fn equal_just_if_in_ratio(x: Fraction, a: Int, b: Int, y: Fraction, c: Int, d: Int) {
  require a >= 0 and b > 0 and x.top * b == a * x.bottom
  require c >= 0 and d > 0 and y.top * d == c * y.bottom

  claim (x == y) == (a * d == c * b)

  if a * d == c * b {
    cancel(x.top * y.bottom, y.top * x.bottom, b * d)
    euclid(x.top, x.bottom, y.bottom, x.bottom)
    euclid(y.top, y.bottom, x.bottom, y.bottom)
  }
}

// A crossing, a reciprocal or an index. A plane crosses an axis that it's parallel to at infinity.
pub type Value = finite(Fraction) | infinite

pub fn ratio(top: Int, bottom: Int) -> Value {
  require bottom != 0

  :finite(Fraction(top, bottom))
}

pub fn whole(number: Int) -> Value { ratio(number, 1) }

pub fn Value.is_zero(self) -> Bool {
  claim if result { @is_whole() }

  self is :finite(fraction) and fraction.top == 0
}

pub fn Value.is_negative(self) -> Bool { self is :finite(fraction) and fraction.top < 0 }
pub fn Value.is_whole(self) -> Bool { self is :finite(fraction) and fraction.bottom == 1 }

pub fn Value.abs(self) -> Value {
  :finite(fraction) = self else return :infinite
  :finite(Fraction { ..fraction, top: fraction.top.abs() })
}

pub fn Value.reciprocal(self) -> Value {
  claim result.is_zero() == (self is :infinite)
  claim (result is :infinite) == @is_zero()
  claim if self is :finite(x) and result is :finite(y) { x.top * y.top == x.bottom * y.bottom }

  :finite(Fraction { top, bottom }) = self else return whole(0)
  if top == 0 { return :infinite }
  (new_top, new_bottom) = if top < 0 { (-bottom, -top) } else { (bottom, top) }

  // It's still in lowest terms, since a factor that's shared now was shared before.
  spec shared = new_top.gcd(new_bottom)
  prove top % shared == 0 and bottom % shared == 0
  :finite(Fraction { top: new_top, bottom: new_bottom })
}

pub fn Value.text(self) -> Text {
  :finite(Fraction { top, bottom }) = self else return "∞"
  sign = if top < 0 { "−" } else { "" }
  if bottom == 1 { "{sign}{top.abs()}" } else { "{sign}{top.abs()}/{bottom}" }
}

// Marking multiplies two typed numbers together, and this keeps that far from overflowing.
const most_digits = 6

// Reads what a student types, such as "2", "-1/3", "1,5" or "inf".
pub fn Value.parse(typed: Str) -> Value? {
  text = typed.trim().lower_ascii().replace("−", "-").replace(",", ".")
  if text is "∞" | "inf" | "infini" | "infinity" { return :infinite }
  (top, bottom) = try parse_unsigned(text.strip_prefix("-") else text.strip_prefix("+") else text)
  if bottom == 0 { return none }
  ratio(if text.starts_with("-") { -top } else { top }, bottom)
}

pub fn parse_each(typed: Triple<Text>) -> Triple<Value>? {
  triple(try Value.parse(typed.a), try Value.parse(typed.b), try Value.parse(typed.c))
}

// Returns the top and the bottom of a fraction, a decimal or a whole number.
fn parse_unsigned(text: Str) -> (Int, Int)? {
  if text.cut('/') is (top, some(bottom)) { return (try digits(top), try digits(bottom)) }
  if text.cut('.') is (units, some(places)) {
    return (try digits(units + places), 10.pow(places.size))
  }

  (try digits(text), 1)
}

fn digits(text: Str) -> Int? {
  if text.size > most_digits { return none }
  text.parse_digits(10)
}
