expect ratio(4, -6).text() == "−2/3"
expect ratio(0, -5) == whole(0)
expect ratio(-2, 3).reciprocal() == ratio(-3, 2)
expect Value.infinite.reciprocal() == whole(0)
expect whole(0).reciprocal() == :infinite

test "a value can be typed in any of the usual ways" {
  expect Value.parse(" -2 ") == whole(-2)
  expect Value.parse("+3") == whole(3)
  expect Value.parse("−2/4") == ratio(-1, 2)
  expect Value.parse(each("1.5", "1,5", "3/2")) == ratio(3, 2)
  expect Value.parse(each("∞", "Inf", "infini")) == Value.infinite
}

test "a decimal is read exactly, so 0.333 isn't a third" {
  expect Value.parse("0.333") == ratio(333, 1000)
}

test "anything else is refused" {
  typed = each("", "-", ".", "x", "1/0", "1/", "--1", "1/-2", "1 2", "1.2.3", "1234567")
  expect Value.parse(typed) is none
}

test "what's shown reads back" (top: i16, bottom: i16) {
  value = if bottom == 0 { Value.infinite } else { ratio(top, bottom) }
  expect Value.parse(value.text()) == value
  expect value.reciprocal().reciprocal() == value
}

test "no text makes the reader panic" (typed: Text) { _ = Value.parse(typed) }
