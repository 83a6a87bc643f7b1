// Dividing out a common factor, and the facts that proofs need about that.

pub fn divide_exactly(number: Int, factor: Int) -> Int {
  require factor > 0 and number % factor == 0

  claim result * factor == number
  claim (result == 0) == (number == 0) and (result < 0) == (number < 0)

  number / factor
}

pub proof fn factors_combine(quotient: Int, left: Int, factor: Int) {
  require left > 0 and factor > 0 and quotient % left == 0

  claim left * factor > 0 and (quotient * factor) % (left * factor) == 0

  prove quotient * factor == (quotient / left) * (left * factor)

  multiple_divides(quotient / left, left * factor)
}

proof fn multiple_divides(times: Int, factor: Int) {
  require factor > 0

  claim (times * factor) % factor == 0
}

pub proof fn only_one_fits(left: Int, factor: Int) {
  require left > 0 and factor > 0 and factor % (left * factor) == 0

  claim left == 1
}
