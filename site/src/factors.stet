// Dividing out a common factor, and the facts that proofs need about that.

// Three numbers after they've been divided by `factor`.
pub data Reduced { a: Int, b: Int, c: Int, factor: Int }

// Divides three numbers by the greatest factor that they share.
pub fn reduce(a: Int, b: Int, c: Int) -> Reduced {
  require a != 0 or b != 0 or c != 0

  claim result.factor > 0
  claim is_share(result.a, result.factor, a)
    and is_share(result.b, result.factor, b)
    and is_share(result.c, result.factor, c)
  claim result.a.gcd(result.b).gcd(result.c) == 1

  factor = a.gcd(b).gcd(c)
  proof divides_both(a, b, a.gcd(b), factor)
  low = Reduced { a: divide(a, factor), b: divide(b, factor), c: divide(c, factor), factor }

  // If another factor were left, the two together would be greater than the greatest.
  spec left = low.a.gcd(low.b).gcd(low.c)
  proof factors_combine(low.a, left, factor)
  proof factors_combine(low.b, left, factor)
  proof factors_combine(low.c, left, factor)
  prove a.gcd(b) % (left * factor) == 0
  prove factor % (left * factor) == 0
  low
}

pub spec fn is_share(part: Int, factor: Int, number: Int) -> Bool {
  part * factor == number and (part == 0) == (number == 0) and (part < 0) == (number < 0)
}

fn divide(number: Int, factor: Int) -> Int {
  require factor > 0 and number % factor == 0

  claim is_share(result, factor, number)

  number / factor
}

proof fn divides_both(a: Int, b: Int, of_two: Int, of_three: Int) {
  require of_three > 0 and of_two % of_three == 0
  require (a == 0 and b == 0) or (of_two > 0 and a % of_two == 0 and b % of_two == 0)

  claim a % of_three == 0 and b % of_three == 0
}

proof fn factors_combine(quotient: Int, left: Int, factor: Int) {
  require left > 0 and factor > 0 and quotient % left == 0

  claim left * factor > 0 and (quotient * factor) % (left * factor) == 0
}

pub proof fn cancel(a: Int, b: Int, factor: Int) {
  require factor != 0 and a * factor == b * factor

  claim a == b
}

// Euclid's lemma, by his algorithm: what divides both a × c and b × c divides c.
pub proof fn euclid(a: Int, b: Int, c: Int, divisor: Int) {
  require a >= 0 and b >= 0
  require a.gcd(b) == 1 and divisor > 0 and (a * c) % divisor == 0 and (b * c) % divisor == 0

  claim c % divisor == 0

  decreases b

  if b == 0 { return }

  euclid(b, a % b, c, divisor)
}
