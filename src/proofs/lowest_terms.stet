// Why a speed has only one form in lowest terms.
part of rates

// Dividing two numbers by their greatest common divisor leaves them with no factor in common.
proof fn reducing_gives_lowest_terms(a: Term, b: Term) {
  spec common = a.gcd(b)
  claim 1 <= a / common <= a and 1 <= b / common <= b
  claim (a / common).gcd(b / common) == 1

  left = (a / common).gcd(b / common)

  // If a factor were left, `left * common` would be a greater common divisor.
  division_is_unique(a, left * common, a / common / left, 0)

  // It divides b too.
  division_is_unique(b, left * common, b / common / left, 0)
  prove 0 < left * common <= a
}

proof fn lowest_terms_are_unique(a: Term, b: Term, c: Term, d: Term) {
  require a.gcd(b) == 1, c.gcd(d) == 1
  claim if a * d == c * b { a == c and b == d }

  // Each ratio's terms are a multiple of the other's.
  if a * d == c * b {
    prove c == scale(a, b, c, d) * a and d == scale(a, b, c, d) * b
    prove a == scale(c, d, a, b) * c
    prove scale(a, b, c, d) >= 1 and scale(c, d, a, b) >= 1
  }
}

// The whole number that turns a/b, which is in lowest terms, into the equal ratio c/d. Euclid's
// algorithm takes a/b down to 1/0, and the same steps take c/d down to that number over 0.
spec fn scale(a: Size, b: Size, c: Int, d: Int) -> Int {
  require a.gcd(b) == 1, a * d == c * b
  claim c == result * a and d == result * b
  decreases b

  if b == 0 { return c }
  proof euclid_keeps_lowest_terms(a, b)
  scale(b, a % b, d, c - a / b * d)
}

proof fn euclid_keeps_lowest_terms(a: Size, b: Size) {
  require b > 0, a.gcd(b) == 1
  claim b.gcd(a % b) == 1
}
