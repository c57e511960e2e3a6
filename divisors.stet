// The greatest common divisor of any two integers, which the claims are stated with. None of this
// is ever run.
part proofs/divisors

// Euclid's algorithm. Its claims and `gcd_is_greatest` show that it deserves the name.
pub spec fn true_gcd(a: Int, b: Int) -> Int {
  opaque

  decreases max(b, -b)
  claim result >= 0 and (result == 0) == (a == 0 and b == 0)

  if b == 0 { max(a, -a) } else { true_gcd(b, a % b) }
}

pub spec fn is_common_factor(d: Int, a: Int, b: Int) -> Bool { d > 0 and a % d == 0 and b % d == 0 }

pub proof fn gcd_divides(a: Int, b: Int) {
  require a != 0 or b != 0
  decreases max(b, -b)
  claim is_common_factor(true_gcd(a, b), a, b)

  if b != 0 { gcd_divides(b, a % b) }
}

pub proof fn gcd_is_greatest(d: Int, a: Int, b: Int) {
  require is_common_factor(d, a, b)
  decreases max(b, -b)
  claim true_gcd(a, b) % d == 0
  claim if a != 0 or b != 0 { d <= true_gcd(a, b) }

  if b != 0 { gcd_is_greatest(d, b, a % b) }
}
