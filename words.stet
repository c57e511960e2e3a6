// Arithmetic on one or two words, which fractions are reduced with.
part proofs/words

import ./divisors { true_gcd }

// Returns the greatest common divisor, by Stein's binary algorithm. Call this one for two plain
// words, even or odd, and `Odd.gcd` if you have an Odd and will divide by the answer. They can't be
// one loop, since that one ends in a table, and this one fills it.
pub fn gcd(a: u64, b: u64) -> u64 {
  require b > 0
  claim never panics
  claim terminates
  claim 1 <= result <= b
  claim if a > 0 { result <= a }
  claim result == true_gcd(a, b)

  // The binary loop takes a pass for every bit or two of the larger number, so one division first
  // saves most of the work when a long numerator meets a short denominator.
  smaller = min(a, b)
  if smaller == 0 { return b }
  rest = max(a, b) % smaller
  proof division_keeps_gcd(a, b)
  if rest == 0 { return smaller }

  shared_twos = (smaller | rest).trailing_zeros()
  var x = smaller >> smaller.trailing_zeros(), y = rest >> rest.trailing_zeros()
  proof odd_parts_keep_gcd(smaller, rest)
  while x != y {
    invariant x % 2 == 1 and y % 2 == 1 and (1 << shared_twos) * true_gcd(x, y) == true_gcd(a, b)
    decreases max(x, y)

    // A number and its negation end in as many zeros, so counting them needn't wait for the
    // comparison of x and y.
    twos = (x -% y).trailing_zeros()
    proof step_keeps_gcd(x, y, twos)
    (x, y) = (min(x, y), (max(x, y) - min(x, y)) >> twos)
  }

  proof divisors.gcd_with_itself(x)
  proof divisors.gcd_divides(a, b)
  x << shared_twos
}

// Two of these can be added or subtracted without overflow.
pub type WideProduct = i128 where -(1 << 126) < it < 1 << 126

pub fn wide_product(n: Int, factor: Int) -> WideProduct {
  require factor > 0
  claim result == n * factor

  i128(n) * factor
}

// Rounding top / bottom as asked gives n, where bottom is positive. It's said by how far n is from
// the exact value and on which side, and not by how to find it.
pub spec fn rounds_to(n: Int, top: Int, bottom: Int, rounding: Round) -> Bool {
  excess = n * bottom - top
  distance = max(excess, -excess)
  is_outward = if top < 0 { excess <= 0 } else { excess >= 0 }
  is_inward = if top < 0 { excess >= 0 } else { excess <= 0 }
  is_nearest = 2 * distance < bottom
  is_tie = 2 * distance == bottom
  distance < bottom and match rounding {
    :floor => excess <= 0
    :ceiling => excess >= 0
    :down => is_inward
    :up => is_outward
    :half_down => is_nearest or (is_tie and is_inward)
    :half_up => is_nearest or (is_tie and is_outward)
    :half_even => is_nearest or (is_tie and n % 2 == 0)
  }
}

// So a claim that uses `rounds_to` leaves no choice of answer.
pub proof fn rounding_has_one_answer(m: Int, n: Int, top: Int, bottom: Int, rounding: Round) {
  require bottom > 0, rounds_to(m, top, bottom, rounding), rounds_to(n, top, bottom, rounding)
  claim m == n
}

// Returns a * b / divisor, rounded once, or none if it's too large to be any Int's magnitude. It
// takes one division however wide the product is, and no branch depends on which way it rounds.
pub inline fn rounded_share(a: u64, b: u64, divisor: Int, rounding: Round) -> u64? {
  require divisor > 0
  claim if result is some(share) { rounds_to(share, a * b, divisor, rounding) }
  claim (result is none) == (a * b >= ((1 << 63) + 1) * divisor)

  by = u64(divisor)
  high = a.mul_high(b)
  if high >= by { return none }
  (quotient, rest) = high.div_wide(a *% b, by)
  if quotient > 1 << 63 { return none }

  rounds_up = match rounding {
    :down | :floor => false
    :up | :ceiling => rest > 0
    :half_up => 2 * rest >= by
    :half_down => 2 * rest > by
    :half_even => 2 * rest + (quotient & 1) > by
  }

  quotient + u64(rounds_up)
}

// The absolute value of an Int. It's a u64 so that even the most negative Int's fits.
pub type Magnitude = u64 where it <= 1 << 63

pub fn magnitude(n: Int) -> Magnitude {
  claim result == max(n, -n)

  // This takes no branch, since the signs of differences are hard to predict.
  sign = u64.wrap(n >> 63)
  (u64.wrap(n) ^ sign) -% sign
}
