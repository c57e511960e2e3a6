// Arithmetic on single words, which fractions are reduced with.

// Returns the greatest common divisor, by Stein's binary algorithm.
pub fn gcd(a: u64, b: u64) -> u64 {
  require b > 0
  claim never panics
  claim terminates
  claim 1 <= result <= b
  tested claim a % result == 0 and b % result == 0

  // The binary loop takes a pass for every bit or two of the larger number, so one division first
  // saves most of the work when a long numerator meets a short denominator.
  smaller = min(a, b)
  if smaller == 0 { return b }
  rest = max(a, b) % smaller
  if rest == 0 { return smaller }

  shared_twos = (smaller | rest).trailing_zeros()
  var x = smaller >> smaller.trailing_zeros(), y = rest >> rest.trailing_zeros()
  spec most = smaller >> shared_twos
  while x != y {
    invariant 1 <= x <= most and 1 <= y <= most
    decreases max(x, y)

    // A number and its negation end in as many zeros, so counting them needn't wait for the
    // comparison of x and y.
    twos = (x -% y).trailing_zeros()
    (x, y) = (min(x, y), (max(x, y) - min(x, y)) >> twos)
  }

  x << shared_twos
}

// Returns the absolute value as a u64, where even the most negative Int's fits.
pub fn magnitude(n: Int) -> u64 {
  claim result == max(n, -n)

  if n < 0 { 0 -% u64.wrap(n) } else { u64(n) }
}
