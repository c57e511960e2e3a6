// Why each step of the binary algorithm leaves the greatest common divisor as it was.
part of words

proof fn division_keeps_gcd(a: u64, b: u64) {
  spec smaller = min(a, b)
  spec rest = max(a, b) % smaller

  require a > 0, b > 0

  claim true_gcd(a, b) == true_gcd(smaller, rest)
  claim if rest == 0 { true_gcd(a, b) == smaller }
}

pub proof fn splits_into_twos(n: u64) {
  spec twos = n.trailing_zeros()

  require n > 0

  claim (n >> twos) % 2 == 1 and n == (n >> twos) * (1 << twos)
}

proof fn odd_parts_keep_gcd(a: u64, b: u64) {
  spec twos = (a | b).trailing_zeros()
  spec x = a >> a.trailing_zeros()
  spec y = b >> b.trailing_zeros()

  require a > 0, b > 0

  claim true_gcd(a, b) == (1 << twos) * true_gcd(x, y)

  prove twos == min(a.trailing_zeros(), b.trailing_zeros())
  splits_into_twos(a)
  splits_into_twos(b)
  divisors.gcd_by_twos(x, a.trailing_zeros(), y, b.trailing_zeros())
}

pub proof fn step_keeps_gcd(x: u64, y: u64, twos: Int) {
  spec gap = max(x, y) -% min(x, y)

  require x % 2 == 1, y % 2 == 1, x != y, twos == (x -% y).trailing_zeros()

  claim twos == gap.trailing_zeros() and (gap >> twos) % 2 == 1
  claim true_gcd(min(x, y), gap >> twos) == true_gcd(x, y)

  prove twos == gap.trailing_zeros() by bits
  splits_into_twos(gap)
  divisors.gcd_ignores_twos(min(x, y), gap >> twos, twos)
  divisors.gcd_ignores_multiples(min(x, y), gap, 1)
  divisors.gcd_ignores_order(x, y)
}
