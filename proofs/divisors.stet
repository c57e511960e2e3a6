// The school facts about divisors that the other proofs are built from.
part of divisors

pub proof fn factor_of_sum(d: Int, a: Int, b: Int, i: Int, j: Int) {
  require is_common_factor(d, a, b)
  claim (i * a + j * b) % d == 0
}

pub proof fn factor_of_factor(d: Int, m: Int, n: Int) {
  require d > 0, m > 0, m % d == 0, n % m == 0
  claim n % d == 0
}

pub proof fn gcd_with_zero(a: Int) {
  claim true_gcd(a, 0) == max(a, -a) and true_gcd(0, a) == max(a, -a)
}

// Whatever divides x and y divides any two sums of their multiples.
proof fn gcd_of_sums(x: Int, y: Int, i: Int, j: Int, k: Int, l: Int) {
  require x != 0 or y != 0, i * x + j * y != 0 or k * x + l * y != 0
  claim true_gcd(x, y) <= true_gcd(i * x + j * y, k * x + l * y)

  gcd_divides(x, y)
  gcd_is_greatest(true_gcd(x, y), i * x + j * y, k * x + l * y)
}

pub proof fn gcd_ignores_order(a: Int, b: Int) { claim true_gcd(a, b) == true_gcd(b, a) }

pub proof fn gcd_ignores_signs(a: Int, b: Int) {
  claim true_gcd(a, -b) == true_gcd(a, b)
  claim true_gcd(-a, b) == true_gcd(a, b)
  claim true_gcd(-a, -b) == true_gcd(a, b)

  if a != 0 or b != 0 {
    gcd_of_sums(a, b, 1, 0, 0, -1)
    gcd_of_sums(-a, -b, 1, 0, 0, -1)
  }
}

pub proof fn gcd_ignores_multiples(a: Int, b: Int, k: Int) {
  claim true_gcd(a, k * a + b) == true_gcd(a, b)

  if a != 0 {
    gcd_of_sums(a, b, 1, 0, k, 1)
    gcd_of_sums(a, k * a + b, 1, 0, -k, 1)
  }
}

pub proof fn gcd_with_itself(a: Int) {
  require a > 0
  claim true_gcd(a, a) == a
}

pub proof fn gcd_scales(k: Int, a: Int, b: Int) {
  require k > 0
  decreases max(b, -b)
  claim true_gcd(k * a, k * b) == k * true_gcd(a, b)

  if b != 0 { gcd_scales(k, b, a % b) }
}

// Euclid's lemma: a factor that has nothing in common with `a` makes no difference.
pub proof fn gcd_ignores_coprime(a: Int, b: Int, k: Int) {
  require true_gcd(a, k) == 1
  claim true_gcd(a, b * k) == true_gcd(a, b)

  spec d = true_gcd(a, b * k)
  if a != 0 and b != 0 {
    gcd_of_sums(a, b, 1, 0, 0, k)
    spec size = max(b, -b)
    gcd_divides(a, b * k)
    gcd_is_greatest(d, size * a, size * k)
    gcd_scales(size, a, k)
    gcd_is_greatest(d, a, b)
  }
}

pub proof fn gcd_ignores_twos(a: Int, b: Int, twos: Int) {
  require a % 2 != 0, twos >= 0
  decreases twos
  claim true_gcd(a, b * (1 << twos)) == true_gcd(a, b)

  if twos > 0 {
    gcd_ignores_twos(a, b, twos - 1)
    gcd_ignores_coprime(a, b * (1 << (twos - 1)), 2)
  }
}

// The binary algorithm's first step, which sets aside the twos that x * 2^i and y * 2^j share.
pub proof fn gcd_by_twos(x: Int, i: Int, y: Int, j: Int) {
  require x % 2 != 0, y % 2 != 0, i >= 0, j >= 0
  decreases max(i - j, 0)
  claim true_gcd(x * (1 << i), y * (1 << j)) == (1 << min(i, j)) * true_gcd(x, y)

  if i <= j {
    spec rest = y * (1 << (j - i))
    gcd_scales(1 << i, x, rest)
    gcd_ignores_twos(x, y, j - i)
  } else {
    gcd_by_twos(y, j, x, i)
    gcd_ignores_order(x * (1 << i), y * (1 << j))
  }
}

// What's left of two numbers, once their greatest common divisor is taken out, shares nothing.
pub proof fn rests_are_coprime(a: Int, b: Int, a_rest: Int, b_rest: Int) {
  require b != 0, a_rest * true_gcd(a, b) == a, b_rest * true_gcd(a, b) == b
  claim true_gcd(a_rest, b_rest) == 1
}

pub proof fn factors_are_coprime(a: Int, i: Int, b: Int, j: Int) {
  require true_gcd(a * i, b * j) == 1
  claim true_gcd(a, b) == 1

  gcd_of_sums(a, b, i, 0, 0, j)
}

// Knuth's theorem: a sum over p * q has nothing in common with either of them.
pub proof fn sum_is_coprime(x: Int, p: Int, y: Int, q: Int, shared: Int) {
  spec total = x * q + y * p

  require p > 0, q > 0, shared > 0, true_gcd(p, q) == 1, true_gcd(p, x) == 1, true_gcd(q, y) == 1

  claim true_gcd(total, shared * p * q) == true_gcd(total, shared)

  gcd_ignores_multiples(p, x * q, y)

  // Only x * q could share a factor with p, and neither x nor q does. It's the same for q.
  prove true_gcd(total, p) == 1
  gcd_ignores_order(p, q)
  gcd_ignores_multiples(q, y * p, x)
  gcd_ignores_coprime(total, shared * p, q)
  gcd_ignores_coprime(total, shared, p)
}

pub proof fn products_are_coprime(a: Int, b: Int, c: Int, d: Int) {
  require true_gcd(a, c) == 1, true_gcd(a, d) == 1, true_gcd(b, c) == 1, true_gcd(b, d) == 1
  claim true_gcd(a * b, c * d) == 1

  gcd_ignores_coprime(b, c, d)
  gcd_ignores_order(a, c * d)
  gcd_ignores_coprime(c * d, a, b)
}
