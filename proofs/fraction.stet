// Why each operation's way of canceling leaves the exact answer, in lowest terms, and why
// no other fraction could hold an answer that overflows.
part of fraction

// n / d is top / bottom in lowest terms, whether or not n and d fit in words.
internal spec fn is_reduced(top: Int, bottom: Int, n: Int, d: Int) -> Bool {
  d > 0 and true_gcd(n, d) == 1 and n * bottom == top * d
}

// Dividing top and bottom by their greatest common divisor, with bottom's sign, reduces them.
proof fn canceling(top: Int, bottom: Int, factor: Int, n: Int, d: Int) {
  require bottom != 0,
    factor == if bottom < 0 { -true_gcd(top, bottom) } else { true_gcd(top, bottom) }
  require n * factor == top, d * factor == bottom
  claim is_reduced(top, bottom, n, d)

  if bottom < 0 {
    divisors.rests_are_coprime(top, bottom, -n, -d)
    divisors.gcd_ignores_signs(n, d)
  } else {
    divisors.rests_are_coprime(top, bottom, n, d)
  }
}

// Any other way to write a reduced fraction has both of its parts multiplied by a whole number.
internal proof fn is_multiple_of_reduced(top: Int, bottom: Int, n: Int, d: Int) {
  spec factor = true_gcd(top, bottom)

  require bottom > 0, is_reduced(top, bottom, n, d)

  claim top == factor * n and bottom == factor * d

  divisors.gcd_scales(d, top, bottom)
  divisors.gcd_scales(bottom, n, d)
}

// So if the reduced fraction doesn't fit, no way to write it does.
proof fn fits_only_if_reduced_does(top: Int, bottom: Int, n: Int, d: Int) {
  require bottom != 0, is_reduced(top, bottom, n, d)
  claim if fits(top, bottom) { is_in_words(n, d) }

  prove every x: Int {
    every y: Int {
      if y > 0 and x * bottom == top * y { is_in_words(n, d) }
    }
  } by {
    is_multiple_of_reduced(x, y, n, d)
  }
}

spec fn is_in_words(n: Int, d: Int) -> Bool {
  Int.min_value() <= n <= Int.max_value() and d <= Int.max_value()
}

proof fn magnitudes_cancel(top: Int, bottom: Int) {
  spec shared = true_gcd(max(top, -top), max(bottom, -bottom))
  spec size = max(top, -top) / shared
  spec n = if (top < 0) != (bottom < 0) { -size } else { size }
  spec d = max(bottom, -bottom) / shared

  require bottom != 0

  claim is_reduced(top, bottom, n, d)
  claim if fits(top, bottom) { is_in_words(n, d) }

  divisors.gcd_ignores_signs(top, bottom)
  divisors.gcd_divides(max(top, -top), max(bottom, -bottom))
  canceling(top, bottom, if bottom < 0 { -shared } else { shared }, n, d)
  fits_only_if_reduced_does(top, bottom, n, d)
}

// Top shares the same factors with bottom as its remainder does.
proof fn remainder_cancels(top: Int, bottom: Int, whole: Int, rest: Int) {
  spec shared = true_gcd(rest, bottom)

  require bottom > 0, top == whole * bottom + rest

  claim is_reduced(top, bottom, top / shared, bottom / shared)
  claim if fits(top, bottom) { is_in_words(top / shared, bottom / shared) }

  divisors.gcd_ignores_multiples(bottom, rest, whole)
  divisors.gcd_ignores_order(rest, bottom)
  divisors.gcd_divides(top, bottom)
  canceling(top, bottom, shared, top / shared, bottom / shared)
  fits_only_if_reduced_does(top, bottom, top / shared, bottom / shared)
}

// The last four are what's left of a's parts, and of top and bottom, after canceling crosswise.
proof fn crosswise(a: Fraction, top: Int, bottom: Int, a_n: Int, a_d: Int, b_n: Int, b_d: Int) {
  spec falling = true_gcd(a.numerator, bottom)
  spec rising = true_gcd(a.denominator, top)

  require bottom > 0, true_gcd(top, bottom) == 1
  require a_n * falling == a.numerator, b_d * falling == bottom
  require a_d * rising == a.denominator, b_n * rising == top

  claim is_reduced(a.numerator * top, a.denominator * bottom, a_n * b_n, a_d * b_d)

  divisors.factors_are_coprime(a_n, falling, a_d, rising)
  divisors.factors_are_coprime(b_n, rising, b_d, falling)
  divisors.rests_are_coprime(a.numerator, bottom, a_n, b_d)
  divisors.gcd_ignores_order(a.denominator, top)
  divisors.rests_are_coprime(top, a.denominator, b_n, a_d)
  divisors.products_are_coprime(a_n, b_n, a_d, b_d)
}

proof fn magnitudes_cancel_crosswise(a: Fraction, negates: Bool, top: Int, bottom: Int) {
  spec signed_top = if negates { -top } else { top }
  spec own_top = max(a.numerator, -a.numerator)
  spec falling = true_gcd(own_top, bottom)
  spec rising = true_gcd(top, a.denominator)
  spec size = (own_top / falling) * (top / rising)
  spec n = if (a.numerator < 0) != negates { -size } else { size }
  spec d = (a.denominator / rising) * (bottom / falling)

  require top >= 0, bottom > 0, true_gcd(top, bottom) == 1

  claim is_reduced(a.numerator * signed_top, a.denominator * bottom, n, d)
  claim if fits(a.numerator * signed_top, a.denominator * bottom) { is_in_words(n, d) }

  divisors.gcd_ignores_signs(top, bottom)
  divisors.gcd_divides(own_top, bottom)
  divisors.gcd_ignores_signs(a.numerator, bottom)
  divisors.gcd_ignores_signs(a.denominator, top)
  divisors.gcd_ignores_order(a.denominator, top)
  crosswise(
    a,
    signed_top,
    bottom,
    if a.numerator < 0 { -(own_top / falling) } else { own_top / falling },
    a.denominator / rising,
    if negates { -(top / rising) } else { top / rising },
    bottom / falling,
  )
  fits_only_if_reduced_does(a.numerator * signed_top, a.denominator * bottom, n, d)
}

// The numerator of a + b, or of a - b, over the product of their denominators.
spec fn cross_sum(a: Fraction, b: Fraction, subtracts: Bool) -> Int {
  a.numerator * b.denominator + (if subtracts { -b.numerator } else { b.numerator }) * a.denominator
}

// A factor of a fraction's denominator has nothing in common with its numerator, of either sign.
proof fn is_coprime_to_numerator(a: Fraction, factor: Int, rest: Int) {
  require factor * rest == a.denominator
  claim true_gcd(factor, a.numerator) == 1 and true_gcd(factor, -a.numerator) == 1

  divisors.factors_are_coprime(a.numerator, 1, factor, rest)
  divisors.gcd_ignores_order(a.numerator, factor)
  divisors.gcd_ignores_signs(factor, a.numerator)
}

// This is general_sum's reasoning. The total cancels to n, and b's denominator to b_left.
proof fn sum_cancels_by_denominators(
  a: Fraction,
  b: Fraction,
  subtracts: Bool,
  a_rest: Int,
  b_rest: Int,
  total: Int,
  n: Int,
  b_left: Int,
) {
  spec common = true_gcd(a.denominator, b.denominator)
  spec cancels = true_gcd(common, total)
  spec added = if subtracts { -b.numerator } else { b.numerator }

  require a_rest * common == a.denominator, b_rest * common == b.denominator
  require total == a.numerator * b_rest + added * a_rest
  require n * cancels == total, b_left * cancels == b.denominator

  claim b_left > 0
  claim is_reduced(cross_sum(a, b, subtracts), a.denominator * b.denominator, n, b_left * a_rest)

  divisors.rests_are_coprime(a.denominator, b.denominator, a_rest, b_rest)
  is_coprime_to_numerator(a, a_rest, common)
  is_coprime_to_numerator(b, b_rest, common)
  divisors.sum_is_coprime(a.numerator, a_rest, added, b_rest, common)
  divisors.gcd_ignores_order(common, total)
  spec least = common * a_rest * b_rest
  canceling(total, least, cancels, n, b_left * a_rest)
}

// This is quick_sum's reasoning, which is Knuth's again, but on the odd parts of the denominators.
proof fn sum_cancels_by_odd_parts(
  a: Fraction,
  b: Fraction,
  subtracts: Bool,
  top: Int,
  bottom: Int,
  shared: Int,
) {
  spec a_odd = odd_part(u64(a.denominator))
  spec b_odd = odd_part(u64(b.denominator))

  require shared == true_gcd(a_odd, b_odd)
  require top == cross_sum(a, b, subtracts), Int.min_value() <= top <= Int.max_value()
  require bottom == a.denominator * b.denominator, bottom <= Int.max_value()

  claim magnitude(top) % shared == 0
  claim true_gcd(top, bottom)
    == (1 << shared_twos(top, bottom)) * shared * true_gcd(shared, magnitude(top) / shared)

  spec a_twos = u64(a.denominator).trailing_zeros()
  spec b_twos = u64(b.denominator).trailing_zeros()
  spec added = if subtracts { -b.numerator } else { b.numerator }
  divisors.gcd_divides(a_odd, b_odd)
  spec p = a_odd / shared
  spec q = b_odd / shared
  spec x = a.numerator * (1 << b_twos)
  spec y = added * (1 << a_twos)
  spec total = x * q + y * p
  prove top == shared * total

  divisors.rests_are_coprime(a_odd, b_odd, p, q)
  is_coprime_to_numerator(a, p, shared * (1 << a_twos))
  is_coprime_to_numerator(b, q, shared * (1 << b_twos))
  divisors.gcd_ignores_twos(p, a.numerator, b_twos)
  divisors.sum_is_coprime(x, p, y, q, shared)
  divisors.gcd_scales(shared, total, shared * p * q)
  prove true_gcd(top, a_odd * b_odd) == shared * true_gcd(total, shared)

  prove magnitude(top) == shared * max(total, -total)
  prove magnitude(top) / shared == max(total, -total)
  divisors.gcd_ignores_order(total, shared)
  divisors.gcd_ignores_signs(shared, total)
  odd.odd_part_of_product(u64(a.denominator), u64(b.denominator), u64(bottom))
  odd.gcd_by_odd_part(bottom, top)
  divisors.gcd_ignores_signs(a_odd * b_odd, top)
  prove true_gcd(top, bottom) == (1 << shared_twos(top, bottom)) * true_gcd(top, a_odd * b_odd)
}
