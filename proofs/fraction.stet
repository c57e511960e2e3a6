// Why each operation's way of canceling leaves the exact answer.
part of fraction

// Dividing top and bottom by the same factor leaves n / d, which has the same value.
proof fn canceling(top: Int, bottom: Int, factor: Int, n: Int, d: Int) {
  require n * factor == top, d * factor == bottom
  claim n * bottom == top * d
}

proof fn magnitudes_cancel(top: Int, bottom: Int) {
  spec shared = true_gcd(max(top, -top), max(bottom, -bottom))
  spec size = max(top, -top) / shared
  spec n = if (top < 0) != (bottom < 0) { -size } else { size }
  spec d = max(bottom, -bottom) / shared

  require bottom != 0

  claim n * bottom == top * d

  divisors.gcd_divides(max(top, -top), max(bottom, -bottom))
  canceling(top, bottom, if bottom < 0 { -shared } else { shared }, n, d)
}

// The last four are what's left of a's parts, and of top and bottom, after canceling crosswise.
proof fn crosswise(a: Fraction, top: Int, bottom: Int, a_n: Int, a_d: Int, b_n: Int, b_d: Int) {
  spec falling = true_gcd(a.numerator, bottom)
  spec rising = true_gcd(a.denominator, top)

  require bottom > 0
  require a_n * falling == a.numerator, b_d * falling == bottom
  require a_d * rising == a.denominator, b_n * rising == top

  claim (a_n * b_n) * (a.denominator * bottom) == (a.numerator * top) * (a_d * b_d)

  canceling(a.numerator * top, a.denominator * bottom, falling * rising, a_n * b_n, a_d * b_d)
}

proof fn magnitudes_cancel_crosswise(a: Fraction, negates: Bool, top: Int, bottom: Int) {
  spec signed_top = if negates { -top } else { top }
  spec own_top = max(a.numerator, -a.numerator)
  spec falling = true_gcd(own_top, bottom)
  spec rising = true_gcd(top, a.denominator)
  spec size = (own_top / falling) * (top / rising)
  spec n = if (a.numerator < 0) != negates { -size } else { size }
  spec d = (a.denominator / rising) * (bottom / falling)

  require top >= 0, bottom > 0

  claim n * (a.denominator * bottom) == (a.numerator * signed_top) * d

  divisors.gcd_divides(own_top, bottom)
  divisors.gcd_divides(top, a.denominator)
  divisors.gcd_ignores_signs(a.numerator, bottom)
  divisors.gcd_ignores_signs(a.denominator, top)
  divisors.gcd_ignores_order(a.denominator, top)
  crosswise(
    a,
    signed_top,
    bottom,
    if a.numerator < 0 { -(own_top / falling) } else { own_top / falling },
    a.denominator / rising,
    if negates { -(top / rising) } else { top / rising },
    bottom / falling,
  )
}
