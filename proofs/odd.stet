// Why an Odd's greatest common divisor is the true one, and why dividing by it is exact.
part of odd

const has_right_inverses: Bool = rows.all_below(row => u64(2 * row + 1) *% small_inverses[row] == 1)

proof fn inverses_are_right() {
  claim every row in 0..rows { u64(2 * row + 1) *% small_inverses[row] == 1 }

  prove has_right_inverses
}

proof fn gcds_are_right(row: Int, n: Int) {
  require 0 <= row < rows, 0 <= n <= 2 * row
  claim row * row + n < rows * rows
  claim 2 * Int(small_gcds.halves[row * row + n]) + 1 == true_gcd(2 * row + 1, n)

  prove has_gcd(small_gcds.halves, row, n)
}

proof fn seed_has_nine_bits(value: u64) {
  require value % 2 == 1
  claim (1 -% value *% small_inverses[Int(value / 2 % rows)]) % 512 == 0

  inverses_are_right()
}

proof fn newton_step(value: u64, inverse: u64, error: u64, step: Int) {
  require 0 <= step < 3, value *% inverse +% error == 1, error % (1 << (9 << step)) == 0
  claim value *% (inverse *% (1 +% error)) +% error *% error == 1
  claim (error *% error) % (1 << (9 << (step + 1))) == 0

  spec factor = 1 +% error
  spec next = inverse *% factor
  divisors.factor_of_sum(
    1 << 64,
    next - inverse * (1 + error),
    value * inverse + error - 1,
    value,
    1 + error,
  )

  spec unit = 1 << (9 << step)
  prove error * error == (error / unit) * (error / unit) * (unit * unit)
  prove (error *% error) % (1 << (9 << (step + 1))) == 0
}

proof fn inverse_is_undone(odd: Odd, n: u64) {
  claim ((n *% odd.inverse) * odd.value) % (1 << 64) == n
}

proof fn inverse_divides(odd: Odd, n: Int) {
  spec inverse = Int.wrap(odd.inverse)
  spec quotient = n / odd.value

  require n % odd.value == 0, Int.min_value() <= n <= Int.max_value()

  claim (n *% inverse) * odd.value == n

  prove ((n *% inverse) - quotient) % (1 << 64) == 0
}

proof fn inverse_divides_magnitude(odd: Odd, n: u64) {
  require n % odd.value == 0
  claim (n *% odd.inverse) * odd.value == n

  prove ((n *% odd.inverse) - n / odd.value) % (1 << 64) == 0
}

// The low word of a multiple is enough to find the low word of its quotient.
proof fn inverse_divides_wide(odd: Odd, n: i128) {
  spec quotient = n / odd.value
  spec found = Int.wrap(n) *% Int.wrap(odd.inverse)

  require n % odd.value == 0

  claim (found - quotient) % (1 << 64) == 0
}

// A multiple of d * 2^twos can be shifted first, and then divided.
proof fn wide_divides_in_two_steps(n: Int, twos: Twos, d: Int) {
  spec quotient = n / ((1 << twos) * d)

  require d > 0, n % ((1 << twos) * d) == 0

  claim (n >> twos) % d == 0 and (n >> twos) / d == quotient
  claim quotient * ((1 << twos) * d) == n
}

proof fn divides_in_two_steps(n: Int, twos: Twos, odd: Odd) {
  require Int.min_value() <= n <= Int.max_value(), n % ((1 << twos) * odd.value) == 0
  claim odd.divide(n >> twos) * ((1 << twos) * odd.value) == n

  wide_divides_in_two_steps(n, twos, odd.value)
}

pub proof fn divides_in_three_steps(n: Int, twos: Twos, first: Odd, second: Odd) {
  spec factor = (1 << twos) * first.value * second.value

  require Int.min_value() <= n <= Int.max_value(), n % factor == 0

  claim second.divide(first.divide(n >> twos)) * factor == n

  divides_in_two_steps(n, twos, first)
  prove first.divide(n >> twos) == n / factor * second.value
}

proof fn residue_keeps_gcd(odd: Odd, n: u64) {
  spec rest = odd.residue(n)
  claim true_gcd(odd.value, rest) == true_gcd(odd.value, n)
  claim (rest == 0) == (true_gcd(odd.value, n) == odd.value)

  divisors.gcd_ignores_multiples(odd.value, -rest * (1 << 64), n *% odd.inverse)
  divisors.gcd_ignores_twos(odd.value, -rest, 64)
  divisors.gcd_ignores_signs(odd.value, rest)
  divisors.gcd_with_zero(odd.value)
  divisors.gcd_divides(odd.value, rest)
}

proof fn first_step_keeps_gcd(value: u64, rest: u64) {
  spec nearest = min(rest, value -% rest)

  require value % 2 == 1, 0 < rest < value

  claim true_gcd(value, odd_part(nearest)) == true_gcd(value, rest)

  divisors.gcd_ignores_twos(value, odd_part(nearest), nearest.trailing_zeros())
  divisors.gcd_ignores_multiples(value, -rest, 1)
  divisors.gcd_ignores_signs(value, rest)
}

proof fn high_word_keeps_gcd(odd: Odd, n: i128) {
  spec low = u64.wrap(n)
  spec short = (n >> 64) - odd.residue(low)
  claim true_gcd(odd.value, max(short, -short)) == true_gcd(odd.value, n)

  divisors.gcd_ignores_multiples(odd.value, short * (1 << 64), low *% odd.inverse)
  divisors.gcd_ignores_twos(odd.value, short, 64)
  divisors.gcd_ignores_signs(odd.value, short)
}

proof fn magnitude_keeps_twos(n: Int) {
  require Int.min_value() <= n <= Int.max_value()
  claim magnitude(n).trailing_zeros() == n.trailing_zeros()
}

// A greatest common divisor is the twos that are shared, times what's shared with an odd part.
pub proof fn gcd_by_odd_part(n: Int, other: Int) {
  spec part = odd_part(magnitude(n))

  require n != 0, Int.min_value() <= min(n, other), max(n, other) <= Int.max_value()

  claim true_gcd(n, other) == (1 << shared_twos(other, n)) * true_gcd(part, magnitude(other))

  magnitude_keeps_twos(n)
  divisors.gcd_ignores_signs(n, other)
  if other != 0 {
    spec other_part = odd_part(magnitude(other))
    divisors.gcd_by_twos(part, n.trailing_zeros(), other_part, other.trailing_zeros())
    divisors.gcd_ignores_twos(part, other_part, other.trailing_zeros())
  }
}

proof fn gcd_by_odd_parts(a: Int, b: Int) {
  spec x = odd_part(u64(a))
  spec y = odd_part(u64(b))

  require 0 < a <= Int.max_value(), 0 < b <= Int.max_value()

  claim true_gcd(a, b) == (1 << shared_twos(a, b)) * true_gcd(min(x, y), max(x, y))

  gcd_by_odd_part(a, b)
  divisors.gcd_ignores_twos(x, y, u64(b).trailing_zeros())
  divisors.gcd_ignores_order(x, y)
}

pub proof fn gcd_with_power_of_two(a: Int, b: Int) {
  require Int.min_value() <= a <= Int.max_value(), 0 < b <= Int.max_value()
  require a.is_power_of_two() or b.is_power_of_two()
  claim true_gcd(a, b) == 1 << shared_twos(a, b)

  spec power = if b.is_power_of_two() { b } else { a }
  spec other = if b.is_power_of_two() { a } else { b }
  magnitude_keeps_twos(power)
  prove odd_part(magnitude(power)) == 1
  gcd_by_odd_part(power, other)
  divisors.gcd_ignores_order(a, b)
  divisors.gcd_divides(1, magnitude(other))
}

// The low word of n is enough to count the twos that it shares with odd * 2^most.
proof fn gcd_with_wide(odd: Int, most: Twos, n: i128) {
  spec twos = min(most, Int.wrap(n).trailing_zeros())

  require odd % 2 == 1

  claim true_gcd((1 << most) * odd, n) == (1 << twos) * true_gcd(odd, n)

  spec rest = n >> twos
  spec left = odd * (1 << (most - twos))

  // Once the shared twos are out, one of the two numbers is odd.
  prove n == (1 << twos) * rest and (twos == most or rest % 2 != 0)
  divisors.gcd_scales(1 << twos, left, rest)
  divisors.gcd_ignores_twos(odd, rest, twos)
  if twos < most { divisors.gcd_by_twos(odd, most - twos, rest, 0) }

  // So the twos that the other has left make no difference.
  prove true_gcd(left, rest) == true_gcd(odd, n)
}

proof fn odd_part_is_unique(x: Int, i: Int, y: Int, j: Int) {
  require x > 0, y > 0, x % 2 == 1, y % 2 == 1, i >= 0, j >= 0, x * (1 << i) == y * (1 << j)
  claim x == y

  divisors.gcd_ignores_twos(x, x, i)
  divisors.gcd_ignores_twos(x, y, j)
  divisors.gcd_ignores_twos(y, x, i)
  divisors.gcd_ignores_twos(y, y, j)
  divisors.gcd_with_itself(x)
  divisors.gcd_with_itself(y)
}

pub proof fn odd_part_of_product(a: u64, b: u64, product: u64) {
  spec both = odd_part(a) * odd_part(b)

  require a > 0, b > 0, product == a * b

  claim odd_part(product) == both

  spec twos = a.trailing_zeros() + b.trailing_zeros()
  shift_of_sum(a.trailing_zeros(), b.trailing_zeros())
  odd_part_is_unique(odd_part(product), product.trailing_zeros(), both, twos)
}
