// Why an Odd's greatest common divisor divides both numbers, and why dividing by it is exact.
part of odd

const has_right_inverses: Bool = rows.all_below(row => u64(2 * row + 1) *% small_inverses[row] == 1)

proof fn inverses_are_right() {
  claim every row in 0..rows { u64(2 * row + 1) *% small_inverses[row] == 1 }

  prove has_right_inverses
}

fn entry_divides(row: Int, n: Int) -> Bool {
  require 0 <= row < rows, 0 <= n <= 2 * rows - 2

  found = 2 * Int(small_gcds[row * row + n]) + 1
  (2 * row + 1) % found == 0 and n % found == 0
}

fn row_divides(row: Int) -> Bool {
  require 0 <= row < rows
  claim result == every n in 0..2 * row + 1 { entry_divides(row, n) }

  (2 * row + 1).all_below(n => entry_divides(row, n))
}

const has_dividing_gcds: Bool = Int(rows).all_below(row => row_divides(row))

proof fn gcds_divide(row: Int, n: Int) {
  require 0 <= row < rows, 0 <= n <= 2 * row
  claim row * row + n < rows * rows
  claim is_common_factor(2 * Int(small_gcds[row * row + n]) + 1, 2 * row + 1, n)

  prove has_dividing_gcds
  prove row_divides(row)
}

proof fn seed_has_nine_bits(value: u64) {
  require value % 2 == 1
  claim (1 -% value *% small_inverses[Int(value / 2 % rows)]) % 512 == 0

  inverses_are_right()
}

proof fn newton_step(value: u64, inverse: u64, error: u64, step: Int) {
  require 0 <= step < 3, value *% inverse +% error == 1, error % (1 << (9 << step)) == 0
  claim value *% (inverse *% (1 +% error)) +% error *% error == 1
  claim (error *% error) % (1 << (9 << (step + 1))) == 0

  spec factor = 1 +% error
  spec next = inverse *% factor
  factor_of_sum(
    1 << 64,
    next - inverse * (1 + error),
    value * inverse + error - 1,
    value,
    1 + error,
  )

  spec unit = 1 << (9 << step)
  prove error * error == (error / unit) * (error / unit) * (unit * unit)
  prove (error *% error) % (1 << (9 << (step + 1))) == 0
}

proof fn inverse_is_undone(odd: Odd, n: u64) {
  claim ((n *% odd.inverse) * odd.value) % (1 << 64) == n
}

proof fn inverse_divides(odd: Odd, n: Int) {
  spec inverse = Int.wrap(odd.inverse)
  spec quotient = n / odd.value

  require n % odd.value == 0, Int.min_value() <= n <= Int.max_value()

  claim (n *% inverse) * odd.value == n

  prove ((n *% inverse) - quotient) % (1 << 64) == 0
}

proof fn factor_of_sum(d: Int, a: Int, b: Int, i: Int, j: Int) {
  require is_common_factor(d, a, b)
  claim (i * a + j * b) % d == 0
}

pub proof fn factor_of_factor(d: Int, m: Int, n: Int) {
  require d > 0, m > 0, m % d == 0, n % m == 0
  claim n % d == 0
}

proof fn factor_of_residue(odd: Odd, n: u64, d: Int) {
  claim if is_common_factor(d, odd.value, odd.residue(n)) { n % d == 0 }
}

// Whatever divides x and y divides a and b.
spec fn keeps_factors(x: Int, y: Int, a: Int, b: Int) -> Bool {
  every d: Int { not is_common_factor(d, x, y) or is_common_factor(d, a, b) }
}

proof fn factor_of_shifted(d: Int, n: u64, twos: Int) {
  require d > 0, n > 0, 0 <= twos <= n.trailing_zeros(), (n >> twos) % d == 0
  claim n % d == 0

  prove n == (n >> twos) * (1 << twos)
}

proof fn first_step_keeps_factors(odd: Odd, n: u64) {
  spec rest = odd.residue(n)
  spec nearest = min(rest, odd.value -% rest)

  require rest > 0

  claim keeps_factors(odd.value, odd_part(nearest), odd.value, n)

  prove every d: Int {
    if is_common_factor(d, odd.value, odd_part(nearest)) { n % d == 0 }
  } by {
    factor_of_shifted(d, nearest, nearest.trailing_zeros())
    factor_of_sum(d, odd.value, nearest, 1, -1)
    factor_of_residue(odd, n, d)
  }
}

proof fn step_keeps_factors(x: u64, y: u64, twos: Int, a: Int, b: Int) {
  spec gap = max(x, y) -% min(x, y)

  require x != y, twos == (x -% y).trailing_zeros(), keeps_factors(x, y, a, b)

  claim twos == gap.trailing_zeros()
  claim keeps_factors(min(x, y), gap >> twos, a, b)

  prove twos == gap.trailing_zeros() by bits
  prove every d: Int {
    if is_common_factor(d, min(x, y), gap >> twos) { is_common_factor(d, x, y) }
  } by {
    factor_of_shifted(d, gap, twos)
    factor_of_sum(d, min(x, y), gap, 1, 1)
  }
}

// A factor of a number's odd part still divides it after some of its twos are shifted out.
pub proof fn divides_shifted(n: Int, twos: Int, d: Int) {
  require 0 < n <= Int.max_value(),
    0 <= twos <= n.trailing_zeros(),
    d > 0,
    odd_part(u64(n)) % d == 0
  claim n >> twos > 0 and (n >> twos) % d == 0

  spec all = u64(n).trailing_zeros()
  spec part = Int(odd_part(u64(n)))
  prove all == n.trailing_zeros()
  prove n == part * (1 << all)
  shift_of_sum(all - twos, twos)
  prove n >> twos == part * (1 << (all - twos))
}
