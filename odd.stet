// Odd numbers as divisors, with no division instruction. The binary algorithm takes the twos out by
// shifting, so these are all that it has left to work on.
part proofs/odd

import ./divisors { true_gcd }
import ./words { gcd, magnitude }

// The binary algorithm's answers are kept in a table for the odd numbers below this. It takes
// 64 KB, and each doubling of the limit would make it four times as large.
const small_limit = 512
const rows = small_limit / 2

// An odd number, and its inverse modulo 2^64. Multiplying by that divides any multiple exactly.
pub type Odd { pub readonly value: u64, inverse: u64 }
  claim is_odd_word(@value) and @value *% @inverse == 1

pub spec fn is_odd_word(n: Int) -> Bool { 0 < n < 1 << 63 and n % 2 == 1 }

// The odd number 2 * i + 1 has its inverse at i.
const small_inverses: [u64; rows] = list_inverses()

fn list_inverses() -> [u64; rows] {
  var inverses = [u64(0); rows]
  for row in 0..rows {
    // An odd number is its own inverse to three bits, and each of Newton's steps doubles that.
    value = u64(2 * row + 1)
    inverses[row] = value
    for _ in 0..5 { inverses[row] *%= 2 -% value *% inverses[row] }
  }

  inverses
}

// The odd number 2 * i + 1 has a row that starts at i * i, with its greatest common divisor with
// each number below it. Those are odd too, so they're halved to fit a byte.
type GcdTable { halves: [u8; rows * rows] }
  claim has_rows(@halves, rows)

spec fn has_rows(halves: [u8], count: Int) -> Bool {
  every row in 0..count {
    every n in 0..2 * row + 1 { has_gcd(halves, row, n) }
  }
}

spec fn has_gcd(halves: [u8], row: Int, n: Int) -> Bool {
  halves.get(row * row + n) is some(half) and 2 * half + 1 == true_gcd(n, 2 * row + 1)
}

const small_gcds: GcdTable = list_gcds()

fn list_gcds() -> GcdTable {
  var halves = [u8(0); rows * rows]
  for row in 0..rows {
    for n in 0..2 * row + 1 {
      // The earlier rows are right, and so is this one so far.
      invariant has_rows(halves, row)
      invariant every done in 0..n { has_gcd(halves, row, done) }

      proof divisors.gcd_divides(n, 2 * row + 1)
      prove true_gcd(n, 2 * row + 1) % 2 == 1
      prove every earlier in 0..row { earlier * earlier + 2 * earlier < row * row }
      halves[row * row + n] = u8(gcd(u64(n), u64(2 * row + 1)) / 2)
    }
  }

  GcdTable { halves }
}

pub type Twos = Int where 0 <= it < 64

// Returns how many times both numbers can be halved.
pub fn shared_twos(a: Int, b: Int) -> Twos {
  require b != 0
  claim result == min(a.trailing_zeros(), b.trailing_zeros())

  (a | b).trailing_zeros()
}

pub inline fn odd_part(n: u64) -> u64 {
  require n > 0
  claim result % 2 == 1 and result <= n
  claim n == result * (1 << n.trailing_zeros())

  n >> n.trailing_zeros()
}

pub inline fn Odd.new(value: u64) -> Odd {
  proved require is_odd_word(value)
  claim result.value == value

  proof seed_has_nine_bits(value)

  // The table gives the inverse's low 9 bits. These are Newton's steps again, arranged so that the
  // two products in each can run at once.
  var inverse = small_inverses[Int(value / 2 % rows)]
  var error = 1 -% value *% inverse
  for step in 0..3 {
    // Each step squares the error, which doubles the zeros that it ends in: 9, 18, 36 and 72.
    invariant value *% inverse +% error == 1 and error % (1 << (9 << step)) == 0

    proof newton_step(value, inverse, error, step)
    (inverse, error) = (inverse *% (1 +% error), error *% error)
  }

  Odd { value, inverse }
}

// Returns none if the number is too large for the tables.
pub inline fn Odd.small(value: u64) -> Odd? {
  proved require value % 2 == 1
  claim (result is not none) == (value < small_limit)
  claim if result is some(small) { small.value == value }

  if value < small_limit { Odd { value, inverse: small_inverses[Int(value / 2)] } } else { none }
}

// Returns a number below this one that shares the same factors with it as n does, which is
// -n / 2^64 modulo this. That's 64 of the binary algorithm's subtractions and halvings at once.
inline fn Odd.residue(self, n: u64) -> u64 {
  claim result < @value
  claim Int(n) == Int(n *% @inverse) * @value - result * (1 << 64)

  proof inverse_is_undone(self, n)
  (n *% @inverse).mul_high(@value)
}

pub inline fn Odd.divides(self, n: u64) -> Bool {
  claim result == (true_gcd(@value, n) == @value)

  proof residue_keeps_gcd(self, n)
  @residue(n) == 0
}

// Returns the greatest common divisor with n, for an Odd that's small.
pub inline fn Odd.small_gcd(self, n: u64) -> Odd {
  require @value < small_limit
  claim result.value == true_gcd(@value, n)

  proof gcds_are_right(Int(@value / 2), Int(@residue(n)))
  proof residue_keeps_gcd(self, n)
  row = @value / 2
  half = small_gcds.halves[Int(row * row + @residue(n))]
  Odd { value: 2 * u64(half) + 1, inverse: small_inverses[half] }
}

// Returns the greatest common divisor with n. The binary loop only runs until the table can finish.
// It's tuned for sums: it never divides, and its answer has the inverse to cancel by. For two plain
// words, which may be even or too large for an Odd, call `words.gcd`.
pub inline fn Odd.gcd(self, n: u64) -> Odd {
  claim terminates
  claim result.value == true_gcd(@value, n)

  rest = @residue(n)
  proof residue_keeps_gcd(self, n)
  if rest == 0 { return self }

  var x = @value, y = odd_part(min(rest, @value - rest))
  proof first_step_keeps_gcd(@value, rest)
  loop {
    // Halving the gap between two odd numbers loses no factor that they share.
    invariant is_odd_word(x) and is_odd_word(y)

    // So the loop ends with the answer for the two numbers that it was given.
    invariant true_gcd(x, y) == true_gcd(@value, n)
    decreases max(x, y)

    proof divisors.gcd_ignores_order(x, y)
    proof divisors.gcd_with_itself(x)
    if Odd.small(y) is some(small) { return small.small_gcd(x) }
    if x == y { return Odd(x) }
    twos = (x -% y).trailing_zeros()
    proof words.step_keeps_gcd(x, y, twos)
    (x, y) = (min(x, y), (max(x, y) - min(x, y)) >> twos)
  }
}

pub inline fn Odd.wide_gcd(self, n: i128) -> Odd {
  claim result.value == true_gcd(@value, n)

  // The low word is -2^64 times its residue, so that can be taken from the high word instead.
  short = if Int.of(n) is some(word) {
    magnitude(word)
  } else {
    u64(((n >> 64) - @residue(u64.wrap(n))).abs())
  }

  proof divisors.gcd_ignores_signs(@value, n)
  proof high_word_keeps_gcd(self, n)
  @gcd(short)
}

// Returns n divided by this, which has to be one of its factors.
pub inline fn Odd.divide(self, n: Int) -> Int {
  claim if n % @value == 0 { result * @value == n }

  proof if n % @value == 0 { inverse_divides(self, n) }
  n *% Int.wrap(@inverse)
}

pub inline fn Odd.divide_magnitude(self, n: u64) -> u64 {
  claim if n % @value == 0 { result * @value == n }

  proof if n % @value == 0 { inverse_divides_magnitude(self, n) }
  n *% @inverse
}

// Divides a multiple that has two words, and returns none if the quotient doesn't fit in one.
pub inline fn Odd.divide_wide(self, n: i128) -> Int? {
  claim if result is some(exact) { exact * @value == n }
  claim if n % @value == 0 and Int.min_value() <= n / @value <= Int.max_value() {
    result is not none
  }

  proof if n % @value == 0 { inverse_divides_wide(self, n) }
  quotient = @divide(Int.wrap(n))
  if i128(quotient) * @value == n { quotient } else { none }
}

// A common factor, as the twos to shift out and the odd number that's left.
pub type Factor { twos: Twos, odd: Odd }

pub spec fn Factor.value(self) -> Int {
  opaque

  claim result > 0

  (1 << @twos) * @odd.value
}

// Returns the greatest common divisor of two positive numbers.
pub inline fn common_factor(a: Int, b: Int) -> Factor {
  require a > 0, b > 0
  claim result.value() == true_gcd(a, b)

  proof gcd_by_odd_parts(a, b)
  a_odd = odd_part(u64(a))
  b_odd = odd_part(u64(b))
  Factor { odd: Odd(min(a_odd, b_odd)).gcd(max(a_odd, b_odd)), twos: shared_twos(a, b) }
}

// Returns the greatest common divisor, or none unless a or b has an odd part that's small. It tries
// b first, so pass a ratio's part there, and the compiler can use what it knows of it.
pub inline fn small_common_factor(a: Int, b: Int) -> Factor? {
  claim if result is some(factor) { factor.value() == true_gcd(a, b) }

  proof divisors.gcd_ignores_order(a, b)
  if b == 1 { return Factor { twos: 0, odd: Odd { value: 1, inverse: 1 } } }
  small_factor_of(b, a) else small_factor_of(a, b)
}

inline fn small_factor_of(n: Int, other: Int) -> Factor? {
  claim if result is some(factor) { factor.value() == true_gcd(n, other) }

  if n == 0 { return none }
  proof gcd_by_odd_part(n, other)
  small = try Odd.small(odd_part(magnitude(n)))
  Factor { twos: shared_twos(other, n), odd: small.small_gcd(magnitude(other)) }
}

// Returns n divided by this, which has to be one of its factors.
pub inline fn Factor.divide(self, n: Int) -> Int {
  claim if n % @value() == 0 { result * @value() == n }

  proof if n % @value() == 0 { divides_in_two_steps(n, @twos, @odd) }
  @odd.divide(n >> @twos)
}

// Returns the greatest common divisor with a number that has two words.
pub inline fn Factor.wide_gcd(self, n: i128) -> Factor {
  claim result.value() == true_gcd(@value(), n)

  proof gcd_with_wide(@odd.value, @twos, n)
  Factor { odd: @odd.wide_gcd(n), twos: min(@twos, Int.wrap(n).trailing_zeros()) }
}

// Divides a multiple that has two words, and returns none if the quotient doesn't fit in one.
pub inline fn Factor.divide_wide(self, n: i128) -> Int? {
  spec quotient = n / @value()

  proved require n % @value() == 0
  claim if result is some(exact) { exact == quotient }
  claim (result is not none) == (Int.min_value() <= quotient <= Int.max_value())

  proof wide_divides_in_two_steps(n, @twos, @odd.value)
  @odd.divide_wide(n >> @twos)
}
