// Exact fractions in two words, for note lengths and positions that mustn't drift off the barline.
//
// Each operation gives the exact answer in lowest terms, or fails. It fails with :overflow only if
// that reduced answer doesn't fit, and never because of a value along the way.
//
// An operation first tries a `quick_` function, which is inlined and has no loop. If that returns
// none, a `general_` one takes over, and only those report an overflow. The quick ones test that a
// denominator is positive, though it always is, so that no caller has to prove it again.

pub module

part proofs/fraction

must not panic

import ./divisors { true_gcd }
import ./odd { Odd, Twos, common_factor, odd_part, shared_twos, small_common_factor }
import ./words { Magnitude, gcd, magnitude, rounded_share, rounds_to, wide_product }

pub type Denominator = Int where it > 0

// Always in lowest terms, so `==` compares by value, and a Fraction can be a Map's key.
pub type Fraction { pub readonly numerator: Int, pub readonly denominator: Denominator }
  claim true_gcd(@numerator, @denominator) == 1

// It mustn't be made Ordered, as `<` would go field by field, and put 1/2 before 1/3.
Fraction is Equal

// Prints as "-3/4", or as "2" if it's a whole number.
Fraction is Shown {
  fn text(self) -> Text {
    if @denominator == 1 { "{@numerator}" } else { "{@numerator}/{@denominator}" }
  }
}

pub type Error = overflow | division_by_zero

Error is Shown {
  fn text(self) -> Text {
    match self {
      :overflow => "the fraction doesn't fit in 64 bits, even in lowest terms"
      :division_by_zero => "division by zero"
    }
  }
}

// It has the value top / bottom. A claim's arithmetic is exact, so those can be of any size.
pub spec fn Fraction.is_exactly(self, top: Int, bottom: Int) -> Bool {
  bottom != 0 and @numerator * bottom == top * @denominator
}

// Some pair of words has the value top / bottom, in lowest terms or not. `any` only covers 64 bits.
pub spec fn fits(top: Int, bottom: Int) -> Bool {
  opaque

  any n: Int {
    any d: Int { d > 0 and n * bottom == top * d }
  }
}

// To show that an operation won't overflow, give this any two words that have the answer's value.
pub proof fn fits_as(top: Int, bottom: Int, n: Int, d: Int) {
  require Int.min_value() <= n <= Int.max_value(), 0 < d <= Int.max_value(), n * bottom == top * d
  claim fits(top, bottom)
}

// Lowest terms, without the word gcd: no number above 1 divides both parts.
pub proof fn is_in_lowest_terms(a: Fraction) {
  claim every d: Int {
    if d > 1 { a.numerator % d != 0 or a.denominator % d != 0 }
  }

  prove every d: Int {
    if divisors.is_common_factor(d, a.numerator, a.denominator) { d <= 1 }
  } by {
    divisors.gcd_is_greatest(d, a.numerator, a.denominator)
  }
}

// Two fractions have the same value only if they look identical, so `==` goes by value.
pub proof fn equal_values_look_identical(a: Fraction, b: Fraction) {
  claim (a == b) == a.is_exactly(b.numerator, b.denominator)

  if a.is_exactly(b.numerator, b.denominator) {
    is_multiple_of_reduced(b.numerator, b.denominator, a.numerator, a.denominator)
  }
}

pub const zero: Fraction = Fraction.whole(0)
pub const one: Fraction = Fraction.whole(1)

pub fn Fraction.whole(n: Int) -> Fraction {
  claim never allocates
  claim result.numerator == n and result.denominator == 1

  Fraction { numerator: n, denominator: 1 }
}

// Returns numerator / denominator in lowest terms. Either may be negative. `Fraction(3, 4)` is
// short for this.
pub inline fn Fraction.new(numerator: Int, denominator: Int) -> Fraction fails Error {
  claim never allocates
  claim terminates
  claim (fails :division_by_zero) == (denominator == 0)
  claim if denominator > 0 { succeeds }
  claim if succeeds { result.is_exactly(numerator, denominator) }
  claim if fails :overflow { not fits(numerator, denominator) }

  if denominator == 0 { fail :division_by_zero }
  quick_new(numerator, denominator) else general_new(numerator, denominator)
}

inline fn quick_new(numerator: Int, denominator: Int) -> Fraction? {
  claim if result is some(made) { made.is_exactly(numerator, denominator) }

  if denominator <= 0 { return none }

  // This reads no table, so the compiler can work out a ratio such as `Fraction(3, 4)` by itself.
  if denominator.is_power_of_two() or numerator.is_power_of_two() {
    twos = shared_twos(numerator, denominator)
    proof odd.gcd_with_power_of_two(numerator, denominator)
    proof canceling(numerator, denominator, 1 << twos, numerator >> twos, denominator >> twos)
    return Fraction { numerator: numerator >> twos, denominator: denominator >> twos }
  }

  shared = try small_common_factor(numerator, denominator)
  proof divisors.gcd_divides(numerator, denominator)
  proof canceling(
    numerator,
    denominator,
    shared.value(),
    shared.divide(numerator),
    shared.divide(denominator),
  )
  Fraction {
    numerator: shared.divide(numerator),
    denominator: try Denominator.of(shared.divide(denominator)),
  }
}

fn general_new(numerator: Int, denominator: Int) -> Fraction fails Error {
  require denominator != 0
  claim if succeeds { result.is_exactly(numerator, denominator) }
  claim if fails { fails :overflow and not fits(numerator, denominator) }

  shared = gcd(magnitude(numerator), magnitude(denominator))
  is_negative = (numerator < 0) != (denominator < 0)
  proof magnitudes_cancel(numerator, denominator)
  from_magnitudes(is_negative, magnitude(numerator) / shared, magnitude(denominator) / shared)
}

// Returns top / bottom in lowest terms, for a top that may only fit in a word once it's reduced.
internal fn Fraction.from_wide(top: i128, bottom: Denominator) -> Fraction fails Error {
  claim if succeeds { result.is_exactly(top, bottom) }
  claim if fails { fails :overflow and not fits(top, bottom) }

  rest = top.floor_mod(bottom)
  shared = gcd(u64(rest), u64(bottom))
  proof remainder_cancels(top, bottom, top.floor_div(bottom), rest)
  narrow(top / shared, i128(bottom) / shared)
}

pub inline fn Fraction.add(self, other: Fraction) -> Fraction fails Error {
  spec top = @numerator * other.denominator + other.numerator * @denominator
  spec bottom = @denominator * other.denominator

  claim never allocates
  claim terminates
  claim if succeeds { result.is_exactly(top, bottom) }
  claim if fails { fails :overflow and not fits(top, bottom) }

  quick_sum(self, other, subtracts: false) else general_sum(self, other, subtracts: false)
}

pub inline fn Fraction.sub(self, other: Fraction) -> Fraction fails Error {
  spec top = @numerator * other.denominator - other.numerator * @denominator
  spec bottom = @denominator * other.denominator

  claim never allocates
  claim terminates
  claim if succeeds { result.is_exactly(top, bottom) }
  claim if fails { fails :overflow and not fits(top, bottom) }

  // Adding the negation would report a false overflow when other's numerator is -2^63.
  quick_sum(self, other, subtracts: true) else general_sum(self, other, subtracts: true)
}

// Gives general_sum's answer with no loop, or none if the numbers are too large for that. Every
// value has to fit in a word, and one denominator has to have a small odd part.
inline fn quick_sum(a: Fraction, b: Fraction, subtracts: Bool) -> Fraction? {
  claim if result is some(sum) {
    sum.is_exactly(cross_sum(a, b, subtracts), a.denominator * b.denominator)
  }

  shared =
    try small_shared_part(odd_part(u64(a.denominator)), odd_part(u64(b.denominator)), subtracts)

  // These don't use `shared`, so they needn't wait for it.
  left = try a.numerator.checked_mul(b.denominator)
  right = try b.numerator.checked_mul(a.denominator)
  top = try if subtracts { left.checked_sub(right) } else { left.checked_add(right) }
  bottom = try Denominator.of(try a.denominator.checked_mul(b.denominator))
  twos = shared_twos(top, bottom)

  proof sum_cancels_by_odd_parts(a, b, subtracts, top, bottom, shared.value)
  rest = shared.divide_magnitude(magnitude(top))
  prove rest == magnitude(top) / shared.value
  cancels = shared.small_gcd(rest)
  cancel(top, bottom, twos, shared, cancels)
}

// Returns the greatest common divisor of two odd parts, or none unless one of them is small.
inline fn small_shared_part(a_odd: u64, b_odd: u64, subtracts: Bool) -> Odd? {
  proved require a_odd % 2 == 1 and b_odd % 2 == 1
  claim if result is some(shared) { shared.value == true_gcd(a_odd, b_odd) }

  smaller = try Odd.small(min(a_odd, b_odd))
  larger = max(a_odd, b_odd)

  // When a length is added to a position, one odd part nearly always divides the other, and a
  // branch is quicker than the table. For the gap between two voices, it would be mispredicted.
  if not subtracts and smaller.divides(larger) { smaller } else { smaller.small_gcd(larger) }
}

// Divides top and bottom by their greatest common divisor, which is given as three factors.
inline fn cancel(top: Int, bottom: Denominator, twos: Twos, first: Odd, second: Odd) -> Fraction? {
  proved require true_gcd(top, bottom) == (1 << twos) * first.value * second.value
  claim if result is some(reduced) { reduced.is_exactly(top, bottom) }

  proof divisors.gcd_divides(top, bottom)
  proof odd.divides_in_three_steps(top, twos, first, second)

  // The bottom divides as exactly as the top does.
  proof odd.divides_in_three_steps(bottom, twos, first, second)
  numerator = second.divide(first.divide(top >> twos))
  denominator = second.divide(first.divide(bottom >> twos))
  proof canceling(top, bottom, true_gcd(top, bottom), numerator, denominator)
  Fraction { numerator, denominator: try Denominator.of(denominator) }
}

// This is Knuth's method (The Art of Computer Programming, 4.5.1). Over the least common
// denominator, the total can only cancel with the factor that the two denominators share, so no
// 128-bit number needs the binary loop.
fn general_sum(a: Fraction, b: Fraction, subtracts: Bool) -> Fraction fails Error {
  spec top = cross_sum(a, b, subtracts)
  spec bottom = a.denominator * b.denominator

  claim if succeeds { result.is_exactly(top, bottom) }
  claim if fails { fails :overflow and not fits(top, bottom) }

  shared = common_factor(a.denominator, b.denominator)

  // A Factor can only divide its multiples.
  proof divisors.gcd_divides(a.denominator, b.denominator)
  a_rest = shared.divide(a.denominator)
  b_rest = shared.divide(b.denominator)
  left = wide_product(a.numerator, b_rest)
  right = wide_product(b.numerator, a_rest)
  total = if subtracts { left - right } else { left + right }

  cancels = shared.wide_gcd(total)
  proof divisors.gcd_divides(shared.value(), total)

  // What cancels is part of what's shared, so b's denominator has it.
  proof divisors.factor_of_factor(cancels.value(), shared.value(), b.denominator)
  b_left = cancels.divide(b.denominator)

  // What's left is in lowest terms, so if it doesn't fit, nothing does.
  spec reduced = total / cancels.value()
  proof sum_cancels_by_denominators(a, b, subtracts, a_rest, b_rest, total, reduced, b_left)
  proof fits_only_if_reduced_does(top, bottom, reduced, b_left * a_rest)
  Fraction {
    numerator: cancels.divide_wide(total) else fail :overflow,
    denominator: b_left.checked_mul(a_rest) else fail :overflow,
  }
}

pub inline fn Fraction.mul(self, other: Fraction) -> Fraction fails Error {
  spec top = @numerator * other.numerator
  spec bottom = @denominator * other.denominator

  claim never allocates
  claim terminates
  claim if succeeds { result.is_exactly(top, bottom) }
  claim if fails { fails :overflow and not fits(top, bottom) }

  proof divisors.gcd_ignores_signs(other.numerator, other.denominator)
  if quick_product(self, other.numerator, other.denominator) is some(product) { return product }
  general_product(self, other.numerator < 0, magnitude(other.numerator), u64(other.denominator))
}

pub inline fn Fraction.div(self, other: Fraction) -> Fraction fails Error {
  spec top = @numerator * other.denominator
  spec bottom = @denominator * other.numerator

  claim never allocates
  claim terminates
  claim (fails :division_by_zero) == (other.numerator == 0)
  claim if succeeds { result.is_exactly(top, bottom) }
  claim if fails :overflow { not fits(top, bottom) }

  if other.numerator == 0 { fail :division_by_zero }
  proof divisors.gcd_ignores_signs(other.denominator, other.numerator)
  if quick_product(self, other.denominator, other.numerator) is some(quotient) { return quotient }

  // The reciprocal stays in magnitudes, since as a Fraction it may not fit when the quotient does.
  general_product(self, other.numerator < 0, u64(other.denominator), magnitude(other.numerator))
}

// Multiplies by top / bottom, which is in lowest terms, canceling crosswise as general_product
// does. It returns none unless bottom is positive, the tables have both factors, and the answer
// fits.
inline fn quick_product(a: Fraction, top: Int, bottom: Int) -> Fraction? {
  proved require true_gcd(top, bottom) == 1
  claim if result is some(product) {
    product.is_exactly(a.numerator * top, a.denominator * bottom)
  }

  if bottom <= 0 { return none }
  falling = try small_common_factor(a.numerator, bottom)
  rising = try small_common_factor(a.denominator, top)
  proof divisors.gcd_divides(a.numerator, bottom)
  proof crosswise(
    a,
    top,
    bottom,
    falling.divide(a.numerator),
    rising.divide(a.denominator),
    rising.divide(top),
    falling.divide(bottom),
  )
  numerator = try falling.divide(a.numerator).checked_mul(rising.divide(top))
  denominator = try rising.divide(a.denominator).checked_mul(falling.divide(bottom))
  Fraction { numerator, denominator: try Denominator.of(denominator) }
}

// Multiplies by top / bottom, which is in lowest terms, or by its negation. Once each numerator has
// been canceled with the opposite denominator, the product is in lowest terms too.
fn general_product(a: Fraction, negates: Bool, top: Magnitude, bottom: Magnitude) -> Fraction
    fails Error {
  spec signed_top = if negates { -top } else { top }

  require bottom > 0
  proved require true_gcd(top, bottom) == 1
  claim if succeeds {
    result.is_exactly(a.numerator * signed_top, a.denominator * bottom)
  }

  claim if fails {
    fails :overflow and not fits(a.numerator * signed_top, a.denominator * bottom)
  }

  own_top = magnitude(a.numerator)
  own_bottom = u64(a.denominator)
  falling = gcd(own_top, bottom)
  rising = gcd(top, own_bottom)
  proof magnitudes_cancel_crosswise(a, negates, top, bottom)
  from_magnitudes(
    (a.numerator < 0) != negates,
    i128(own_top / falling) * (top / rising),
    i128(own_bottom / rising) * (bottom / falling),
  )
}

// Returns -1, 0 or 1 as this is less than, equal to or greater than the other.
pub fn Fraction.compare(self, other: Fraction) -> Int {
  spec gap = @numerator * other.denominator - other.numerator * @denominator

  claim never allocates
  claim result == if gap < 0 { -1 } else if gap > 0 { 1 } else { 0 }

  left = i128(@numerator) * other.denominator
  right = i128(other.numerator) * @denominator
  Int(left > right) - Int(left < right)
}

// Stands in for `<`, as in `hits.sort_with((a, b) => a.is_less_than(b))`.
pub inline fn Fraction.is_less_than(self, other: Fraction) -> Bool {
  claim never allocates
  claim result == (@compare(other) < 0)

  // A search for the earliest hit waits on each answer in turn, and one word gives it soonest.
  if @numerator.checked_mul(other.denominator) is some(left)
      and other.numerator.checked_mul(@denominator) is some(right) {
    return left < right
  }

  i128(@numerator) * other.denominator - i128(other.numerator) * @denominator < 0
}

// Sorting by `is_less_than` can't go round in a circle.
pub proof fn order_is_consistent(a: Fraction, b: Fraction, c: Fraction) {
  claim a.compare(b) == -b.compare(a)
  claim if a.is_less_than(b) and b.is_less_than(c) { a.is_less_than(c) }
}

// Returns the largest whole number that isn't greater. For a position's bar, ask a Timeline.
pub fn Fraction.floor(self) -> Int {
  claim never allocates
  claim result * @denominator <= @numerator < (result + 1) * @denominator

  @numerator.floor_div(@denominator)
}

// Returns this times `ticks_per_unit`, rounded once, for a clock that counts ticks or samples.
// Convert each position and not each length, or the rounding errors will add up.
pub inline fn Fraction.to_ticks(self, ticks_per_unit: Int, rounding: Round = :half_even) -> Int
    fails Error {
  spec exact = @numerator * ticks_per_unit

  claim never allocates
  claim terminates
  claim if succeeds {
    (result - 1) * @denominator < exact < (result + 1) * @denominator
  }

  claim if succeeds { rounds_to(result, exact, @denominator, rounding) }
  claim if fails {
    fails :overflow and max(exact, -exact) > Int.max_value() * @denominator
  }

  claim if fails {
    every n: Int { not rounds_to(n, exact, @denominator, rounding) }
  }

  if @numerator >= 0 and ticks_per_unit >= 0 {
    quick = rounded_share(u64(@numerator), u64(ticks_per_unit), @denominator, rounding)
    if quick is some(share) and Int.of(share) is some(ticks) { return ticks }
  }

  general_ticks(self, ticks_per_unit, rounding)
}

// This doesn't use `Int.mul_div`, which makes no promise about an answer at either end of an Int.
fn general_ticks(a: Fraction, ticks_per_unit: Int, rounding: Round) -> Int fails Error {
  spec exact = a.numerator * ticks_per_unit

  claim if succeeds { rounds_to(result, exact, a.denominator, rounding) }
  claim if fails { max(exact, -exact) > Int.max_value() * a.denominator }
  claim if fails {
    every n: Int { not rounds_to(n, exact, a.denominator, rounding) }
  }

  is_negative = (a.numerator < 0) != (ticks_per_unit < 0)
  mirrored = match rounding {
    :floor if is_negative => Round.ceiling
    :ceiling if is_negative => Round.floor
    else => rounding
  }

  spec size = magnitude(a.numerator) * magnitude(ticks_per_unit)
  prove exact == if is_negative { -size } else { size }
  share = rounded_share(magnitude(a.numerator), magnitude(ticks_per_unit), a.denominator, mirrored)
    else fail :overflow
  ticks = if is_negative { -i128(share) } else { i128(share) }
  prove rounds_to(ticks, exact, a.denominator, rounding)

  Int.of(ticks) else fail :overflow
}

// The sign goes on before the range is tested, since -2^63 fits in an Int and 2^63 doesn't.
inline fn from_magnitudes(is_negative: Bool, top: i128, bottom: i128) -> Fraction fails Error {
  require top >= 0, bottom > 0
  proved require true_gcd(if is_negative { -top } else { top }, bottom) == 1

  narrow(if is_negative { -top } else { top }, bottom)
}

// This has to be given an answer that's already reduced, or it could report a false overflow.
inline fn narrow(numerator: i128, denominator: i128) -> Fraction fails Error {
  require denominator > 0
  proved require true_gcd(numerator, denominator) == 1

  Fraction {
    numerator: Int.of(numerator) else fail :overflow,
    denominator: Int.of(denominator) else fail :overflow,
  }
}
