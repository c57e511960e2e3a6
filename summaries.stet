// A fraction of any size, kept in a few words that still round just as it does.
//
// The time at a tempo change can take thousands of words. But a question only ever sets it against
// a fraction whose denominator is one word, so it's enough to keep the nearest of those below it.
part proofs/summaries

import big { Integer }
import ./ratios { Ratio }

// Two fractions whose denominators are Ints differ by more than 1 / fixed_one.
const fixed_bits = 126
const fixed_one: i128 = 1 << fixed_bits

// A fraction from 0 to 1.
type Near { top: Int, bottom: Int } where 0 <= top <= bottom and bottom > 0

// The number is `whole` and a rest below 1. `near` is the greatest fraction of two Ints that isn't
// above that rest, and `is_exact` says whether they're equal.
pub type Summary {
  pub readonly whole: i128,
  near: Near,
  is_exact: Bool,
  pub readonly number: ProofOnly<Ratio>,
}
  claim 0 <= @rest().top < @number.bottom and is_nearest_below(@near, @rest())
  claim @is_exact == @near.ratio().equals(@rest())

pub spec fn Summary.rest(self) -> Ratio {
  Ratio { top: @number.top - @whole * @number.bottom, bottom: @number.bottom }
}

spec fn Near.ratio(self) -> Ratio { Ratio { top: @top, bottom: @bottom } }

spec fn is_nearest_below(near: Near, x: Ratio) -> Bool {
  opaque

  near.ratio().is_at_most(x) and every n: Int {
    every d: Int {
      if d > 0 and n * x.bottom <= x.top * d { n * near.bottom <= near.top * d }
    }
  }
}

pub fn Summary.new(top: Integer, bottom: Integer) -> Summary {
  proved require has_quotient(top.value(), bottom.value())
  claim result.number == Ratio { top: top.value(), bottom: bottom.value() }

  (whole, rest) = divide(top, bottom)

  // Searching with the rest's leading bits spares a long division at each step. Only `high` can lie
  // between those bits and the rest itself.
  fixed = leading_bits(rest, bottom)
  (low, high) = neighbors(fixed)
  proof one_is_nearest(low, high, fixed, Ratio { top: rest.value(), bottom: bottom.value() })
  near = if high.compare(rest, bottom) <= 0 { high } else { low }
  Summary {
    whole,
    near,
    is_exact: near.compare(rest, bottom) == 0,
    number: proof_only(Ratio { top: top.value(), bottom: bottom.value() }),
  }
}

// Returns the rest times `factor`, in halves. That's even only if the product is a whole number,
// and otherwise stands for anything between the two whole numbers around it.
pub inline fn Summary.rest_in_halves(self, factor: Int) -> i128 {
  require factor > 0
  claim 0 <= result <= 2 * factor + 1 and @rest().times(factor, 1).is_halves(result)

  product = i128(@near.top) * factor
  whole = product / @near.bottom
  proof same_floor(@near, @rest(), factor, whole)
  2 * whole + Int(not @is_exact or whole * @near.bottom != product)
}

fn leading_bits(rest: Integer, bottom: Integer) -> i128 {
  proved require 0 <= rest.value() < bottom.value()
  claim 0 <= result < fixed_one
  claim result * bottom.value() <= rest.value() * fixed_one < (result + 1) * bottom.value()

  divide(rest.shl(fixed_bits), bottom).0
}

pub spec fn has_quotient(top: Int, bottom: Int) -> Bool { max(top, -top) < fixed_one * bottom }

// Returns the quotient, rounded down, and the remainder. `div_rem_floor` recurses, so a caller that
// says `must not panic` couldn't use it.
fn divide(top: Integer, bottom: Integer) -> (i128, Integer) {
  proved require has_quotient(top.value(), bottom.value())
  claim result.0 * bottom.value() + result.1.value() == top.value()
  claim 0 <= result.1.value() < bottom.value()

  found = top.magnitude.long_div_rem(bottom.magnitude) else panic("the bottom is positive")
  prove found.quotient.value() * bottom.value() <= top.magnitude.value()
  prove found.quotient.value() < fixed_one
  quotient = found.quotient.to_integer().to_i128() else panic("the quotient fits")
  rest = found.remainder.to_integer()
  if not top.negative { return (quotient, rest) }
  if rest.is_zero() { (-quotient, rest) } else { (-quotient - 1, bottom.sub(rest)) }
}

fn Near.compare(self, top: Integer, bottom: Integer) -> Int {
  claim result
    == if @top * bottom.value() < top.value() * @bottom {
      -1
    } else if @top * bottom.value() == top.value() * @bottom {
      0
    } else {
      1
    }

  bottom.mul_int(@top).compare(top.mul_int(@bottom))
}

// Any fraction between them has a bottom that's at least the sum of theirs.
spec fn are_adjacent(low: Near, high: Near) -> Bool {
  high.top * low.bottom - low.top * high.bottom == 1
}

// Returns the closest fractions of two Ints for which low <= fixed / fixed_one < high. This goes
// down the Stern-Brocot tree, and takes each run of turns to one side at once.
fn neighbors(fixed: i128) -> (Near, Near) {
  require 0 <= fixed < fixed_one
  claim are_adjacent(result.0, result.1) and result.0.bottom + result.1.bottom > Int.max_value()
  claim result.0.top * fixed_one <= fixed * result.0.bottom
  claim fixed * result.1.bottom < result.1.top * fixed_one

  var low = Near { top: 0, bottom: 1 }, high = Near { top: 1, bottom: 1 }

  // How far away each of them is, times its bottom and fixed_one.
  var below = fixed, above = fixed_one - fixed
  while low.bottom <= Int.max_value() - high.bottom {
    invariant are_adjacent(low, high) and 0 <= below <= fixed_one and 0 < above <= fixed_one
    invariant below == fixed * low.bottom - low.top * fixed_one
    invariant above == high.top * fixed_one - fixed * high.bottom
    decreases 2 * Int.max_value() - low.bottom - high.bottom

    if below >= above {
      turns = Int(min(below / above, low.room_for(high)))
      low = low.toward(high, turns)
      below -= turns * above
    } else {
      room = high.room_for(low)
      turns = if below == 0 { room } else { Int(min((above - 1) / below, room)) }
      high = high.toward(low, turns)
      above -= turns * below
    }
  }

  (low, high)
}

fn Near.room_for(self, other: Near) -> Int { (Int.max_value() - @bottom) / other.bottom }

fn Near.toward(self, other: Near, turns: Int) -> Near {
  proved require turns >= 0, @bottom + turns * other.bottom < 1 << 63

  Near { top: @top + turns * other.top, bottom: @bottom + turns * other.bottom }
}
