// A fraction of any size, kept in a few words that still round just as it does.
//
// The time at a tempo change can take thousands of words. But a question only ever sets it against
// a fraction whose denominator is one word, so it's enough to keep the nearest of those below it.
import big { Integer }

// Two fractions whose denominators are Ints differ by more than 1 / fixed_one.
const fixed_bits = 126
const fixed_one: i128 = 1 << fixed_bits

// A fraction from 0 to 1.
type Near { top: Int, bottom: Int } where 0 <= top <= bottom and bottom > 0

// The number is `whole` and a rest below 1. `near` is the greatest fraction of two Ints that isn't
// above that rest, and `is_exact` says whether they're equal.
pub type Summary { pub readonly whole: i128, near: Near, is_exact: Bool }

// Summarizes top / bottom, where bottom is positive and the whole part fits in an i128.
pub fn Summary.new(top: Integer, bottom: Integer) -> Summary {
  (whole, rest) = divide(top, bottom)

  // Searching with the rest's leading bits spares a long division at each step. Only `high` can lie
  // between those bits and the rest itself.
  (low, high) = neighbors(divide(rest.shl(fixed_bits), bottom).0)
  near = if high.compare(rest, bottom) <= 0 { high } else { low }
  Summary { whole, near, is_exact: near.compare(rest, bottom) == 0 }
}

// Returns the rest times `factor`, in halves. That's even only if the product is a whole number,
// and otherwise stands for anything between the two whole numbers around it.
pub inline fn Summary.rest_in_halves(self, factor: Int) -> i128 {
  require factor > 0

  product = i128(@near.top) * factor
  whole = product / @near.bottom
  2 * whole + Int(not @is_exact or whole * @near.bottom != product)
}

// Returns the quotient, rounded down, and the remainder. `div_rem_floor` recurses, so a caller that
// says `must not panic` couldn't use it.
fn divide(top: Integer, bottom: Integer) -> (i128, Integer) {
  found = top.magnitude.long_div_rem(bottom.magnitude) else panic("the bottom is positive")
  quotient = found.quotient.to_integer().to_i128() else panic("the quotient fits")
  rest = found.remainder.to_integer()
  if not top.negative { return (quotient, rest) }
  if rest.is_zero() { (-quotient, rest) } else { (-quotient - 1, bottom.sub(rest)) }
}

fn Near.compare(self, top: Integer, bottom: Integer) -> Int {
  bottom.mul_int(@top).compare(top.mul_int(@bottom))
}

// Returns the closest fractions of two Ints for which low <= fixed / fixed_one < high. This goes
// down the Stern-Brocot tree, and takes each run of turns to one side at once.
fn neighbors(fixed: i128) -> (Near, Near) {
  require 0 <= fixed < fixed_one

  var low = Near { top: 0, bottom: 1 }, high = Near { top: 1, bottom: 1 }

  // How far away each of them is, times its bottom and fixed_one.
  var below = fixed, above = fixed_one - fixed
  while low.bottom <= Int.max_value() - high.bottom {
    if below >= above {
      turns = Int(min(below / above, low.room_for(high)))
      low = low.toward(high, turns)
      below -= turns * above
    } else {
      room = high.room_for(low)
      turns = if below == 0 { room } else { Int(min((above - 1) / below, room)) }
      high = high.toward(low, turns)
      above -= turns * below
    }
  }

  (low, high)
}

fn Near.room_for(self, other: Near) -> Int { (Int.max_value() - @bottom) / other.bottom }

fn Near.toward(self, other: Near, turns: Int) -> Near {
  Near { top: @top + turns * other.top, bottom: @bottom + turns * other.bottom }
}
