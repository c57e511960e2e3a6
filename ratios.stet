// Fractions of any size, which the timeline's claims are stated with. None of this is ever run.
import ./fraction { Fraction }
import ./words { rounds_to }

// The bottom is always positive, and nothing is reduced.
pub spec data Ratio { top: Int, bottom: Int }

pub spec fn exact(a: Fraction) -> Ratio { Ratio { top: a.numerator, bottom: a.denominator } }

pub spec fn whole(n: Int) -> Ratio { Ratio { top: n, bottom: 1 } }

pub spec fn Ratio.plus(self, other: Ratio) -> Ratio {
  Ratio { top: @top * other.bottom + other.top * @bottom, bottom: @bottom * other.bottom }
}

pub spec fn Ratio.minus(self, other: Ratio) -> Ratio { @plus(other.times(-1, 1)) }

pub spec fn Ratio.times(self, top: Int, bottom: Int) -> Ratio {
  Ratio { top: @top * top, bottom: @bottom * bottom }
}

pub spec fn Ratio.equals(self, other: Ratio) -> Bool {
  @bottom > 0 and other.bottom > 0 and @top * other.bottom == other.top * @bottom
}

pub spec fn Ratio.is_at_most(self, other: Ratio) -> Bool {
  @bottom > 0 and other.bottom > 0 and @top * other.bottom <= other.top * @bottom
}

pub spec fn Ratio.gives(self, n: Int, rounding: Round) -> Bool {
  opaque

  @bottom > 0 and rounds_to(n, @top, @bottom, rounding)
}

// An even number of halves is that number exactly. An odd one stands for anything between the two
// whole numbers around it.
pub spec fn Ratio.is_halves(self, halves: Int) -> Bool {
  @bottom > 0
    and if halves % 2 == 0 {
      halves * @bottom == 2 * @top
    } else {
      (halves - 1) * @bottom < 2 * @top < (halves + 1) * @bottom
    }
}

// `quotient` is halves / divisor, also in halves.
pub spec fn is_halved_quotient(quotient: Int, halves: Int, divisor: Int) -> Bool {
  Ratio { top: halves, bottom: 2 * divisor }.is_halves(quotient)
}

pub proof fn in_order(a: Ratio, b: Ratio, c: Ratio) {
  require a.is_at_most(b), b.is_at_most(c)
  claim a.is_at_most(c) and a.equals(c) == (a.equals(b) and b.equals(c))
}

pub proof fn adding_to_equals(a: Ratio, b: Ratio, c: Ratio) {
  require a.equals(b), c.bottom > 0
  claim a.plus(c).equals(b.plus(c))
}

pub proof fn scaling_equals(a: Ratio, b: Ratio, top: Int, bottom: Int) {
  require a.equals(b), bottom > 0
  claim a.times(top, bottom).equals(b.times(top, bottom))
}

pub proof fn adding_keeps_order(start: Ratio, a: Ratio, b: Ratio) {
  require start.bottom > 0, a.is_at_most(b)
  claim start.plus(a).is_at_most(start.plus(b))
}

pub proof fn scaling_keeps_order(a: Ratio, b: Ratio, top: Int, bottom: Int) {
  require a.is_at_most(b), top > 0, bottom > 0
  claim a.times(top, bottom).is_at_most(b.times(top, bottom))
}

pub proof fn gives_one_answer(x: Ratio, n: Int, rounding: Round) {
  require x.gives(n, rounding)
  claim every other: i128 {
    if x.gives(other, rounding) { other == n }
  }
}

// Which side of n / d the number is on, as -1, 0 or 1.
spec fn Ratio.side(self, n: Int, d: Int) -> Int {
  if @top * d < n * @bottom { -1 } else if @top * d == n * @bottom { 0 } else { 1 }
}

proof fn equals_have_same_side(a: Ratio, b: Ratio, n: Int) {
  require a.equals(b)
  claim a.side(n, 2) == b.side(n, 2)
}

pub proof fn equals_give_the_same(a: Ratio, b: Ratio, n: Int, rounding: Round) {
  require a.equals(b), a.gives(n, rounding)
  claim b.gives(n, rounding)

  equals_have_same_side(a, b, 2 * n - 2)
  equals_have_same_side(a, b, 2 * n - 1)
  equals_have_same_side(a, b, 2 * n)
}

proof fn sides_are_in_order(a: Ratio, b: Ratio, n: Int) {
  require a.is_at_most(b)
  claim a.side(n, 2) <= b.side(n, 2)
}

pub proof fn rounding_keeps_order(a: Ratio, b: Ratio, m: Int, n: Int, rounding: Round) {
  require a.is_at_most(b), a.gives(m, rounding), b.gives(n, rounding)
  claim m <= n

  // If m were the greater, both numbers would be between it and n, and round the same way.
  if m > n {
    sides_are_in_order(a, b, 2 * m - 2)
    prove (m - 1) * b.bottom < b.top < (n + 1) * b.bottom
    prove m == n + 1
    sides_are_in_order(a, b, 2 * n + 1)
    sides_are_in_order(a, b, 2 * n + 2)
    prove (a.top < 0) == (n < 0) and (b.top < 0) == (n < 0)
  }
}

// Over an even divisor, a number's halves round just as it does.
pub proof fn halves_give_the_same(x: Ratio, halves: Int, divisor: Int, n: Int, rounding: Round) {
  require x.is_halves(halves),
    divisor > 0,
    divisor % 2 == 0,
    rounds_to(n, halves, 2 * divisor, rounding)
  claim x.times(1, divisor).gives(n, rounding)
}

pub proof fn dividing_halves(x: Ratio, halves: Int, divisor: Int, quotient: Int) {
  require x.is_halves(halves), divisor > 0, is_halved_quotient(quotient, halves, divisor)
  claim x.times(1, divisor).is_halves(quotient)
}

pub proof fn adding_to_halves(x: Ratio, halves: Int, n: Int) {
  require x.is_halves(halves)
  claim whole(n).plus(x).is_halves(2 * n + halves) and whole(n).minus(x).is_halves(2 * n - halves)
}
