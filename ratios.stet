// Fractions of any size, which the timeline's claims are stated with. None of this is ever run.
import ./fraction { Fraction }
import ./words { rounds_to }

// The bottom is always positive, and nothing is reduced.
pub spec data Ratio { top: Int, bottom: Int }

pub spec fn exact(a: Fraction) -> Ratio { Ratio { top: a.numerator, bottom: a.denominator } }

pub spec fn whole(n: Int) -> Ratio { Ratio { top: n, bottom: 1 } }

pub spec fn Ratio.plus(self, other: Ratio) -> Ratio {
  Ratio { top: @top * other.bottom + other.top * @bottom, bottom: @bottom * other.bottom }
}

pub spec fn Ratio.minus(self, other: Ratio) -> Ratio { @plus(other.times(-1, 1)) }

pub spec fn Ratio.times(self, top: Int, bottom: Int) -> Ratio {
  Ratio { top: @top * top, bottom: @bottom * bottom }
}

pub spec fn Ratio.equals(self, other: Ratio) -> Bool {
  @bottom > 0 and other.bottom > 0 and @top * other.bottom == other.top * @bottom
}

pub spec fn Ratio.is_at_most(self, other: Ratio) -> Bool {
  @bottom > 0 and other.bottom > 0 and @top * other.bottom <= other.top * @bottom
}

spec fn Ratio.distance(self, other: Ratio) -> Ratio {
  gap = @minus(other)
  Ratio { top: max(gap.top, -gap.top), bottom: gap.bottom }
}

// The other is no nearer to the target, and if it's as near, it's no later.
pub spec fn Ratio.wins_over(self, other: Ratio, target: Ratio) -> Bool {
  opaque

  @distance(target).is_at_most(other.distance(target))
    and if @distance(target).equals(other.distance(target)) { other.is_at_most(self) }
}

pub spec fn Ratio.gives(self, n: Int, rounding: Round) -> Bool {
  opaque

  @bottom > 0 and rounds_to(n, @top, @bottom, rounding)
}

// An even number of halves is that number exactly. An odd one stands for anything between the two
// whole numbers around it.
pub spec fn Ratio.is_halves(self, halves: Int) -> Bool {
  @bottom > 0
    and if halves % 2 == 0 {
      halves * @bottom == 2 * @top
    } else {
      (halves - 1) * @bottom < 2 * @top < (halves + 1) * @bottom
    }
}

// `quotient` is halves / divisor, also in halves.
pub spec fn is_halved_quotient(quotient: Int, halves: Int, divisor: Int) -> Bool {
  Ratio { top: halves, bottom: 2 * divisor }.is_halves(quotient)
}

pub proof fn in_order(a: Ratio, b: Ratio, c: Ratio) {
  require a.is_at_most(b), b.is_at_most(c)
  claim a.is_at_most(c) and a.equals(c) == (a.equals(b) and b.equals(c))
}

pub proof fn adding_to_equals(a: Ratio, b: Ratio, c: Ratio) {
  require a.equals(b), c.bottom > 0
  claim a.plus(c).equals(b.plus(c))
}

pub proof fn scaling_equals(a: Ratio, b: Ratio, top: Int, bottom: Int) {
  require a.equals(b), bottom > 0
  claim a.times(top, bottom).equals(b.times(top, bottom))
}

pub proof fn adding_keeps_order(start: Ratio, a: Ratio, b: Ratio) {
  require start.bottom > 0, a.is_at_most(b)
  claim start.plus(a).is_at_most(start.plus(b))
}

pub proof fn scaling_keeps_order(a: Ratio, b: Ratio, top: Int, bottom: Int) {
  require a.is_at_most(b), top > 0, bottom > 0
  claim a.times(top, bottom).is_at_most(b.times(top, bottom))
}

pub proof fn gives_one_answer(x: Ratio, n: Int, rounding: Round) {
  require x.gives(n, rounding)
  claim every other: i128 {
    if x.gives(other, rounding) { other == n }
  }
}

// Which side of n / d the number is on, as -1, 0 or 1.
spec fn Ratio.side(self, n: Int, d: Int) -> Int {
  if @top * d < n * @bottom { -1 } else if @top * d == n * @bottom { 0 } else { 1 }
}

proof fn equals_have_same_side(a: Ratio, b: Ratio, n: Int) {
  require a.equals(b)
  claim a.side(n, 2) == b.side(n, 2)
}

pub proof fn equals_give_the_same(a: Ratio, b: Ratio, n: Int, rounding: Round) {
  require a.equals(b), a.gives(n, rounding)
  claim b.gives(n, rounding)

  // Both are on the same side of the whole number below n,
  equals_have_same_side(a, b, 2 * n - 2)

  // and of the tie, and of n itself.
  equals_have_same_side(a, b, 2 * n - 1)
  equals_have_same_side(a, b, 2 * n)
}

proof fn sides_are_in_order(a: Ratio, b: Ratio, n: Int) {
  require a.is_at_most(b)
  claim a.side(n, 2) <= b.side(n, 2)
}

pub proof fn rounding_keeps_order(a: Ratio, b: Ratio, m: Int, n: Int, rounding: Round) {
  require a.is_at_most(b), a.gives(m, rounding), b.gives(n, rounding)
  claim m <= n

  // If m were the greater, both numbers would be between it and n, and round the same way.
  if m > n {
    sides_are_in_order(a, b, 2 * m - 2)
    prove (m - 1) * b.bottom < b.top < (n + 1) * b.bottom
    prove m == n + 1
    sides_are_in_order(a, b, 2 * n + 1)
    sides_are_in_order(a, b, 2 * n + 2)
    prove (a.top < 0) == (n < 0) and (b.top < 0) == (n < 0)
  }
}

// Over an even divisor, a number's halves round just as it does.
pub proof fn halves_give_the_same(x: Ratio, halves: Int, divisor: Int, n: Int, rounding: Round) {
  require x.is_halves(halves),
    divisor > 0,
    divisor % 2 == 0,
    rounds_to(n, halves, 2 * divisor, rounding)
  claim x.times(1, divisor).gives(n, rounding)
}

pub proof fn dividing_halves(x: Ratio, halves: Int, divisor: Int, quotient: Int) {
  require x.is_halves(halves), divisor > 0, is_halved_quotient(quotient, halves, divisor)
  claim x.times(1, divisor).is_halves(quotient)
}

pub proof fn adding_to_halves(x: Ratio, halves: Int, n: Int) {
  require x.is_halves(halves)
  claim whole(n).plus(x).is_halves(2 * n + halves) and whole(n).minus(x).is_halves(2 * n - halves)
}

// Over one denominator, distances can be compared by their numerators alone.
pub proof fn winning_over_one_bottom(a: Ratio, b: Ratio, target: Ratio, scale: Int) {
  spec x = a.top * b.bottom * target.bottom * scale
  spec y = b.top * a.bottom * target.bottom * scale
  spec z = target.top * a.bottom * b.bottom * scale

  require a.bottom > 0, b.bottom > 0, target.bottom > 0, scale > 0

  claim a.is_at_most(b) == (x <= y) and b.is_at_most(a) == (y <= x)
  claim a.is_at_most(target) == (x <= z) and target.is_at_most(a) == (z <= x)
  claim b.is_at_most(target) == (y <= z) and target.is_at_most(b) == (z <= y)
  claim a.wins_over(b, target) == (x == y or (y < x) == (x + y <= 2 * z))

  spec a_far = a.distance(target).top * b.distance(target).bottom
  spec b_far = b.distance(target).top * a.distance(target).bottom
  scaling_a_size(a.minus(target).top, b.bottom * scale, x - z)
  scaling_a_size(b.minus(target).top, a.bottom * scale, y - z)
  same_order(a_far, b_far, scale, max(x - z, z - x), max(y - z, z - y), target.bottom)
}

proof fn scaling_a_size(n: Int, factor: Int, scaled: Int) {
  require factor > 0, n * factor == scaled
  claim max(n, -n) * factor == max(scaled, -scaled)
}

proof fn same_order(a: Int, b: Int, i: Int, x: Int, y: Int, j: Int) {
  require i > 0, j > 0, a * i == x * j, b * i == y * j
  claim (a <= b) == (x <= y) and (a == b) == (x == y)
}

pub proof fn target_wins(target: Ratio, other: Ratio) {
  require target.bottom > 0, other.bottom > 0
  claim target.wins_over(other, target)
}

pub proof fn equals_win_alike(a: Ratio, b: Ratio, other: Ratio, target: Ratio) {
  require a.equals(b), other.bottom > 0, target.bottom > 0
  claim a.wins_over(other, target) == b.wins_over(other, target)
  claim other.wins_over(a, target) == other.wins_over(b, target)

  winning_over_one_bottom(a, other, target, b.bottom)
  winning_over_one_bottom(b, other, target, a.bottom)
  winning_over_one_bottom(other, a, target, b.bottom)
  winning_over_one_bottom(other, b, target, a.bottom)
}

pub proof fn winners_are_in_order(a: Ratio, b: Ratio, a_target: Ratio, b_target: Ratio) {
  require a.bottom > 0, b.bottom > 0, a_target.is_at_most(b_target)
  require a.wins_over(b, a_target), b.wins_over(a, b_target)
  claim a.is_at_most(b)

  winning_over_one_bottom(a, b, a_target, b_target.bottom)
  winning_over_one_bottom(b, a, b_target, a_target.bottom)
}

// Of two neighbors around the target, the winner also wins over anything that isn't between them.
pub proof fn winner_of_neighbors(low: Ratio, high: Ratio, other: Ratio, target: Ratio) {
  require low.is_at_most(target), target.is_at_most(high)
  require other.is_at_most(low) or high.is_at_most(other)
  claim if low.wins_over(high, target) { low.wins_over(other, target) }
  claim if high.wins_over(low, target) { high.wins_over(other, target) }

  winning_over_one_bottom(low, other, target, high.bottom)
  winning_over_one_bottom(high, other, target, low.bottom)
}
