import ./tests/samples { most }

fn expect_true_product(summary: Summary, top: Integer, bottom: Integer, factor: Int) {
  found = top.mul_int(factor).div_rem_floor(bottom) else panic("the bottom is positive")
  halves = Integer.from_i128(summary.whole)
    .mul_int(factor)
    .mul_int(2)
    .add(Integer.from_i128(summary.rest_in_halves(factor)))
  expect halves == found.quotient.mul_int(2).add_int(found.remainder.sign())
}

// Tries n / d, and numbers to each side of it, of which some are too close for the leading bits to
// tell them from it.
fn expect_true_around(n: Int, d: Int, other_factor: Int) {
  for bits in [0, 62, 63, 64, 125, 126, 127, 300] {
    for nudge in -1..=1 {
      top = Integer.from_int(n).shl(bits).add_int(nudge)
      bottom = Integer.from_int(d).shl(bits)
      summary = Summary(top, bottom)
      for factor in [1, d, most / d * d, most - 1, most, other_factor] {
        expect_true_product(summary, top, bottom, factor)
      }
    }
  }
}

test "a whole number's rest is nothing, and any other's is an odd number of halves" {
  seven = Integer.from_int(7)
  expect Summary(Integer.from_int(-14), seven).rest_in_halves(most) == 0
  summary = Summary(Integer.from_int(-15), seven)
  expect summary.whole == -3
  expect summary.rest_in_halves(7) == 12 and summary.rest_in_halves(2) == 3
}

test "a summary rounds as its number does, around fractions at the edges" {
  for a in samples.edge_fractions() { expect_true_around(a.numerator, a.denominator, 3) }
}

// They take the search the most turns.
test "a summary rounds as its number does, around ratios of Fibonacci numbers" {
  var a = 1, b = 1
  while a <= most - b {
    (a, b) = (b, a + b)
    expect_true_around(a, b, a)
  }
}

test "a summary rounds as its number does, around a random fraction" (n: Int, d: Int, other: Int) {
  expect_true_around(n, max(d & most, 1), max(other & most, 1))
}
