import fraction { Fraction }
import ./model
import ./samples { least, most }

fn expect_true_ticks(a: Fraction, rate: Int) {
  for rounding in Round.all {
    ticks = some(a.to_ticks(rate, rounding)) catch :overflow { none }
    expect ticks == model.to_ticks(a, rate, rounding)
  }
}

test "a floor is the whole number at or below a fraction, even a negative one" {
  expect Fraction(7, 4).floor() == 1
  expect Fraction(-1, 8).floor() == -1
  expect Fraction.whole(least).floor() == least
}

test "a position goes to the nearest tick, and a tie to the even one" {
  expect Fraction(1, 7).to_ticks(960) == 137
  expect Fraction(1, 7).to_ticks(960, :ceiling) == 138
  expect Fraction(1, 4).to_ticks(10) == 2 and Fraction(3, 4).to_ticks(10) == 8
}

test "ticks overflow only if the rounded answer doesn't fit" {
  expect Fraction(least, 3).to_ticks(3) == least
  expect Fraction(least, 3).to_ticks(-3) fails :overflow

  // This is half a tick past the largest Int.
  expect Fraction(0xffff_ffff, 2).to_ticks(0x1_0000_0001, :floor) == most
  expect Fraction(0xffff_ffff, 2).to_ticks(0x1_0000_0001, :ceiling) fails :overflow
}

test "a position just below the most negative integer can round up to it" {
  // 274_177 * 67_280_421_310_721 is 2^64 + 1, so this is half a tick below.
  position = Fraction(-274_177, 2)
  rate = 67_280_421_310_721
  expect position.to_ticks(rate, each(Round.ceiling, :down, :half_down, :half_even)) == least
  expect position.to_ticks(rate, each(Round.floor, :up, :half_up)) fails :overflow
}

test "a pickup note is rounded the way that's asked" {
  pickup = Fraction(-5, 2)
  expect pickup.to_ticks(1, each(Round.floor, :up, :half_up)) == -3
  expect pickup.to_ticks(1, each(Round.ceiling, :down, :half_down, :half_even)) == -2
}

test "rounding agrees with the model at the edges" {
  for a in samples.edge_fractions() {
    expect model.to_ticks(a, 1, :floor) == a.floor()
    for rate in samples.edge_integers() { expect_true_ticks(a, rate) }
  }
}

// Many of these are ties, above both odd and even ticks.
test "rounding agrees with the model on small fractions" {
  for a in samples.small_fractions() {
    for rate in -8..=8 { expect_true_ticks(a, rate) }
  }
}

test "rounding agrees with the model on random fractions" (seed: Int) {
  samples.each_random_pair(seed, (a, b) => expect_true_ticks(a, b.numerator))
}
