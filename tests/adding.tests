import fraction { Fraction }
import ./model { outcome }
import ./samples { least, most }

fn expect_true_sums(a: Fraction, b: Fraction) {
  expect outcome(() => a.add(b)) == model.add(a, b)
  expect outcome(() => a.sub(b)) == model.sub(a, b)
}

test "sums and differences are in lowest terms" {
  expect Fraction(1, 6).add(Fraction(1, 3)) == Fraction(1, 2)
  expect Fraction(1, 4).sub(Fraction(1, 3)) == Fraction(-1, 12)
  expect Fraction(5, 7).sub(Fraction(5, 7)) == fraction.zero
}

test "a sum fits if it reduces to one that does" {
  // The total is past a word.
  expect Fraction(most, 2).add(Fraction(most, 2)) == Fraction.whole(most)

  // The least common denominator, 15 * 2^60, is past a word.
  expect Fraction(1, 3 << 60).add(Fraction(1, 5 << 60)) == Fraction(1, 15 << 57)
}

test "a shared factor that's too large for the tables cancels" {
  expect Fraction(1, 3 * 1009).add(Fraction(671, 5 * 1009)) == Fraction(2, 15)
  expect Fraction(676, 5 * 1009).sub(Fraction(2, 3 * 1009)) == Fraction(2, 15)

  // Only a part of it does, which is still too large.
  expect Fraction(1, 1009 * 1013).add(Fraction(2017, 1009 * 1013)) == Fraction(2, 1013)
}

test "a sum overflows just past either end" {
  expect Fraction.whole(most - 1).add(fraction.one) == Fraction.whole(most)
  expect Fraction.whole(most).add(fraction.one) fails :overflow
  expect Fraction.whole(-most).sub(fraction.one) == Fraction.whole(least)
  expect Fraction.whole(least).sub(fraction.one) fails :overflow
  expect Fraction(1, most).sub(Fraction(1, most - 1)) fails :overflow
}

test "the most negative integer can be subtracted" {
  expect Fraction.whole(-1).sub(Fraction.whole(least)) == Fraction.whole(most)
  expect Fraction(least, 3).sub(Fraction(least, 3)) == fraction.zero
  expect fraction.zero.sub(Fraction.whole(least)) fails :overflow
}

test "sums agree with the model at the edges" {
  samples.each_pair(samples.edge_fractions(), expect_true_sums)
}

test "sums agree with the model on small fractions" {
  samples.each_pair(samples.small_fractions(), expect_true_sums)
}

test "sums agree with the model on random fractions" (seed: Int) {
  samples.each_random_pair(seed, expect_true_sums)
}

test "sums agree with the model where the tables end" {
  samples.each_pair(samples.fractions_near_the_tables_limit(), expect_true_sums)
}

test "sums agree with the model on nested tuplets" (seed: Int) {
  samples.each_musical_pair(seed, expect_true_sums)
}

// The first step often makes a large denominator, most of which the second has to cancel.
test "what was added can always be taken away again" (seed: Int) {
  samples.each_random_pair(seed, (a, b) => {
    total = a.add(b) catch :overflow { return }
    expect total.sub(b) == a
  })
}
