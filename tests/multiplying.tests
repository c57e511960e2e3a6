import fraction { Fraction }
import ./model { outcome }
import ./samples { least, most }

fn expect_true_products(a: Fraction, b: Fraction) {
  expect outcome(() => a.mul(b)) == model.mul(a, b)
  expect outcome(() => a.div(b)) == model.div(a, b)
}

test "products and quotients are in lowest terms" {
  expect Fraction(2, 3).mul(Fraction(9, 4)) == Fraction(3, 2)
  expect Fraction(2, 3).div(Fraction(-4, 5)) == Fraction(-5, 6)
  expect fraction.zero.mul(Fraction(-1, most)) == fraction.zero
}

test "a product fits if it cancels to one that does" {
  expect Fraction(most, most - 1).mul(Fraction(most - 1, most)) == fraction.one
  expect Fraction(most, 2).div(Fraction(most, 3)) == Fraction(3, 2)
}

test "a product overflows just past either end" {
  expect Fraction.whole(1 << 62).mul(Fraction.whole(-2)) == Fraction.whole(least)
  expect Fraction.whole(1 << 62).mul(Fraction.whole(2)) fails :overflow
  expect Fraction(1, most / 7).mul(Fraction(1, 7)) == Fraction(1, most)
  expect Fraction(1, 1 << 62).mul(Fraction(1, 2)) fails :overflow
}

test "the most negative integer can be a divisor" {
  expect Fraction.whole(least).div(Fraction.whole(least)) == fraction.one
  expect Fraction.whole(2).div(Fraction.whole(least)) == Fraction(-1, 1 << 62)
  expect fraction.zero.div(Fraction.whole(least)) == fraction.zero
  expect fraction.one.div(Fraction.whole(least)) fails :overflow
  expect Fraction.whole(least).div(Fraction.whole(-1)) fails :overflow
}

test "nothing can be divided by zero" {
  expect Fraction.whole(each(0, 1, least)).div(fraction.zero) fails :division_by_zero
}

test "products agree with the model at the edges" {
  samples.each_pair(samples.edge_fractions(), expect_true_products)
}

test "products agree with the model on small fractions" {
  samples.each_pair(samples.small_fractions(), expect_true_products)
}

test "products agree with the model on random fractions" (seed: Int) {
  samples.each_random_pair(seed, expect_true_products)
}

test "products agree with the model where the tables end" {
  samples.each_pair(samples.fractions_near_the_tables_limit(), expect_true_products)
}

test "products agree with the model on nested tuplets" (seed: Int) {
  samples.each_musical_pair(seed, expect_true_products)
}

test "a division can always be multiplied back" (seed: Int) {
  samples.each_random_pair(seed, (a, b) => {
    quotient = a.div(b) catch :overflow { return }
    expect quotient.mul(b) == a
  })
}
