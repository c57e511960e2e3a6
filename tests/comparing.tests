import fraction { Fraction }
import ./model
import ./samples { most }

fn expect_true_order(a: Fraction, b: Fraction) {
  order = model.compare(a, b)
  expect a.compare(b) == order
  expect a.is_less_than(b) == (order < 0)
  expect (a == b) == (order == 0)
}

test "fractions sort by value" {
  var hits: List<Fraction> = [Fraction(1, 2), Fraction(1, 3), Fraction(-7, 2), Fraction(2, 5)]
  hits.sort_with((a, b) => a.is_less_than(b))
  expect "{hits}" == "[-7/2, 1/3, 2/5, 1/2]"
}

test "fractions that differ by about 2^-126 are told apart" {
  expect Fraction(most - 2, most - 1).compare(Fraction(most - 1, most)) == -1
  expect Fraction(most - 1, most).compare(Fraction(most - 2, most - 1)) == 1
}

test "comparing agrees with the model at the edges" {
  samples.each_pair(samples.edge_fractions(), expect_true_order)
}

test "comparing agrees with the model on small fractions" {
  samples.each_pair(samples.small_fractions(), expect_true_order)
}

test "comparing agrees with the model on random fractions" (seed: Int) {
  samples.each_random_pair(seed, expect_true_order)
}
