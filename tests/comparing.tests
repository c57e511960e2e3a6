import fraction { Fraction }
import ./model
import ./samples { most }

fn expect_true_order(a: Fraction, b: Fraction) {
  order = model.compare(a, b)
  expect a.compare(b) == order
  expect a.is_less_than(b) == (order < 0)
  expect (a == b) == (order == 0)
}

test "fractions sort by value" {
  var hits: List<Fraction> = [Fraction(1, 2), Fraction(1, 3), Fraction(-7, 2), Fraction(2, 5)]
  hits.sort_with((a, b) => a.is_less_than(b))
  expect "{hits}" == "[-7/2, 1/3, 2/5, 1/2]"
}

test "fractions that differ by about 2^-126 are told apart" {
  expect Fraction(most - 2, most - 1).compare(Fraction(most - 1, most)) == -1
  expect Fraction(most - 1, most).compare(Fraction(most - 2, most - 1)) == 1
}

test "comparing agrees with the model at the edges" {
  edges = samples.edge_fractions()
  for a in edges {
    for b in edges { expect_true_order(a, b) }
  }
}

test "comparing agrees with the model on small fractions" {
  small = samples.small_fractions()
  for a in small {
    for b in small { expect_true_order(a, b) }
  }
}

test "comparing agrees with the model on random fractions" (seed: Int) {
  samples.each_random_pair(seed, (a, b) => expect_true_order(a, b))
}
