import ./tests/model { plain_gcd }

type Nonzero = u64 where it > 0

test gcd {
  0, 7   => 7
  12, 18 => 6
  35, 35 => 35
}

test "gcd handles the top bit" {
  top: u64 = 1 << 63
  expect gcd(top, top) == top
  expect gcd(top, 3 << 61) == 1 << 61
  expect gcd(top, top - 1) == 1
  expect gcd(u64.max_value(), u64.max_value() - 2) == 1
}

test "gcd agrees with Euclid on every small pair" {
  for a in 0..200 {
    for b in 1..200 { expect gcd(u64(a), u64(b)) == plain_gcd(u64(a), u64(b)) }
  }
}

test "gcd agrees with Euclid on any words" (a: u64, b: Nonzero) {
  expect gcd(a, b) == plain_gcd(a, b)
}

test "gcd finds a large shared factor" (a: u32, b: u32, factor: u32) {
  x = u64(a) * factor
  y = (u64(b) + 1) * max(factor, 1)
  expect gcd(x, y) == plain_gcd(x, y)
}

test "the most negative Int has a magnitude" {
  expect magnitude(Int.min_value()) == 1 << 63
  expect magnitude(-1) == 1 and magnitude(0) == 0
}
