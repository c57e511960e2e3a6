import ./tests/model { plain_gcd }

fn expect_divisor(found: Odd, value: u64) {
  expect found.value == value and found.value *% found.inverse == 1
}

// An odd number of any length that a denominator can have.
fn any_odd(bits: u64, shift: u8) -> u64 { (bits >> (1 + shift % 63)) | 1 }

test "every entry of the tables agrees with Euclid" {
  for value in 1..small_limit by 2 {
    small = Odd.small(u64(value)) else panic("it's below the limit")
    expect_divisor(small, u64(value))

    // These have every residue between them.
    for n in 0..value {
      expect_divisor(small.small_gcd(u64(n)), plain_gcd(n, u64(value)))
    }
  }

  expect Odd.small(small_limit + 1) is none
}

test "gcd agrees with Euclid on both sides of the tables' limit" {
  for value in [1, 3, 509, 511, 513, 515, 1023, 1025, 3 * 511, 3 * 513, 513 * 515] {
    for n in 0..2000 {
      expect_divisor(Odd(u64(value)).gcd(u64(n)), plain_gcd(n, u64(value)))
    }
  }
}

test "gcd agrees with Euclid on any words" (n: u64, bits: u64, shift: u8) {
  value = any_odd(bits, shift)
  expect_divisor(Odd(value), value)
  expect_divisor(Odd(value).gcd(n), plain_gcd(n, value))
}

test "gcd finds a large shared factor" (a: u32, b: u32, factor: u32) {
  value = u64((b / 2) | 1) * (factor | 1)
  n = u64(a) * (factor | 1)
  expect_divisor(Odd(value).gcd(n), plain_gcd(n, value))
}

test "a shared factor is found in two words" (a: Int, b: u32, factor: u32) {
  value = u64((b / 2) | 1) * (factor | 1)
  n = i128(a) * (factor | 1)
  expect_divisor(Odd(value).wide_gcd(n), plain_gcd(n, value))
}

test "a multiple is divided exactly, if the quotient fits" (n: Int, bits: u64, shift: u8) {
  value = any_odd(bits, shift)
  expect Odd(value).divide_wide(i128(n) * value) == n
  expect Odd(value).divide_wide((i128(Int.max_value()) + 1) * value) is none
  expect Odd(value).divide_wide((i128(Int.min_value()) - 1) * value) is none
}
