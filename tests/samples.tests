// Inputs for comparing the package with the model.
import fraction { Fraction }
import random

pub const most = Int.max_value()
pub const least = Int.min_value()

// Makes a fraction whose denominator is positive, and so has no failure to pass on.
pub fn over(numerator: Int, denominator: Int) -> Fraction {
  Fraction(numerator, denominator) catch _ { panic("the denominator is positive") }
}

// Small numbers, and those around the limits of a word and of a product. The largest Int is
// 7 * 7 * 73 * 127 * 337 * 92737 * 649657, and 3_037_000_500 is the first whose square is larger.
const positive_edges: List<Int> = [
  1,
  2,
  3,
  6,
  7,
  1 << 31,
  3_037_000_499,
  3_037_000_500,
  1 << 32,
  most / 7,
  most / 3,
  1 << 62,
  (1 << 62) + 1,
  3 << 61,
  most - 1,
  most,
]

pub fn edge_integers() -> List<Int> { positive_edges + positive_edges.map(n => -n) + [0, least] }

// Every distinct fraction of two edge integers.
pub fn edge_fractions() -> List<Fraction> { all_fractions(edge_integers(), positive_edges) }

pub fn small_fractions() -> List<Fraction> {
  all_fractions(List.filled_by(17, i => i - 8), List.filled_by(8, i => i + 1))
}

// Their odd parts are on both sides of 512, where the package's tables end.
pub fn fractions_near_the_tables_limit() -> List<Fraction> {
  parts: List<Int> = [
    1,
    7,
    73,
    171,
    509,
    511,
    512,
    513,
    515,
    1022,
    1026,
    1533,
    511 * 513,
    511 << 24,
  ]
  all_fractions(parts + [0, -3, -511, -513], parts)
}

fn all_fractions(numerators: [Int], denominators: [Int]) -> List<Fraction> {
  var found = Set<Fraction>()
  for n in numerators {
    for d in denominators { found.add(over(n, d)) }
  }

  found.keys()
}

// Calls `visit` with every pair of the items, both ways round, and with each item twice.
pub fn each_pair<T, E>(items: [T], visit: fn(T, T) fails E) fails E {
  for a in items {
    for b in items { visit(a, b) }
  }
}

// Calls `visit` with pairs of fractions whose parts have every length from 1 to 63 bits. Random
// numbers seldom share a large factor, so some pairs are given one to cancel.
pub fn each_random_pair<E>(seed: Int, visit: fn(Fraction, Fraction) fails E) fails E {
  var rng = random.new(seed)
  for _ in 0..25 {
    visit(with_factors(edit rng, 1, 1), with_factors(edit rng, 1, 1))

    bits = 1 + rng.below(62)
    factor = positive(edit rng, bits)
    visit(with_factors(edit rng, 1, factor), with_factors(edit rng, 1, factor))
    visit(with_factors(edit rng, factor, 1), with_factors(edit rng, 1, factor))
    visit(with_factors(edit rng, factor, 1), with_factors(edit rng, factor, 1))
  }
}

// Calls `visit` with pairs such as a score has, whose denominators are products of tuplets, and so
// have many small factors in common. They're nested from 0 to 11 deep.
pub fn each_musical_pair<E>(seed: Int, visit: fn(Fraction, Fraction) fails E) fails E {
  var rng = random.new(seed)
  for _ in 0..50 {
    shared = tuplets(edit rng, 8)
    a = with_denominator(edit rng, shared * tuplets(edit rng, 3))
    b = with_denominator(edit rng, shared * tuplets(edit rng, 3))
    visit(a, b)
    visit(a, over(tuplets(edit rng, 6), tuplets(edit rng, 6)))
  }
}

fn tuplets(edit rng: random.Rng, max_depth: Int) -> Int {
  var product = 1
  for _ in 0..rng.below(max_depth + 1) { product *= 2 + rng.below(12) }
  product
}

fn with_denominator(edit rng: random.Rng, denominator: Int) -> Fraction {
  sign = if rng.below(2) == 0 { 1 } else { -1 }
  over(sign * positive(edit rng, 1 + rng.below(63)), denominator)
}

// Returns a random multiple of `top` over a random multiple of `bottom`.
fn with_factors(edit rng: random.Rng, top: Int, bottom: Int) -> Fraction {
  sign = if rng.below(2) == 0 { 1 } else { -1 }
  over(sign * multiple_of(edit rng, top), multiple_of(edit rng, bottom))
}

fn multiple_of(edit rng: random.Rng, factor: Int) -> Int {
  factor * positive(edit rng, 63 - (factor - 1).bit_width())
}

// Half of these use the full number of bits, since that's where overflow is decided.
fn positive(edit rng: random.Rng, max_bits: Int) -> Int {
  bits = if rng.below(2) == 0 { max_bits } else { 1 + rng.below(max_bits) }
  1 + rng.below(most >> (63 - bits))
}
