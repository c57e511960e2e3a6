// Lemmas for proving that a playhead which adds up a bar's equal parts lands on the barline.
// demo/rhythm.stet shows how to use them. None of this is ever run.

pub module

import ./fraction { Fraction }

// The position is exactly start + bar.
pub spec fn is_barline(position: Fraction, start: Fraction, bar: Fraction) -> Bool {
  position.is_exactly(
    start.numerator * bar.denominator + bar.numerator * start.denominator,
    start.denominator * bar.denominator,
  )
}

// Over the product of the two denominators and the count, every position's parts fit in words.
pub spec fn has_room(start: Fraction, bar: Fraction, count: Int) -> Bool {
  opaque

  reach = max(start.numerator, -start.numerator) * bar.denominator
    + max(bar.numerator, -bar.numerator) * start.denominator
  max(reach, start.denominator * bar.denominator) * count <= Int.max_value()
}

// The numerator of start + bar * done / count, over the product of the three denominators.
spec fn top_after(start: Fraction, bar: Fraction, done: Int, count: Int) -> Int {
  start.numerator * bar.denominator * count + bar.numerator * start.denominator * done
}

// The position is `done` parts into a bar that begins at `start` and has `count` of them.
pub spec fn is_partway(
  position: Fraction,
  start: Fraction,
  bar: Fraction,
  done: Int,
  count: Int,
) -> Bool {
  opaque

  position.is_exactly(
    top_after(start, bar, done, count),
    start.denominator * bar.denominator * count,
  )
}

pub proof fn part_fits(start: Fraction, bar: Fraction, count: Int) {
  require count > 0
  claim if has_room(start, bar, count) { fraction.fits(bar.numerator, bar.denominator * count) }

  if has_room(start, bar, count) {
    fraction.fits_as(bar.numerator, bar.denominator * count, bar.numerator, bar.denominator * count)
  }
}

proof fn keeps_value(a: Fraction, top: Int, bottom: Int, n: Int, d: Int) {
  require a.is_exactly(top, bottom), d != 0, n * bottom == top * d
  claim a.is_exactly(n, d)

  // Times bottom, one side is top * a.denominator * d,
  multiply_both_sides(a.numerator * bottom, top * a.denominator, d)

  // and so is the other.
  multiply_both_sides(n * bottom, top * d, a.denominator)
}

// Adding one more part leaves the position one part further on.
pub proof fn next_part(
  position: Fraction,
  part: Fraction,
  start: Fraction,
  bar: Fraction,
  done: Int,
  count: Int,
) {
  spec top = position.numerator * part.denominator + part.numerator * position.denominator
  spec bottom = position.denominator * part.denominator
  spec next = top_after(start, bar, done + 1, count)
  spec common = start.denominator * bar.denominator * count

  require 0 <= done < count, is_partway(position, start, bar, done, count)
  require part.is_exactly(bar.numerator, bar.denominator * count)

  claim every sum: Fraction {
    if is_barline(sum, position, part) { is_partway(sum, start, bar, done + 1, count) }
  }

  claim if has_room(start, bar, count) { fraction.fits(top, bottom) }

  // Both terms of the sum are put over the common denominator.
  prove part.numerator * common == (bar.numerator * start.denominator) * part.denominator
  prove next * bottom == top * common
  prove every sum: Fraction {
    if is_barline(sum, position, part) { is_partway(sum, start, bar, done + 1, count) }
  } by {
    keeps_value(sum, top, bottom, next, common)
  }

  if has_room(start, bar, count) {
    spec from_start = max(start.numerator, -start.numerator) * bar.denominator
    spec from_bar = max(bar.numerator, -bar.numerator) * start.denominator
    prove (from_start + from_bar) * count <= Int.max_value() and common <= Int.max_value()
    fraction.fits_as(top, bottom, next, common)
  }
}

pub proof fn ends_on_barline(end: Fraction, start: Fraction, bar: Fraction, count: Int) {
  require count > 0, is_partway(end, start, bar, count, count)
  claim is_barline(end, start, bar)
}

// So a playhead that's on the barline is `==` to any other fraction that is.
pub proof fn barline_is_unique(a: Fraction, b: Fraction, start: Fraction, bar: Fraction) {
  spec bottom = start.denominator * bar.denominator

  require is_barline(a, start, bar), is_barline(b, start, bar)

  claim a == b

  prove (a.numerator * b.denominator) * bottom == (b.numerator * a.denominator) * bottom
  fraction.equal_values_look_identical(a, b)
}
