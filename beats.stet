// Goes between a position and the beats since a barline, and only overflows if the answer does.
part of meters

// These two bounds only show that the arithmetic fits in an i128, and aren't limits on a caller.
// A position is within 2^63 whole notes of 0, and a unit is below 2^10, which makes 2^73 beats.
const beats_from_zero_bound: i128 = 1 << 74

// A count from a barline is between two positions, or over 2^64 bars of fewer than 2^10 beats. So
// it's about 2^74 at most, and this leaves room for the odd bar or beat that's added to it.
const beats_from_barline_bound: i128 = 1 << 80

// The position is whole + part beats after the barline, with `unit` beats in a whole note.
spec fn is_beats_after(
  position: Fraction,
  barline: Fraction,
  whole: Int,
  part: Fraction,
  unit: Int,
) -> Bool {
  opaque

  gap = position.numerator * barline.denominator - barline.numerator * position.denominator
  is_mixed(whole, part, gap * unit, position.denominator * barline.denominator)
}

// whole + part == top / bottom
spec fn is_mixed(whole: Int, part: Fraction, top: Int, bottom: Int) -> Bool {
  (whole * part.denominator + part.numerator) * bottom == top * part.denominator
}

spec fn is_part(part: Fraction) -> Bool { 0 <= part.numerator < part.denominator }

fn barline_after(start: Fraction, beats: Int, unit: Int) -> Fraction fails fraction.Error {
  proved require unit > 0
  claim if succeeds { is_beats_after(result, start, beats, fraction.zero, unit) }
  claim if fails {
    fails :overflow
      and every end: Fraction { not is_beats_after(end, start, beats, fraction.zero, unit) }
  }

  length = Fraction(beats, unit)
  proof adding_beats(start, length, beats, unit)
  start.add(length)
}

// Whole beats are kept apart from what's left over, both here and in `after_beats`. The distance
// from the meter's barline may not fit in a Fraction when the answer does.
fn beats_since(barline: Fraction, position: Fraction, unit: Int) -> (i128, Fraction)
    fails fraction.Error {
  proved require 1 <= unit <= max_unit
  claim if succeeds {
    -beats_from_barline_bound < result.0 < beats_from_barline_bound
  }

  claim if succeeds {
    is_part(result.1) and is_beats_after(position, barline, result.0, result.1, unit)
  }

  claim if fails {
    fails :overflow and every whole: i128 {
      every part: Fraction {
        not (is_part(part) and is_beats_after(position, barline, whole, part, unit))
      }
    }
  }

  (end, end_part) = in_beats(position, unit)
  (start, start_part) = in_beats(barline, unit)

  // This difference has the same denominator as the answer's part.
  proof gap_fits(position, barline, unit, end, end_part, start, start_part)
  gap = end_part.sub(start_part)
  (borrowed, part) = in_beats(gap, 1)
  proof gap_is_exact(position, barline, unit, end, end_part, start, start_part, gap, borrowed, part)
  (end - start + borrowed, part)
}

fn after_beats(barline: Fraction, whole: i128, part: Fraction, unit: Int) -> Fraction
    fails fraction.Error {
  proved require -beats_from_barline_bound < whole < beats_from_barline_bound
  proved require is_part(part), 1 <= unit <= max_unit
  claim if succeeds { is_beats_after(result, barline, whole, part, unit) }
  claim if fails {
    fails :overflow
      and every position: Fraction { not is_beats_after(position, barline, whole, part, unit) }
  }

  (start, start_part) = in_beats(barline, unit)

  // Counting back from the beat's end keeps this between -1 and 1, so only its denominator can
  // overflow, and the answer's is a multiple of that.
  proof fraction.fits_as(
    start_part.numerator - start_part.denominator,
    start_part.denominator,
    start_part.numerator - start_part.denominator,
    start_part.denominator,
  )
  back = start_part.sub(fraction.one)
  proof rest_fits(barline, whole, part, unit, start, start_part, back)
  rest = back.add(part)
  proof rest_is_exact(barline, whole, part, unit, start, start_part, back, rest)
  from_beats(start + whole + 1, rest, unit)
}

// Returns position * unit, as a whole number and a part from 0 to below 1.
fn in_beats(position: Fraction, unit: Int) -> (i128, Fraction) fails fraction.Error {
  proved require 1 <= unit <= max_unit
  claim succeeds and -beats_from_zero_bound < result.0 < beats_from_zero_bound and is_part(result.1)
  claim succeeds and is_mixed(result.0, result.1, position.numerator * unit, position.denominator)

  top = i128(position.numerator) * unit
  part = Fraction(Int(top.floor_mod(position.denominator)), position.denominator)
  (top.floor_div(position.denominator), part)
}

// Returns (whole + rest) / unit. Nothing in `top` cancels with rest's denominator, so if a step
// overflows, the answer does too.
fn from_beats(whole: i128, rest: Fraction, unit: Int) -> Fraction fails fraction.Error {
  proved require 1 <= unit <= max_unit
  claim if succeeds {
    is_mixed(whole, rest, result.numerator * unit, result.denominator)
  }

  claim if fails {
    fails :overflow and every position: Fraction {
      not is_mixed(whole, rest, position.numerator * unit, position.denominator)
    }
  }

  proof top_fits(whole, rest, unit)
  top = whole.checked_mul(rest.denominator)?.checked_add(rest.numerator) else fail :overflow
  share = Fraction.from_wide(top, unit)
  proof dividing_beats(whole, rest, unit, share)
  share.div(Fraction.whole(rest.denominator))
}
