// Why counting whole beats apart from their parts is exact, and why no Fraction could hold an
// answer that overflows.
part of meters

// A number of beats after a barline leaves no choice of position.
proof fn position_is_unique(
  a: Fraction,
  b: Fraction,
  barline: Fraction,
  whole: Int,
  part: Fraction,
  unit: Int,
) {
  require unit > 0,
    is_beats_after(a, barline, whole, part, unit),
    is_beats_after(b, barline, whole, part, unit)
  claim a == b

  spec factor = barline.denominator * unit * part.denominator
  prove (a.numerator * b.denominator) * factor == (b.numerator * a.denominator) * factor
  fraction.equal_values_look_identical(a, b)
}

proof fn adding_beats(start: Fraction, length: Fraction, beats: Int, unit: Int) {
  spec top = start.numerator * length.denominator + length.numerator * start.denominator
  spec bottom = start.denominator * length.denominator

  require unit > 0, length.is_exactly(beats, unit)

  claim every end: Fraction {
    if end.is_exactly(top, bottom) { is_beats_after(end, start, beats, fraction.zero, unit) }
  }

  claim every end: Fraction {
    if is_beats_after(end, start, beats, fraction.zero, unit) { fraction.fits(top, bottom) }
  } by {
    fraction.fits_as(top, bottom, end.numerator, end.denominator)
  }
}

// With both ends counted in beats, the beats between them are the difference.
proof fn difference(
  position: Fraction,
  barline: Fraction,
  unit: Int,
  end: Int,
  end_part: Fraction,
  start: Int,
  start_part: Fraction,
  whole: Int,
  part: Fraction,
) {
  spec top =
    end_part.numerator * start_part.denominator - start_part.numerator * end_part.denominator
  spec bottom = end_part.denominator * start_part.denominator

  require is_mixed(end, end_part, position.numerator * unit, position.denominator)
  require is_mixed(start, start_part, barline.numerator * unit, barline.denominator)

  claim is_beats_after(position, barline, whole, part, unit)
    == is_mixed(whole - end + start, part, top, bottom)

  spec gap =
    (position.numerator * barline.denominator - barline.numerator * position.denominator) * unit
  spec under = position.denominator * barline.denominator
  same_value(
    whole * part.denominator + part.numerator,
    part.denominator,
    gap,
    under,
    (end - start) * bottom + top,
    bottom,
  )
}

// If a / b == c / d, then n / m is one of them just when it's the other.
proof fn same_value(n: Int, m: Int, a: Int, b: Int, c: Int, d: Int) {
  require b > 0, d > 0, a * d == c * b
  claim (n * b == a * m) == (n * d == c * m)
}

proof fn gap_fits(
  position: Fraction,
  barline: Fraction,
  unit: Int,
  end: Int,
  end_part: Fraction,
  start: Int,
  start_part: Fraction,
) {
  spec top =
    end_part.numerator * start_part.denominator - start_part.numerator * end_part.denominator
  spec bottom = end_part.denominator * start_part.denominator

  require is_part(end_part),
    is_mixed(end, end_part, position.numerator * unit, position.denominator)
  require is_part(start_part),
    is_mixed(start, start_part, barline.numerator * unit, barline.denominator)

  claim every whole: i128 {
    every part: Fraction {
      if is_beats_after(position, barline, whole, part, unit) { fraction.fits(top, bottom) }
    }
  } by {
    difference(position, barline, unit, end, end_part, start, start_part, whole, part)
    small_fits(
      top,
      bottom,
      (whole - end + start) * part.denominator + part.numerator,
      part.denominator,
    )
  }
}

// A value from -1 to 1 fits if it can be written over any Int.
proof fn small_fits(top: Int, bottom: Int, n: Int, d: Int) {
  require bottom > 0, -bottom <= top <= bottom, 0 < d <= Int.max_value(), n * bottom == top * d
  claim fraction.fits(top, bottom)

  fraction.fits_as(top, bottom, n, d)
}

proof fn gap_is_exact(
  position: Fraction,
  barline: Fraction,
  unit: Int,
  end: Int,
  end_part: Fraction,
  start: Int,
  start_part: Fraction,
  gap: Fraction,
  borrowed: Int,
  part: Fraction,
) {
  spec top =
    end_part.numerator * start_part.denominator - start_part.numerator * end_part.denominator
  spec bottom = end_part.denominator * start_part.denominator

  require is_mixed(end, end_part, position.numerator * unit, position.denominator)
  require is_mixed(start, start_part, barline.numerator * unit, barline.denominator)
  require gap.is_exactly(top, bottom), is_mixed(borrowed, part, gap.numerator, gap.denominator)

  claim is_beats_after(position, barline, end - start + borrowed, part, unit)

  difference(
    position,
    barline,
    unit,
    end,
    end_part,
    start,
    start_part,
    end - start + borrowed,
    part,
  )
}

// Counted in beats from 0, the position is start + whole + 1, and then back + part.
proof fn total(
  position: Fraction,
  barline: Fraction,
  whole: Int,
  part: Fraction,
  unit: Int,
  start: Int,
  start_part: Fraction,
  back: Fraction,
) {
  spec top = back.numerator * part.denominator + part.numerator * back.denominator
  spec bottom = back.denominator * part.denominator
  spec left = position.numerator * unit - (start + whole + 1) * position.denominator

  require is_mixed(start, start_part, barline.numerator * unit, barline.denominator)
  require back.is_exactly(start_part.numerator - start_part.denominator, start_part.denominator)

  claim is_beats_after(position, barline, whole, part, unit)
    == (left * bottom == top * position.denominator)

  spec gap =
    (position.numerator * barline.denominator - barline.numerator * position.denominator) * unit
  spec under = position.denominator * barline.denominator
  spec from_back = (start + 1) * back.denominator + back.numerator
  spec other_gap = position.numerator * unit * back.denominator - from_back * position.denominator
  same_value(
    whole * part.denominator + part.numerator,
    part.denominator,
    gap,
    under,
    other_gap,
    position.denominator * back.denominator,
  )
}

proof fn rest_fits(
  barline: Fraction,
  whole: Int,
  part: Fraction,
  unit: Int,
  start: Int,
  start_part: Fraction,
  back: Fraction,
) {
  spec top = back.numerator * part.denominator + part.numerator * back.denominator
  spec bottom = back.denominator * part.denominator

  require is_part(part), is_part(start_part)
  require is_mixed(start, start_part, barline.numerator * unit, barline.denominator)
  require back.is_exactly(start_part.numerator - start_part.denominator, start_part.denominator)

  claim every position: Fraction {
    if is_beats_after(position, barline, whole, part, unit) { fraction.fits(top, bottom) }
  } by {
    total(position, barline, whole, part, unit, start, start_part, back)
    small_fits(
      top,
      bottom,
      position.numerator * unit - (start + whole + 1) * position.denominator,
      position.denominator,
    )
  }
}

proof fn rest_is_exact(
  barline: Fraction,
  whole: Int,
  part: Fraction,
  unit: Int,
  start: Int,
  start_part: Fraction,
  back: Fraction,
  rest: Fraction,
) {
  spec top = back.numerator * part.denominator + part.numerator * back.denominator
  spec bottom = back.denominator * part.denominator

  require is_mixed(start, start_part, barline.numerator * unit, barline.denominator)
  require back.is_exactly(start_part.numerator - start_part.denominator, start_part.denominator)
  require rest.is_exactly(top, bottom)

  claim every position: Fraction {
    is_beats_after(position, barline, whole, part, unit)
      == is_mixed(start + whole + 1, rest, position.numerator * unit, position.denominator)
  } by {
    total(position, barline, whole, part, unit, start, start_part, back)
    same_value(
      position.numerator * unit - (start + whole + 1) * position.denominator,
      position.denominator,
      top,
      bottom,
      rest.numerator,
      rest.denominator,
    )
  }
}

// The answer's denominator is a multiple of rest's, so top / unit is the answer's numerator over
// the other factor. So top is no larger than that numerator times the unit.
proof fn top_fits(whole: Int, rest: Fraction, unit: Int) {
  spec top = whole * rest.denominator + rest.numerator

  require 1 <= unit <= max_unit

  claim every position: Fraction {
    if is_mixed(whole, rest, position.numerator * unit, position.denominator) {
      -beats_from_zero_bound < top < beats_from_zero_bound and fraction.fits(top, unit)
    }
  } by {
    spec left = position.numerator * unit - whole * position.denominator
    spec factor = divisors.true_gcd(left, position.denominator)
    fraction.is_multiple_of_reduced(left, position.denominator, rest.numerator, rest.denominator)
    prove position.numerator * unit == top * factor
    prove 1 <= factor <= position.denominator
    fraction.fits_as(top, unit, position.numerator, factor)
  }
}

proof fn dividing_beats(whole: Int, rest: Fraction, unit: Int, share: Fraction) {
  spec top = whole * rest.denominator + rest.numerator
  spec bottom = share.denominator * rest.denominator

  require unit > 0, share.is_exactly(top, unit)

  claim every position: Fraction {
    position.is_exactly(share.numerator, bottom)
      == is_mixed(whole, rest, position.numerator * unit, position.denominator)
  }

  claim every position: Fraction {
    if position.is_exactly(share.numerator, bottom) { fraction.fits(share.numerator, bottom) }
  } by {
    fraction.fits_as(share.numerator, bottom, position.numerator, position.denominator)
  }
}

// Of two positions that are counted from one barline, the one with fewer whole beats is earlier.
proof fn fewer_beats(
  a: Fraction,
  b: Fraction,
  barline: Fraction,
  a_whole: Int,
  a_part: Fraction,
  b_whole: Int,
  unit: Int,
) {
  require unit > 0, is_part(a_part), is_beats_after(a, barline, a_whole, a_part, unit)
  require is_beats_after(b, barline, b_whole, fraction.zero, unit)

  claim is_before(a, b) == (a_whole < b_whole)

  spec gap = a.numerator * b.denominator - b.numerator * a.denominator
  spec beats = (a_whole - b_whole) * a_part.denominator + a_part.numerator
  prove gap * (unit * a_part.denominator) == beats * (a.denominator * b.denominator)
}

// A position leaves no choice of whole beats.
proof fn beats_are_unique(
  position: Fraction,
  barline: Fraction,
  a: Int,
  a_part: Fraction,
  b: Int,
  b_part: Fraction,
  unit: Int,
) {
  require is_part(a_part), is_beats_after(position, barline, a, a_part, unit)
  require is_part(b_part), is_beats_after(position, barline, b, b_part, unit)
  claim a == b

  spec gap =
    (position.numerator * barline.denominator - barline.numerator * position.denominator) * unit
  spec under = position.denominator * barline.denominator
  is_floor(b, b_part, gap, under)
}

proof fn is_floor(whole: Int, part: Fraction, top: Int, bottom: Int) {
  require bottom > 0, is_part(part), is_mixed(whole, part, top, bottom)
  claim whole * bottom <= top < (whole + 1) * bottom
}
