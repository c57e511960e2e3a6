// Why no fraction of two Ints lies between a summary's `near` and the rest that it stands for.
part of summaries

proof fn one_is_nearest(low: Near, high: Near, fixed: Int, x: Ratio) {
  require are_adjacent(low, high), low.bottom + high.bottom > Int.max_value()
  require low.top * fixed_one <= fixed * low.bottom, fixed * high.bottom < high.top * fixed_one
  require x.bottom > 0, fixed * x.bottom <= x.top * fixed_one < (fixed + 1) * x.bottom

  claim is_nearest_below(if high.ratio().is_at_most(x) { high } else { low }, x)

  spec leading = Ratio { top: fixed, bottom: fixed_one }
  if high.ratio().is_at_most(x) {
    prove every n: Int {
      every d: Int {
        if d > 0 and n * x.bottom <= x.top * d { n * high.bottom <= high.top * d }
      }
    } by {
      ratios.in_order(Ratio { top: n, bottom: d }, x, Ratio { top: fixed + 1, bottom: fixed_one })
      is_too_close(n, d, high, fixed)
    }
  } else {
    ratios.in_order(low.ratio(), leading, x)
    prove every n: Int {
      every d: Int {
        if d > 0 and n * x.bottom <= x.top * d { n * low.bottom <= low.top * d }
      }
    } by {
      ratios.in_order(Ratio { top: n, bottom: d }, x, high.ratio())

      // If n / d were between the two, both brackets would be positive, and d wouldn't be an Int.
      prove d
        == low.bottom * (high.top * d - n * high.bottom)
          + high.bottom * (n * low.bottom - low.top * d)
    }
  }
}

// Anything above `high` is too far from it to have the same leading bits.
proof fn is_too_close(n: Int, d: Int, high: Near, fixed: Int) {
  require 0 < d <= Int.max_value(), n * fixed_one <= (fixed + 1) * d
  require fixed * high.bottom < high.top * fixed_one
  claim n * high.bottom <= high.top * d

  mul_monotonic(n * fixed_one, (fixed + 1) * d, high.bottom)
  mul_monotonic(fixed * high.bottom, high.top * fixed_one, d)
}

// Times a factor, `near` has the same floor as x, and is whole if x is.
proof fn same_floor(near: Near, x: Ratio, factor: Int, whole: Int) {
  require is_nearest_below(near, x), x.top < x.bottom, 0 < factor <= Int.max_value()
  require whole * near.bottom <= near.top * factor < (whole + 1) * near.bottom

  claim 0 <= whole < factor
  claim whole * x.bottom <= x.top * factor < (whole + 1) * x.bottom
  claim (whole * x.bottom == x.top * factor)
    == (near.ratio().equals(x) and whole * near.bottom == near.top * factor)

  is_not_above(near, x, whole + 1, factor)
}

proof fn is_not_above(near: Near, x: Ratio, n: Int, d: Int) {
  require is_nearest_below(near, x), 0 <= n <= Int.max_value(), 0 < d <= Int.max_value()
  claim if n * x.bottom <= x.top * d { n * near.bottom <= near.top * d }
}
