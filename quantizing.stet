// Finds the nearest line of a grid that starts afresh at every barline.
part of meters

// So many steps after its barline is still inside the bar.
spec fn MeterMap.has_step(self, bar: Int, steps: Int, grid: Int) -> Bool {
  meter = @changes[meter_of(@changes, bar)]
  0 <= steps and steps * meter.unit < meter.beats * grid
}

// The position that's so many steps after a bar's barline. It may not fit in a Fraction.
spec fn MeterMap.line(self, bar: Int, steps: Int, grid: Int) -> Ratio {
  opaque

  index = meter_of(@changes, bar)
  meter = @changes[index]
  barline =
    exact(@barlines[index]).plus(Ratio { top: beats_before(meter, bar), bottom: meter.unit })
  barline.plus(Ratio { top: steps, bottom: grid })
}

// An i128 can number the bar of any Fraction, and those around it.
pub spec fn MeterMap.is_line(self, position: Ratio, grid: Int) -> Bool {
  opaque

  any bar: i128 {
    any steps: Int {
      @has_step(bar, steps, grid) and @line(bar, steps, grid).equals(position)
    }
  }
}

// It's a line, no line of any bar is nearer to the position, and none that's as near is later.
pub spec fn MeterMap.is_nearest(self, line: Ratio, position: Fraction, grid: Int) -> Bool {
  opaque

  @is_line(line, grid) and every bar: i128 {
    every steps: Int {
      if @has_step(bar, steps, grid) { line.wins_over(@line(bar, steps, grid), exact(position)) }
    }
  }
}

pub spec fn is_within_half_a_step(a: Fraction, b: Fraction, grid: Int) -> Bool {
  opaque

  gap = exact(a).minus(exact(b))
  -gap.bottom <= 2 * grid * gap.top <= gap.bottom
}

// This counts in grains from the meter's barline. A beat is `grid` grains and a step is `unit`, so
// every line is at a whole grain and every tie at a whole half. It doesn't use the position's place
// or its bar's barline, which may not fit when the answer does.
pub fn MeterMap.quantize(self, position: Fraction, grid: Grid) -> Fraction fails fraction.Error {
  claim if succeeds { @is_nearest(exact(result), position, grid) }
  claim if succeeds { is_within_half_a_step(result, position, grid) }
  claim if fails {
    fails :overflow and every line: Fraction { not @is_nearest(exact(line), position, grid) }
  }

  index = @meter_at(position)
  meter = @changes[index]
  bar_length = meter.beats * grid

  halves = floor_of_gap(@barlines[index], position, 2 * meter.unit * grid)
  bars = halves.floor_div(2 * bar_length)
  halves_into_bar = Int(halves.floor_mod(2 * bar_length))
  line = nearest_line(halves_into_bar, meter.unit, bar_length)

  part = Fraction(line % grid, grid)
  whole_beats = bars * meter.beats + line / grid
  proof beats_reach_nearest(self, position, grid, index, halves, bars, halves_into_bar, line, part)
  after_beats(@barlines[index], whole_beats, part, meter.unit)
}

// Returns (end - start) * scale, rounded down.
fn floor_of_gap(start: Fraction, end: Fraction, scale: Int) -> i128 {
  // The scale is half grains to the whole note, so it's at most 2 * max_unit * max_grid.
  proved require 0 < scale < 1 << 41
  claim is_floor_of_gap(result, start, end, scale)

  // Two Fractions are less than 2^64 apart, and a bit more covers the rounding.
  claim -(1 << 65) * scale < result < (1 << 65) * scale

  from = i128(start.numerator) * scale
  to = i128(end.numerator) * scale
  borrows = to.floor_mod(end.denominator) * start.denominator
    < from.floor_mod(start.denominator) * end.denominator
  proof floors_subtract(
    start,
    end,
    scale,
    from.floor_div(start.denominator),
    from.floor_mod(start.denominator),
    to.floor_div(end.denominator),
    to.floor_mod(end.denominator),
  )
  to.floor_div(end.denominator) - from.floor_div(start.denominator) - Int(borrows)
}

// Returns the line, in grains, for a position that's so many whole half grains into its bar. That
// may be the next barline, where the bar's last step ends.
fn nearest_line(halves: Int, step: Int, bar_length: Int) -> Int {
  // A bar has at most max_beats * max_grid grains, which is below 2^40.
  proved require 1 <= step <= max_unit, 0 <= halves < 2 * bar_length, bar_length < 1 << 40
  claim 0 <= result <= bar_length and -step <= halves - 2 * result < step

  earlier = halves / (2 * step) * step
  later = min(earlier + step, bar_length)
  if halves < earlier + later { earlier } else { later }
}
