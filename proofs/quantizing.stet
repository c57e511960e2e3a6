// Why the nearer of the two lines around a position, counted in grains, is the nearest of all.
part of meters

// `is_line` counts a line's steps in an Int and its bar in an i128, so the lemmas need bounds on
// both. This one is the first power of two above max_grid.
const grid_bound = 1 << 30

// No position is 2^75 bars from its meter's barline. Its own bar adds the meter's first to that,
// and the next bar adds one more, so each of these just has to be well above the one before.
const bars_in_meter_bound: i128 = 1 << 80
const bar_bound: i128 = 1 << 90
const next_bar_bound: i128 = 1 << 100

// So many grains after a barline, with `scale` of them in a whole note.
spec fn after(barline: Fraction, grains: Int, scale: Int) -> Ratio {
  exact(barline).plus(Ratio { top: grains, bottom: scale })
}

spec fn MeterMap.at_grain(self, index: Int, grains: Int, grid: Int) -> Ratio {
  after(@barlines[index], grains, @changes[index].unit * grid)
}

spec fn is_floor_of_gap(n: Int, start: Fraction, end: Fraction, scale: Int) -> Bool {
  opaque

  gap = exact(end).minus(exact(start)).times(scale, 1)
  n * gap.bottom <= gap.top < (n + 1) * gap.bottom
}

proof fn floors_subtract(
  start: Fraction,
  end: Fraction,
  scale: Int,
  from: Int,
  from_rest: Int,
  to: Int,
  to_rest: Int,
) {
  spec borrows = to_rest * start.denominator < from_rest * end.denominator

  require start.numerator * scale == from * start.denominator + from_rest,
    0 <= from_rest < start.denominator
  require end.numerator * scale == to * end.denominator + to_rest, 0 <= to_rest < end.denominator

  claim is_floor_of_gap(to - from - (if borrows { 1 } else { 0 }), start, end, scale)
}

proof fn grains_are_in_order(barline: Fraction, m: Int, n: Int, scale: Int) {
  require scale > 0, m <= n
  claim after(barline, m, scale).is_at_most(after(barline, n, scale))
}

// A position's whole halves say which side of any half grain it's on.
proof fn halves_give_side(barline: Fraction, position: Fraction, scale: Int, halves: Int, n: Int) {
  spec gap = exact(position).minus(exact(barline)).times(2 * scale, 1)

  require scale > 0, is_floor_of_gap(halves, barline, position, 2 * scale)

  claim (n <= halves) == (n * gap.bottom <= gap.top)
}

proof fn grain_is_on_side(barline: Fraction, position: Fraction, scale: Int, halves: Int, n: Int) {
  require scale > 0, is_floor_of_gap(halves, barline, position, 2 * scale)
  claim after(barline, n, scale).is_at_most(exact(position)) == (2 * n <= halves)

  halves_give_side(barline, position, scale, halves, 2 * n)
}

proof fn halves_choose_neighbor(
  barline: Fraction,
  position: Fraction,
  scale: Int,
  halves: Int,
  m: Int,
  n: Int,
) {
  spec low = after(barline, m, scale)
  spec high = after(barline, n, scale)

  require scale > 0, is_floor_of_gap(halves, barline, position, 2 * scale), 2 * m <= halves < 2 * n

  claim low.is_at_most(exact(position)) and exact(position).is_at_most(high)
  claim if halves < m + n {
    low.wins_over(high, exact(position))
  } else {
    high.wins_over(low, exact(position))
  }

  spec gap = exact(position).minus(exact(barline)).times(2 * scale, 1)
  grain_is_on_side(barline, position, scale, halves, m)
  grain_is_on_side(barline, position, scale, halves, n)
  halves_give_side(barline, position, scale, halves, m + n)
  ratios.winning_over_one_bottom(low, high, exact(position), 1)
  ratios.winning_over_one_bottom(high, low, exact(position), 1)
  spec x = low.top * high.bottom * position.denominator
  spec y = high.top * low.bottom * position.denominator
  spec z = position.numerator * low.bottom * high.bottom
  prove x + y - 2 * z == ((m + n) * gap.bottom - gap.top) * low.bottom

  // So the halves say which side of the midpoint the position is on.
  prove (x + y <= 2 * z) == (m + n <= halves)
}

proof fn line_in_grains(map: MeterMap, bar: Int, steps: Int, grid: Int) {
  spec index = meter_of(map.changes, bar)
  spec meter = map.changes[index]

  require grid > 0

  claim map.line(bar, steps, grid)
    == map.at_grain(index, beats_before(meter, bar) * grid + steps * meter.unit, grid)
  claim map.line(bar, steps, grid).bottom > 0
}

// A meter's bars end at the next meter's barline.
proof fn meter_ends(map: MeterMap, index: Int, grid: Int) {
  require grid > 0, 0 <= index < map.changes.size - 1
  claim map.at_grain(
    index,
    beats_before(map.changes[index], map.changes[index + 1].bar) * grid,
    grid,
  ).equals(exact(map.barlines[index + 1]))

  prove is_beats_after(
    map.barlines[index + 1],
    map.barlines[index],
    beats_before(map.changes[index], map.changes[index + 1].bar),
    fraction.zero,
    map.changes[index].unit,
  )
}

// What's up to the end of one meter is no later than what's from the start of a later one.
proof fn meters_are_in_order(map: MeterMap, i: Int, m: Int, j: Int, n: Int, grid: Int) {
  require grid > 0, 0 <= i < j < map.changes.size, 0 <= n

  spec end = beats_before(map.changes[i], map.changes[i + 1].bar) * grid

  require m <= end

  claim map.at_grain(i, m, grid).is_at_most(map.at_grain(j, n, grid))

  spec next = exact(map.barlines[i + 1])
  spec start = exact(map.barlines[j])
  meter_ends(map, i, grid)
  if is_before(map.barlines[j], map.barlines[i + 1]) {
    is_before_later(map, map.barlines[j], i + 1, j)
  }

  ratios.in_order(map.at_grain(i, m, grid), next, start)
  prove start.is_at_most(map.at_grain(j, n, grid))

  // The later meter's barline is between the two.
  ratios.in_order(map.at_grain(i, m, grid), start, map.at_grain(j, n, grid))
}

// The bar that the halves come to is in the same meter.
proof fn halves_stay_in_meter(
  map: MeterMap,
  position: Fraction,
  grid: Int,
  index: Int,
  halves: Int,
  bars: Int,
) {
  require grid > 0, is_in_meter(map.barlines, position, index)

  spec meter = map.changes[index]

  require is_floor_of_gap(halves, map.barlines[index], position, 2 * meter.unit * grid)
  require 2 * bars * meter.beats * grid <= halves < 2 * (bars + 1) * meter.beats * grid

  claim has_bar(map.changes, meter.bar + bars, index)

  // The position isn't before this meter's barline, and is before the next one's.
  grain_is_on_side(map.barlines[index], position, meter.unit * grid, halves, 0)
  prove index == 0 or halves >= 0
  if index < map.changes.size - 1 {
    spec end = beats_before(meter, map.changes[index + 1].bar) * grid
    meter_ends(map, index, grid)
    grain_is_on_side(map.barlines[index], position, meter.unit * grid, halves, end)
    if 2 * end <= halves {
      ratios.in_order(
        exact(map.barlines[index + 1]),
        map.at_grain(index, end, grid),
        exact(position),
      )
    }

    // So its bar is before the next meter's first.
    bars_in_grains(meter, map.changes[index + 1].bar, meter.bar + bars, grid)
  }
}

// Where a step starts and ends, in grains from its meter's barline.
spec fn step_start(meter: MeterChange, bar: Int, steps: Int, grid: Int) -> Int {
  beats_before(meter, bar) * grid + steps * meter.unit
}

spec fn step_end(meter: MeterChange, bar: Int, steps: Int, grid: Int) -> Int {
  min(step_start(meter, bar, steps + 1, grid), step_start(meter, bar + 1, 0, grid))
}

proof fn bars_in_grains(meter: MeterChange, a: Int, b: Int, grid: Int) {
  require grid > 0, meter.beats > 0
  claim if a <= b {
    beats_before(meter, a) * grid <= beats_before(meter, b) * grid
  }
}

proof fn earlier_step_has_ended(
  map: MeterMap,
  bar: Int,
  steps: Int,
  later_bar: Int,
  later_steps: Int,
  grid: Int,
) {
  spec i = meter_of(map.changes, bar)
  spec j = meter_of(map.changes, later_bar)
  spec end = step_end(map.changes[i], bar, steps, grid)
  spec start = step_start(map.changes[j], later_bar, later_steps, grid)

  require grid > 0, later_steps >= 0, bar < later_bar or (bar == later_bar and steps < later_steps)

  claim map.at_grain(i, end, grid).is_at_most(map.line(later_bar, later_steps, grid))

  line_in_grains(map, later_bar, later_steps, grid)
  if i == j {
    bars_in_grains(map.changes[i], bar + 1, later_bar, grid)
    grains_are_in_order(map.barlines[i], end, start, map.changes[i].unit * grid)
  } else {
    // The earlier bar has ended by the end of its meter.
    bars_in_grains(map.changes[i], bar + 1, map.changes[i + 1].bar, grid)
    meters_are_in_order(map, i, end, j, start, grid)
  }
}

proof fn no_line_is_inside_a_step(
  map: MeterMap,
  bar: Int,
  steps: Int,
  other_bar: Int,
  other_steps: Int,
  grid: Int,
) {
  spec index = meter_of(map.changes, bar)
  spec end = map.at_grain(index, step_end(map.changes[index], bar, steps, grid), grid)
  spec other = map.line(other_bar, other_steps, grid)

  require grid > 0, map.has_step(bar, steps, grid), map.has_step(other_bar, other_steps, grid)

  claim other.is_at_most(map.line(bar, steps, grid)) or end.is_at_most(other)

  line_in_grains(map, other_bar, other_steps, grid)
  if bar < other_bar or (bar == other_bar and steps < other_steps) {
    earlier_step_has_ended(map, bar, steps, other_bar, other_steps, grid)
  } else if bar != other_bar or steps != other_steps {
    spec j = meter_of(map.changes, other_bar)
    spec other_end = step_end(map.changes[j], other_bar, other_steps, grid)
    earlier_step_has_ended(map, other_bar, other_steps, bar, steps, grid)
    grains_are_in_order(
      map.barlines[j],
      step_start(map.changes[j], other_bar, other_steps, grid),
      other_end,
      map.changes[j].unit * grid,
    )
  }
}

proof fn is_line_at(map: MeterMap, position: Ratio, bar: Int, steps: Int, grid: Int) {
  require -next_bar_bound < bar < next_bar_bound,
    0 < grid < grid_bound,
    map.has_step(bar, steps, grid)
  require map.line(bar, steps, grid).equals(position)
  claim map.is_line(position, grid)
}

// A step ends at the next one, or at the next barline, which may be in the next meter.
proof fn step_ends_on_line(map: MeterMap, bar: Int, steps: Int, grid: Int) {
  spec index = meter_of(map.changes, bar)
  spec end = map.at_grain(index, step_end(map.changes[index], bar, steps, grid), grid)

  require -bar_bound < bar < bar_bound, 0 < grid < grid_bound, steps >= 0

  claim map.is_line(end, grid)

  if map.has_step(bar, steps + 1, grid) {
    line_in_grains(map, bar, steps + 1, grid)
  } else {
    meter_has_bar(map.changes, bar)
    meter_has_bar(map.changes, bar + 1)
    line_in_grains(map, bar + 1, 0, grid)
    prove end == map.at_grain(index, beats_before(map.changes[index], bar + 1) * grid, grid)
    if not has_bar(map.changes, bar + 1, index) {
      prove map.changes[index + 1].bar == bar + 1
      meter_ends(map, index, grid)
      ratios.in_order(map.line(bar + 1, 0, grid), exact(map.barlines[index + 1]), end)
    }

    is_line_at(map, end, bar + 1, 0, grid)
  }
}

proof fn nearer_end_is_nearest(
  map: MeterMap,
  position: Fraction,
  grid: Int,
  halves: Int,
  bar: Int,
  steps: Int,
) {
  spec index = meter_of(map.changes, bar)
  spec meter = map.changes[index]
  spec m = step_start(meter, bar, steps, grid)
  spec n = step_end(meter, bar, steps, grid)
  spec nearer = map.at_grain(index, if halves < m + n { m } else { n }, grid)

  require -bar_bound < bar < bar_bound, 0 < grid < grid_bound, map.has_step(bar, steps, grid)
  require is_floor_of_gap(halves, map.barlines[index], position, 2 * meter.unit * grid),
    2 * m <= halves < 2 * n

  claim map.is_nearest(nearer, position, grid)

  spec low = map.at_grain(index, m, grid)
  spec high = map.at_grain(index, n, grid)
  is_line_at(map, low, bar, steps, grid)
  step_ends_on_line(map, bar, steps, grid)
  halves_choose_neighbor(map.barlines[index], position, meter.unit * grid, halves, m, n)
  prove every other_bar: i128 {
    every other_steps: Int {
      if map.has_step(other_bar, other_steps, grid) {
        nearer.wins_over(map.line(other_bar, other_steps, grid), exact(position))
      }
    }
  } by {
    no_line_is_inside_a_step(map, bar, steps, other_bar, other_steps, grid)
    ratios.winner_of_neighbors(low, high, map.line(other_bar, other_steps, grid), exact(position))
  }
}

// The line is the nearer end of the step that's `rest` half grains into a bar of that length.
spec fn is_nearer_end(line: Int, rest: Int, step: Int, length: Int) -> Bool {
  earlier = rest / (2 * step) * step
  later = min(earlier + step, length)
  line == if rest < earlier + later { earlier } else { later }
}

// The halves come to so many bars, and `rest` are left over.
proof fn line_is_nearest(
  map: MeterMap,
  position: Fraction,
  grid: Int,
  index: Int,
  halves: Int,
  bars: Int,
  rest: Int,
  line: Int,
) {
  require 0 < grid < grid_bound,
    -bars_in_meter_bound < bars < bars_in_meter_bound,
    is_in_meter(map.barlines, position, index)

  spec meter = map.changes[index]
  spec length = meter.beats * grid
  spec steps = rest / (2 * meter.unit)
  spec later = min(steps * meter.unit + meter.unit, length)

  require is_floor_of_gap(halves, map.barlines[index], position, 2 * meter.unit * grid)
  require halves == bars * 2 * length + rest, 0 <= rest < 2 * length
  require is_nearer_end(line, rest, meter.unit, length)

  claim map.is_nearest(map.at_grain(index, bars * length + line, grid), position, grid)

  halves_stay_in_meter(map, position, grid, index, halves, bars)
  meter_has_bar(map.changes, meter.bar + bars)

  // The later of the two lines is where the position's step ends.
  prove step_end(meter, meter.bar + bars, steps, grid) == bars * length + later
  nearer_end_is_nearest(map, position, grid, halves, meter.bar + bars, steps)
}

proof fn equal_is_nearest(map: MeterMap, a: Ratio, b: Ratio, position: Fraction, grid: Int) {
  require grid > 0, map.is_nearest(a, position, grid), a.equals(b)
  claim map.is_nearest(b, position, grid)

  prove every bar: i128 {
    every steps: Int {
      if map.has_step(bar, steps, grid) { b.wins_over(map.line(bar, steps, grid), exact(position)) }
    }
  } by {
    ratios.equals_win_alike(a, b, map.line(bar, steps, grid), exact(position))
  }
}

proof fn nearest_wins(map: MeterMap, line: Ratio, other: Ratio, position: Fraction, grid: Int) {
  require map.is_nearest(line, position, grid), map.is_line(other, grid)
  claim line.bottom > 0 and line.wins_over(other, exact(position))

  prove every bar: i128 {
    every steps: Int {
      if map.has_step(bar, steps, grid) and map.line(bar, steps, grid).equals(other) {
        line.wins_over(other, exact(position))
      }
    }
  } by {
    ratios.equals_win_alike(map.line(bar, steps, grid), other, line, exact(position))
  }
}

pub proof fn nearest_lines_are_in_order(
  map: MeterMap,
  a: Fraction,
  b: Fraction,
  first: Ratio,
  second: Ratio,
  grid: Int,
) {
  require exact(a).is_at_most(exact(b)),
    map.is_nearest(first, a, grid),
    map.is_nearest(second, b, grid)
  claim first.is_at_most(second)

  nearest_wins(map, first, second, a, grid)

  // Each line wins over the other at its own position.
  nearest_wins(map, second, first, b, grid)
  ratios.winners_are_in_order(first, second, exact(a), exact(b))
}

proof fn same_in_beats(
  position: Fraction,
  barline: Fraction,
  whole: Int,
  part: Fraction,
  unit: Int,
  grains: Int,
  grid: Int,
) {
  require unit > 0, grid > 0, is_mixed(whole, part, grains, grid)
  claim is_beats_after(position, barline, whole, part, unit)
    == after(barline, grains, unit * grid).equals(exact(position))
}

// A Fraction is the nearest line just when it's as many beats after the barline.
proof fn grains_make_beats(
  map: MeterMap,
  position: Fraction,
  grid: Int,
  index: Int,
  bars: Int,
  line: Int,
  part: Fraction,
) {
  require grid > 0, 0 <= index < map.changes.size, part.is_exactly(line % grid, grid)

  spec meter = map.changes[index]
  spec grains = bars * (meter.beats * grid) + line
  spec whole = bars * meter.beats + line / grid
  spec nearest = map.at_grain(index, grains, grid)

  require map.is_nearest(nearest, position, grid)

  claim every answer: Fraction {
    is_beats_after(answer, map.barlines[index], whole, part, meter.unit)
      == map.is_nearest(exact(answer), position, grid)
  } by {
    same_in_beats(answer, map.barlines[index], whole, part, meter.unit, grains, grid)
    if nearest.equals(exact(answer)) {
      equal_is_nearest(map, nearest, exact(answer), position, grid)
    }

    if map.is_nearest(exact(answer), position, grid) {
      nearest_lines_are_in_order(map, position, position, nearest, exact(answer), grid)
      nearest_lines_are_in_order(map, position, position, exact(answer), nearest, grid)
    }
  }
}

pub proof fn line_is_its_own_nearest(map: MeterMap, position: Fraction, grid: Int) {
  require grid > 0, map.is_line(exact(position), grid)
  claim map.is_nearest(exact(position), position, grid)
  claim every line: Fraction {
    if map.is_nearest(exact(line), position, grid) { line == position }
  } by {
    nearest_lines_are_in_order(map, position, position, exact(line), exact(position), grid)
    nearest_lines_are_in_order(map, position, position, exact(position), exact(line), grid)
    fraction.equal_values_look_identical(line, position)
  }

  prove every bar: i128 {
    every steps: Int {
      if map.has_step(bar, steps, grid) {
        exact(position).wins_over(map.line(bar, steps, grid), exact(position))
      }
    }
  } by {
    ratios.target_wins(exact(position), map.line(bar, steps, grid))
  }
}

pub proof fn barline_is_a_line(map: MeterMap, bar: Int, position: Fraction, grid: Int) {
  require 0 < grid < grid_bound, Int.min_value() <= bar <= Int.max_value()
  require map.is_at(Place { bar, beat: 1, part: fraction.zero }, position)
  claim map.is_line(exact(position), grid)

  spec index = meter_of(map.changes, bar)
  spec meter = map.changes[index]
  spec whole = beats_before(meter, bar)
  same_in_beats(position, map.barlines[index], whole, fraction.zero, meter.unit, whole * grid, grid)
  line_in_grains(map, bar, 0, grid)
}

// Half a step is `unit` half grains.
proof fn line_is_close(
  barline: Fraction,
  position: Fraction,
  unit: Int,
  grid: Int,
  halves: Int,
  grains: Int,
  whole: Int,
  part: Fraction,
) {
  require unit > 0, grid > 0, is_floor_of_gap(halves, barline, position, 2 * unit * grid)
  require -unit <= halves - 2 * grains < unit, is_mixed(whole, part, grains, grid)
  claim every answer: Fraction {
    if is_beats_after(answer, barline, whole, part, unit) {
      is_within_half_a_step(answer, position, grid)
    }
  } by {
    same_in_beats(answer, barline, whole, part, unit, grains, grid)
    grain_is_close(barline, position, answer, unit, grid, halves, grains)
  }
}

proof fn grain_is_close(
  barline: Fraction,
  position: Fraction,
  answer: Fraction,
  unit: Int,
  grid: Int,
  halves: Int,
  grains: Int,
) {
  require unit > 0, grid > 0, is_floor_of_gap(halves, barline, position, 2 * unit * grid)
  require -unit <= halves - 2 * grains < unit,
    after(barline, grains, unit * grid).equals(exact(answer))
  claim is_within_half_a_step(answer, position, grid)

  spec gap = exact(position).minus(exact(barline)).times(2 * unit * grid, 1)
  spec moved = exact(answer).minus(exact(position))
  spec excess = 2 * grains * gap.bottom - gap.top
  bounds_scale(
    2 * grid * moved.top,
    unit * barline.denominator,
    excess,
    answer.denominator,
    position.denominator,
  )
}

proof fn bounds_scale(a: Int, i: Int, b: Int, j: Int, limit: Int) {
  require i > 0, j > 0, a * i == b * j, -limit * i <= b <= limit * i
  claim -limit * j <= a <= limit * j
}

// This is all of quantize's reasoning. The beats that it counts lead to the nearest line and to no
// other Fraction, and that line is within half a step.
proof fn beats_reach_nearest(
  map: MeterMap,
  position: Fraction,
  grid: Int,
  index: Int,
  halves: Int,
  bars: Int,
  rest: Int,
  line: Int,
  part: Fraction,
) {
  require 0 < grid < grid_bound,
    -bars_in_meter_bound < bars < bars_in_meter_bound,
    is_in_meter(map.barlines, position, index)

  spec meter = map.changes[index]
  spec barline = map.barlines[index]
  spec length = meter.beats * grid
  spec whole = bars * meter.beats + line / grid

  require is_floor_of_gap(halves, barline, position, 2 * meter.unit * grid)
  require halves == bars * 2 * length + rest, 0 <= rest < 2 * length
  require is_nearer_end(line, rest, meter.unit, length), part.is_exactly(line % grid, grid)

  claim is_part(part)
  claim every answer: Fraction {
    is_beats_after(answer, barline, whole, part, meter.unit)
      == map.is_nearest(exact(answer), position, grid)
  }

  claim every answer: Fraction {
    if is_beats_after(answer, barline, whole, part, meter.unit) {
      is_within_half_a_step(answer, position, grid)
    }
  }

  line_is_nearest(map, position, grid, index, halves, bars, rest, line)
  grains_make_beats(map, position, grid, index, bars, line, part)
  line_is_close(barline, position, meter.unit, grid, halves, bars * length + line, whole, part)
}
