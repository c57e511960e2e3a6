// The half of a timeline that goes between positions and bars.
part proofs/meters, proofs/lines

import ./divisors
import ./fraction { Fraction }
import ./limits { Grid, last_bar, max_beats, max_changes, max_unit }
import ./ratios { Ratio, exact }
import ./refusals { MeterFault, Refusal }
import ./searching { index_in_force }

// From this bar on, there are `beats` beats in a bar, and `unit` of them in a whole note.
pub data MeterChange { bar: Int, beats: Int, unit: Int }

// Beats count from 1, and `part` is how much of this one has gone, from 0 to below 1.
pub data Place { bar: Int, beat: Int, part: Fraction }

pub spec fn are_good(changes: [MeterChange]) -> Bool {
  1 <= changes.size <= 10_000
    and changes[0].bar == 1
    and every change in changes {
      change.bar <= 1_000_000 and 1 <= change.beats <= 1000 and 1 <= change.unit <= 1000
    }
    and every i in 1..changes.size { changes[i - 1].bar < changes[i].bar }
}

// The position is whole + part beats after the barline, with `unit` beats in a whole note.
spec fn is_beats_after(
  position: Fraction,
  barline: Fraction,
  whole: Int,
  part: Fraction,
  unit: Int,
) -> Bool {
  opaque

  gap = position.numerator * barline.denominator - barline.numerator * position.denominator
  is_mixed(whole, part, gap * unit, position.denominator * barline.denominator)
}

// whole + part == top / bottom
spec fn is_mixed(whole: Int, part: Fraction, top: Int, bottom: Int) -> Bool {
  (whole * part.denominator + part.numerator) * bottom == top * part.denominator
}

spec fn is_part(part: Fraction) -> Bool { 0 <= part.numerator < part.denominator }

// The first `count` of these are where the meters start.
pub spec fn are_barlines(barlines: [Fraction], changes: [MeterChange], count: Int) -> Bool {
  1 <= count <= min(barlines.size, changes.size)
    and barlines[0].numerator == 0
    and every i in 1..count {
      is_beats_after(
        barlines[i],
        barlines[i - 1],
        beats_before(changes[i - 1], changes[i].bar),
        fraction.zero,
        changes[i - 1].unit,
      )
    }
}

spec fn beats_before(meter: MeterChange, bar: Int) -> Int { (bar - meter.bar) * meter.beats }

// The index of the meter that a bar is in.
spec fn meter_of(changes: [MeterChange], bar: Int) -> Int {
  changes.find_last_where(change => change.bar <= bar) else 0
}

pub fn check(changes: [MeterChange]) fails Refusal {
  claim succeeds == are_good(changes)

  if changes.is_empty() { fail :no_meter_changes }
  if changes.size > max_changes { fail :too_many_meter_changes }
  for index in 0..changes.size {
    if fault_at(changes, index) is some(fault) { fail :meter_change(index, fault) }
  }
}

fn fault_at(changes: [MeterChange], index: Int) -> MeterFault? {
  require 0 <= index < changes.size

  MeterChange { bar, beats, unit } = changes[index]
  if index == 0 and bar != 1 { return :not_at_bar_one }
  if index > 0 and bar <= changes[index - 1].bar { return :out_of_order }
  if bar > last_bar { return :too_late }
  if not (1 <= beats <= max_beats) { return :beats_out_of_range }
  if not (1 <= unit <= max_unit) { :unit_out_of_range } else { none }
}

// Each change starts at the barline that has its index.
pub type MeterMap { pub readonly changes: List<MeterChange>, barlines: List<Fraction> }
  claim are_good(@changes) and @barlines.size == @changes.size
  claim are_barlines(@barlines, @changes, @changes.size)

pub spec fn MeterMap.has_beat(self, place: Place) -> Bool {
  1 <= place.beat <= @changes[meter_of(@changes, place.bar)].beats
}

pub spec fn MeterMap.has(self, place: Place) -> Bool { @has_beat(place) and is_part(place.part) }

// There's such a place, and it's exactly at that position.
pub spec fn MeterMap.is_at(self, place: Place, position: Fraction) -> Bool {
  index = meter_of(@changes, place.bar)
  meter = @changes[index]
  whole = beats_before(meter, place.bar) + place.beat - 1
  @has(place) and is_beats_after(position, @barlines[index], whole, place.part, meter.unit)
}

// So a claim that uses `is_at` leaves no choice of position.
pub proof fn place_has_one_position(map: MeterMap, place: Place, a: Fraction, b: Fraction) {
  require map.is_at(place, a), map.is_at(place, b)
  claim a == b

  spec index = meter_of(map.changes, place.bar)
  spec meter = map.changes[index]
  spec whole = beats_before(meter, place.bar) + place.beat - 1
  position_is_unique(a, b, map.barlines[index], whole, place.part, meter.unit)
}

// So many steps after its barline is still inside the bar.
spec fn MeterMap.has_step(self, bar: Int, steps: Int, grid: Int) -> Bool {
  meter = @changes[meter_of(@changes, bar)]
  0 <= steps and steps * meter.unit < meter.beats * grid
}

// The position that's so many steps after a bar's barline. It may not fit in a Fraction.
spec fn MeterMap.line(self, bar: Int, steps: Int, grid: Int) -> Ratio {
  opaque

  index = meter_of(@changes, bar)
  meter = @changes[index]
  barline =
    exact(@barlines[index]).plus(Ratio { top: beats_before(meter, bar), bottom: meter.unit })
  barline.plus(Ratio { top: steps, bottom: grid })
}

// An i128 can number the bar of any Fraction, and those around it.
pub spec fn MeterMap.is_line(self, position: Ratio, grid: Int) -> Bool {
  opaque

  any bar: i128 {
    any steps: Int {
      @has_step(bar, steps, grid) and @line(bar, steps, grid).equals(position)
    }
  }
}

// It's a line, no line of any bar is nearer to the position, and none that's as near is later.
pub spec fn MeterMap.is_nearest(self, line: Ratio, position: Fraction, grid: Int) -> Bool {
  opaque

  @is_line(line, grid) and every bar: i128 {
    every steps: Int {
      if @has_step(bar, steps, grid) { line.wins_over(@line(bar, steps, grid), exact(position)) }
    }
  }
}

pub spec fn is_within_half_a_step(a: Fraction, b: Fraction, grid: Int) -> Bool {
  opaque

  gap = exact(a).minus(exact(b))
  -gap.bottom <= 2 * grid * gap.top <= gap.bottom
}

pub fn MeterMap.new(changes: [MeterChange]) -> MeterMap fails fraction.Error {
  proved require are_good(changes)
  claim if succeeds { result.changes == changes }
  claim if fails {
    fails :overflow
      and every others: List<Fraction> { not are_barlines(others, changes, changes.size) }
  }

  // No bar is before the first, so the gap between two can't overflow.
  proof bars_are_in_order(changes)
  var barlines: List<Fraction> = [fraction.zero]
  for index in 1..changes.size {
    // Each meter so far starts where the bars of the one before it end.
    invariant barlines.size == index and are_barlines(barlines, changes, index)

    meter = changes[index - 1]
    proof meter_starts_are_unique(barlines, changes, index)
    barlines.push(
      barline_after(barlines[index - 1], (changes[index].bar - meter.bar) * meter.beats, meter.unit)
    )
  }

  MeterMap { changes, barlines }
}

fn barline_after(start: Fraction, beats: Int, unit: Int) -> Fraction fails fraction.Error {
  proved require unit > 0
  claim if succeeds { is_beats_after(result, start, beats, fraction.zero, unit) }
  claim if fails {
    fails :overflow
      and every end: Fraction { not is_beats_after(end, start, beats, fraction.zero, unit) }
  }

  length = Fraction(beats, unit)
  proof adding_beats(start, length, beats, unit)
  start.add(length)
}

// Returns the index of the meter that holds at a position.
fn MeterMap.meter_at(self, position: Fraction) -> Int {
  claim 0 <= result < @changes.size and is_in_meter(@barlines, position, result)

  index_in_force(@barlines, barline => not position.is_less_than(barline))
}

pub fn MeterMap.place_of(self, position: Fraction) -> Place fails fraction.Error {
  claim if succeeds { @is_at(result, position) }
  claim if fails {
    fails :overflow and every place: Place { not @is_at(place, position) }
  }

  index = @meter_at(position)
  meter = @changes[index]
  proof places_are_in_meter(self, position, index)
  (gone, part) = beats_since(@barlines[index], position, meter.unit)
  proof beats_make_place(self, position, index, gone, part)
  Place {
    bar: Int.of(meter.bar + gone.floor_div(meter.beats)) else fail :overflow,
    beat: Int(gone.floor_mod(meter.beats)) + 1,
    part,
  }
}

// Whole beats are kept apart from what's left over, both here and in `after_beats`. The distance
// from the meter's barline may not fit in a Fraction when the answer does.
fn beats_since(barline: Fraction, position: Fraction, unit: Int) -> (i128, Fraction)
    fails fraction.Error {
  proved require 1 <= unit <= max_unit
  claim if succeeds { -(1 << 80) < result.0 < 1 << 80 }
  claim if succeeds {
    is_part(result.1) and is_beats_after(position, barline, result.0, result.1, unit)
  }

  claim if fails {
    fails :overflow and every whole: i128 {
      every part: Fraction {
        not (is_part(part) and is_beats_after(position, barline, whole, part, unit))
      }
    }
  }

  (end, end_part) = in_beats(position, unit)
  (start, start_part) = in_beats(barline, unit)

  // This difference has the same denominator as the answer's part.
  proof gap_fits(position, barline, unit, end, end_part, start, start_part)
  gap = end_part.sub(start_part)
  (borrowed, part) = in_beats(gap, 1)
  proof gap_is_exact(position, barline, unit, end, end_part, start, start_part, gap, borrowed, part)
  (end - start + borrowed, part)
}

pub fn MeterMap.position_of(self, place: Place) -> Fraction fails Refusal | fraction.Error {
  claim (fails Refusal) == not @has(place)
  claim if succeeds { @is_at(place, result) }
  claim if fails and @has(place) {
    fails :overflow and every position: Fraction { not @is_at(place, position) }
  }

  index = index_in_force(@changes, change => change.bar <= place.bar)
  proof bars_are_in_order(@changes)
  meter = @changes[index]
  if not (1 <= place.beat <= meter.beats) { fail Refusal.no_such_beat }
  if place.part.floor() != 0 { fail Refusal.part_out_of_range }
  gone = (i128(place.bar) - meter.bar) * meter.beats + place.beat - 1
  after_beats(@barlines[index], gone, place.part, meter.unit)
}

fn after_beats(barline: Fraction, whole: i128, part: Fraction, unit: Int) -> Fraction
    fails fraction.Error {
  proved require -(1 << 80) < whole < 1 << 80, is_part(part), 1 <= unit <= max_unit
  claim if succeeds { is_beats_after(result, barline, whole, part, unit) }
  claim if fails {
    fails :overflow
      and every position: Fraction { not is_beats_after(position, barline, whole, part, unit) }
  }

  (start, start_part) = in_beats(barline, unit)

  // Counting back from the beat's end keeps this between -1 and 1, so only its denominator can
  // overflow, and the answer's is a multiple of that.
  proof fraction.fits_as(
    start_part.numerator - start_part.denominator,
    start_part.denominator,
    start_part.numerator - start_part.denominator,
    start_part.denominator,
  )
  back = start_part.sub(fraction.one)
  proof rest_fits(barline, whole, part, unit, start, start_part, back)
  rest = back.add(part)
  proof rest_is_exact(barline, whole, part, unit, start, start_part, back, rest)
  from_beats(start + whole + 1, rest, unit)
}

// Returns position * unit, as a whole number and a part from 0 to below 1.
fn in_beats(position: Fraction, unit: Int) -> (i128, Fraction) fails fraction.Error {
  proved require 1 <= unit <= max_unit
  claim succeeds and -(1 << 74) < result.0 < 1 << 74 and is_part(result.1)
  claim succeeds and is_mixed(result.0, result.1, position.numerator * unit, position.denominator)

  top = i128(position.numerator) * unit
  part = Fraction(Int(top.floor_mod(position.denominator)), position.denominator)
  (top.floor_div(position.denominator), part)
}

// Returns (whole + rest) / unit. Nothing in `top` cancels with rest's denominator, so if a step
// overflows, the answer does too.
fn from_beats(whole: i128, rest: Fraction, unit: Int) -> Fraction fails fraction.Error {
  proved require 1 <= unit <= max_unit
  claim if succeeds {
    is_mixed(whole, rest, result.numerator * unit, result.denominator)
  }

  claim if fails {
    fails :overflow and every position: Fraction {
      not is_mixed(whole, rest, position.numerator * unit, position.denominator)
    }
  }

  proof top_fits(whole, rest, unit)
  top = whole.checked_mul(rest.denominator)?.checked_add(rest.numerator) else fail :overflow
  share = Fraction.from_wide(top, unit)
  proof dividing_beats(whole, rest, unit, share)
  share.div(Fraction.whole(rest.denominator))
}

// This counts in grains from the meter's barline. A beat is `grid` grains and a step is `unit`, so
// every line is at a whole grain and every tie at a whole half. It doesn't use the position's place
// or its bar's barline, which may not fit when the answer does.
pub fn MeterMap.quantize(self, position: Fraction, grid: Grid) -> Fraction fails fraction.Error {
  claim if succeeds { @is_nearest(exact(result), position, grid) }
  claim if succeeds { is_within_half_a_step(result, position, grid) }
  claim if fails {
    fails :overflow and every line: Fraction { not @is_nearest(exact(line), position, grid) }
  }

  index = @meter_at(position)
  meter = @changes[index]
  bar_length = meter.beats * grid
  halves = floor_of_gap(@barlines[index], position, 2 * meter.unit * grid)
  bars = halves.floor_div(2 * bar_length)
  line = nearest_line(Int(halves.floor_mod(2 * bar_length)), meter.unit, bar_length)
  proof line_is_nearest(
    self,
    position,
    grid,
    index,
    halves,
    bars,
    halves.floor_mod(2 * bar_length),
    line,
  )
  part = Fraction(line % grid, grid)
  proof grains_make_beats(self, position, grid, index, bars, line, part)
  proof line_is_close(
    @barlines[index],
    position,
    meter.unit,
    grid,
    halves,
    bars * bar_length + line,
    bars * meter.beats + line / grid,
    part,
  )
  after_beats(@barlines[index], bars * meter.beats + line / grid, part, meter.unit)
}

// Returns (end - start) * scale, rounded down.
fn floor_of_gap(start: Fraction, end: Fraction, scale: Int) -> i128 {
  proved require 0 < scale < 1 << 41
  claim is_floor_of_gap(result, start, end, scale)
  claim -(1 << 65) * scale < result < (1 << 65) * scale

  from = i128(start.numerator) * scale
  to = i128(end.numerator) * scale
  borrows = to.floor_mod(end.denominator) * start.denominator
    < from.floor_mod(start.denominator) * end.denominator
  proof floors_subtract(
    start,
    end,
    scale,
    from.floor_div(start.denominator),
    from.floor_mod(start.denominator),
    to.floor_div(end.denominator),
    to.floor_mod(end.denominator),
  )
  to.floor_div(end.denominator) - from.floor_div(start.denominator) - Int(borrows)
}

// Returns the line, in grains, for a position that's so many whole half grains into its bar. That
// may be the next barline, where the bar's last step ends.
fn nearest_line(halves: Int, step: Int, bar_length: Int) -> Int {
  proved require 1 <= step <= max_unit, 0 <= halves < 2 * bar_length, bar_length < 1 << 40
  claim 0 <= result <= bar_length and -step <= halves - 2 * result < step

  earlier = halves / (2 * step) * step
  later = min(earlier + step, bar_length)
  if halves < earlier + later { earlier } else { later }
}
