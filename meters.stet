// The half of a timeline that goes between positions and bars.
import ./fraction { Fraction }
import ./refusals { MeterFault, Refusal }

const max_changes = 10_000
const last_bar = 1_000_000
const max_beats = 1_000

// From this bar on, there are `beats` beats in a bar, and `unit` of them in a whole note.
pub data MeterChange { bar: Int, beats: Int, unit: Int }

// Beats count from 1, and `part` is how much of this one has gone, from 0 to below 1.
pub data Place { bar: Int, beat: Int, part: Fraction }

pub fn check(changes: [MeterChange]) fails Refusal {
  if changes.is_empty() { fail :no_meter_changes }
  if changes.size > max_changes { fail :too_many_meter_changes }
  for index in 0..changes.size {
    if fault_at(changes, index) is some(fault) { fail :meter_change(index, fault) }
  }
}

fn fault_at(changes: [MeterChange], index: Int) -> MeterFault? {
  require 0 <= index < changes.size

  MeterChange { bar, beats, unit } = changes[index]
  if index == 0 and bar != 1 { return :not_at_bar_one }
  if index > 0 and bar <= changes[index - 1].bar { return :out_of_order }
  if bar > last_bar { return :too_late }
  if not (1 <= beats <= max_beats) { return :beats_out_of_range }
  if not (1 <= unit <= max_beats) { :unit_out_of_range } else { none }
}

// Each change starts at the barline that has its index.
pub type MeterMap { changes: List<MeterChange>, barlines: List<Fraction> }

// The changes have to have passed `check`.
pub fn MeterMap.new(changes: [MeterChange]) -> MeterMap fails fraction.Error {
  var barlines: List<Fraction> = [fraction.zero]
  for index in 1..changes.size {
    meter = changes[index - 1]
    length = Fraction((changes[index].bar - meter.bar) * meter.beats, meter.unit)
    barlines.push(barlines[index - 1].add(length))
  }

  MeterMap { changes, barlines }
}

// Whole beats are kept apart from what's left over, both here and in `position_of`. The distance
// from the meter's barline may not fit in a Fraction when the answer does.
pub fn MeterMap.place_of(self, position: Fraction) -> Place fails fraction.Error {
  index = max(@barlines.partition_point(barline => not position.is_less_than(barline)) - 1, 0)
  meter = @changes[index]
  (end, end_part) = in_beats(position, meter.unit)
  (start, start_part) = in_beats(@barlines[index], meter.unit)

  // This difference has the same denominator as the answer's part.
  (borrowed, part) = in_beats(end_part.sub(start_part), 1)
  gone = end - start + borrowed
  Place {
    bar: Int.of(meter.bar + gone.floor_div(meter.beats)) else fail fraction.Error.overflow,
    beat: Int(gone.floor_mod(meter.beats)) + 1,
    part,
  }
}

pub fn MeterMap.position_of(self, place: Place) -> Fraction fails Refusal | fraction.Error {
  index = max(@changes.partition_point(change => change.bar <= place.bar) - 1, 0)
  meter = @changes[index]
  if not (1 <= place.beat <= meter.beats) { fail Refusal.no_such_beat }
  if place.part.floor() != 0 { fail Refusal.part_out_of_range }
  (start, start_part) = in_beats(@barlines[index], meter.unit)

  // Counting back from the beat's end keeps this between -1 and 1, so only its denominator can
  // overflow, and the answer's is a multiple of that.
  rest = start_part.sub(fraction.one).add(place.part)
  from_beats(start + (i128(place.bar) - meter.bar) * meter.beats + place.beat, rest, meter.unit)
}

// Returns position * unit, as a whole number and a part from 0 to below 1. It never fails.
fn in_beats(position: Fraction, unit: Int) -> (i128, Fraction) fails fraction.Error {
  top = i128(position.numerator) * unit
  part = Fraction(Int(top.floor_mod(position.denominator)), position.denominator)
  (top.floor_div(position.denominator), part)
}

// Returns (whole + rest) / unit. Nothing in `top` cancels with rest's denominator, so if a step
// overflows, the answer does too.
fn from_beats(whole: i128, rest: Fraction, unit: Int) -> Fraction fails fraction.Error {
  top = whole.checked_mul(rest.denominator)?.checked_add(rest.numerator) else fail :overflow
  Fraction.from_wide(top, unit).div(Fraction.whole(rest.denominator))
}
