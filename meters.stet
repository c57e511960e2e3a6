// The half of a timeline that goes between positions and bars. This file checks the meter changes
// and finds where each one starts, and its parts answer the questions.
part beats, places, quantizing
part proofs/meters, proofs/beats, proofs/places, proofs/quantizing

import ./divisors
import ./fraction { Fraction }
import ./limits { Grid, last_bar, max_beats, max_changes, max_unit }
import ./ratios { Ratio, exact }
import ./refusals { MeterFault, Refusal }
import ./searching { index_in_force }

// From this bar on, there are `beats` beats in a bar, and `unit` of them in a whole note.
pub data MeterChange { bar: Int, beats: Int, unit: Int }

pub spec fn are_good(changes: [MeterChange]) -> Bool {
  1 <= changes.size <= 10_000
    and changes[0].bar == 1
    and every change in changes {
      change.bar <= 1_000_000 and 1 <= change.beats <= 1000 and 1 <= change.unit <= 1000
    }
    and every i in 1..changes.size { changes[i - 1].bar < changes[i].bar }
}

// The first `count` of these are where the meters start.
pub spec fn are_barlines(barlines: [Fraction], changes: [MeterChange], count: Int) -> Bool {
  1 <= count <= min(barlines.size, changes.size)
    and barlines[0].numerator == 0
    and every i in 1..count {
      is_beats_after(
        barlines[i],
        barlines[i - 1],
        beats_before(changes[i - 1], changes[i].bar),
        fraction.zero,
        changes[i - 1].unit,
      )
    }
}

spec fn beats_before(meter: MeterChange, bar: Int) -> Int { (bar - meter.bar) * meter.beats }

// The index of the meter that a bar is in.
spec fn meter_of(changes: [MeterChange], bar: Int) -> Int {
  changes.find_last_where(change => change.bar <= bar) else 0
}

pub fn check(changes: [MeterChange]) fails Refusal {
  claim succeeds == are_good(changes)

  if changes.is_empty() { fail :no_meter_changes }
  if changes.size > max_changes { fail :too_many_meter_changes }
  for index in 0..changes.size {
    if fault_at(changes, index) is some(fault) { fail :meter_change(index, fault) }
  }
}

fn fault_at(changes: [MeterChange], index: Int) -> MeterFault? {
  require 0 <= index < changes.size

  MeterChange { bar, beats, unit } = changes[index]
  if index == 0 and bar != 1 { return :not_at_bar_one }
  if index > 0 and bar <= changes[index - 1].bar { return :out_of_order }
  if bar > last_bar { return :too_late }
  if not (1 <= beats <= max_beats) { return :beats_out_of_range }
  if not (1 <= unit <= max_unit) { :unit_out_of_range } else { none }
}

// Each change starts at the barline that has its index.
pub type MeterMap { pub readonly changes: List<MeterChange>, barlines: List<Fraction> }
  claim are_good(@changes) and @barlines.size == @changes.size
  claim are_barlines(@barlines, @changes, @changes.size)

pub fn MeterMap.new(changes: [MeterChange]) -> MeterMap fails fraction.Error {
  proved require are_good(changes)
  claim if succeeds { result.changes == changes }
  claim if fails {
    fails :overflow
      and every others: List<Fraction> { not are_barlines(others, changes, changes.size) }
  }

  // No bar is before the first, so the gap between two can't overflow.
  proof bars_are_in_order(changes)
  var barlines: List<Fraction> = [fraction.zero]
  for index in 1..changes.size {
    // Each meter so far starts where the bars of the one before it end.
    invariant barlines.size == index and are_barlines(barlines, changes, index)

    meter = changes[index - 1]
    proof meter_starts_are_unique(barlines, changes, index)
    barlines.push(
      barline_after(barlines[index - 1], (changes[index].bar - meter.bar) * meter.beats, meter.unit)
    )
  }

  MeterMap { changes, barlines }
}

// Returns the index of the meter that holds at a position.
fn MeterMap.meter_at(self, position: Fraction) -> Int {
  claim 0 <= result < @changes.size and is_in_meter(@barlines, position, result)

  index_in_force(@barlines, barline => not position.is_less_than(barline))
}
