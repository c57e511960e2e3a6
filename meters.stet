// The half of a timeline that goes between positions and bars.
import ./fraction { Fraction }
import ./refusals { MeterFault, Refusal }

const max_changes = 10_000
const last_bar = 1_000_000
const max_beats = 1_000

// From this bar on, there are `beats` beats in a bar, and `unit` of them in a whole note.
pub data MeterChange { bar: Int, beats: Int, unit: Int }

pub fn check(changes: [MeterChange]) fails Refusal {
  if changes.is_empty() { fail :no_meter_changes }
  if changes.size > max_changes { fail :too_many_meter_changes }
  for index in 0..changes.size {
    if fault_at(changes, index) is some(fault) { fail :meter_change(index, fault) }
  }
}

fn fault_at(changes: [MeterChange], index: Int) -> MeterFault? {
  require 0 <= index < changes.size

  MeterChange { bar, beats, unit } = changes[index]
  if index == 0 and bar != 1 { return :not_at_bar_one }
  if index > 0 and bar <= changes[index - 1].bar { return :out_of_order }
  if bar > last_bar { return :too_late }
  if not (1 <= beats <= max_beats) { return :beats_out_of_range }
  if not (1 <= unit <= max_beats) { :unit_out_of_range } else { none }
}

// Each change starts at the barline that has its index.
pub type MeterMap { changes: List<MeterChange>, barlines: List<Fraction> }

// The changes have to have passed `check`.
pub fn MeterMap.new(changes: [MeterChange]) -> MeterMap fails fraction.Error {
  var barlines: List<Fraction> = [fraction.zero]
  for index in 1..changes.size {
    meter = changes[index - 1]
    length = Fraction((changes[index].bar - meter.bar) * meter.beats, meter.unit)
    barlines.push(barlines[index - 1].add(length))
  }

  MeterMap { changes, barlines }
}
