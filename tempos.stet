// The half of a timeline that goes between positions and ticks.
import ./fraction { Fraction }
import ./refusals { Refusal, TempoFault }

const max_rate = 1_000_000
const max_changes = 10_000
const last_position = 1_000_000
const max_tempo = 10_000
const max_tempo_numerator = 1_000_000_000

// From this position on, there are `tempo` quarter notes a minute, whatever the meter.
pub data TempoChange { position: Fraction, tempo: Fraction }

pub fn check(rate: Int, changes: [TempoChange]) fails Refusal {
  if not (1 <= rate <= max_rate) { fail :rate_out_of_range }
  if changes.is_empty() { fail :no_tempo_changes }
  if changes.size > max_changes { fail :too_many_tempo_changes }
  for index in 0..changes.size {
    if fault_at(changes, index) is some(fault) { fail :tempo_change(index, fault) }
  }
}

fn fault_at(changes: [TempoChange], index: Int) -> TempoFault? {
  require 0 <= index < changes.size

  TempoChange { position, tempo } = changes[index]
  if index == 0 and position.numerator != 0 { return :not_at_zero }
  if index > 0 and not changes[index - 1].position.is_less_than(position) { return :out_of_order }
  if Fraction.whole(last_position).is_less_than(position) { return :too_late }
  if tempo.is_less_than(fraction.one) or Fraction.whole(max_tempo).is_less_than(tempo) {
    return :tempo_out_of_range
  }

  if tempo.numerator > max_tempo_numerator { :tempo_too_fine } else { none }
}
