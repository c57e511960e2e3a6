// A piece's tempo and meter changes, which say what tick a position falls on, and where it is in
// its bar. Positions are fractions of a whole note, and position 0 is tick 0 and the start of
// bar 1.

pub module

import ./fraction { Fraction }
import ./meters { MeterMap }
import ./refusals
import ./tempos { Grid, TempoMap }

pub type TempoChange = tempos.TempoChange
pub type MeterChange = meters.MeterChange
pub type Place = meters.Place
pub type Refusal = refusals.Refusal
pub type TempoFault = refusals.TempoFault
pub type MeterFault = refusals.MeterFault

// A change holds until the next, and the last holds for ever. The first tempo and meter also reach
// back before 0, for a count-in.
pub type Timeline { tempo_map: TempoMap, meter_map: MeterMap }

// `rate` is in ticks a second. This overflows if the barline where a meter starts isn't a Fraction.
pub fn Timeline.new(
  rate: Int,
  tempo_changes: [TempoChange],
  meter_changes: [MeterChange],
) -> Timeline fails Refusal | fraction.Error {
  tempos.check(rate, tempo_changes)
  meters.check(meter_changes)
  Timeline { meter_map: MeterMap(meter_changes), tempo_map: TempoMap(rate, tempo_changes) }
}

// Returns the position's exact time in ticks, rounded once.
pub fn Timeline.tick_of(self, position: Fraction, rounding: Round = :half_even) -> Int
    fails fraction.Error {
  claim never allocates

  Int.of(@tempo_map.tick_of(position, rounding)) else fail :overflow
}

// Returns the tick's exact position, rounded once to a grid with that many steps to the whole note.
pub fn Timeline.position_at(self, tick: Int, grid: Int, rounding: Round = :half_even) -> Fraction
    fails Refusal | fraction.Error {
  claim never allocates

  steps_per_note = Grid.of(grid) else fail Refusal.grid_out_of_range
  Fraction.from_wide(@tempo_map.steps_at(tick, steps_per_note, rounding), steps_per_note)
}

// Returns the bar, beat and part that a position falls on. A barline belongs to the bar that it
// starts.
pub fn Timeline.place_of(self, position: Fraction) -> Place fails fraction.Error {
  claim never allocates

  @meter_map.place_of(position)
}

// This refuses a beat that the bar doesn't have, and a part that isn't from 0 to below 1.
pub fn Timeline.position_of(self, place: Place) -> Fraction fails Refusal | fraction.Error {
  claim never allocates

  @meter_map.position_of(place)
}
