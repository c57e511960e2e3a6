// A piece's tempo and meter changes, which say what tick a position falls on, and where it is in
// its bar. Positions are fractions of a whole note, and position 0 is tick 0 and the start of
// bar 1.

pub module

must not panic

import ./fraction { Fraction }
import ./limits { Grid }
import ./meters { MeterMap }
import ./ratios
import ./refusals
import ./tempos { TempoMap }

pub type TempoChange = tempos.TempoChange
pub type MeterChange = meters.MeterChange
pub type Place = meters.Place
pub type Refusal = refusals.Refusal
pub type TempoFault = refusals.TempoFault
pub type MeterFault = refusals.MeterFault

// A change holds until the next, and the last holds for ever. The first tempo and meter also reach
// back before 0, for a count-in.
pub type Timeline { tempo_map: TempoMap, meter_map: MeterMap }

// The claims' own statement of the limit that the code has in `Grid`.
spec fn is_grid(grid: Int) -> Bool { 1 <= grid <= 1_000_000_000 }

// The place's bar has its beat, and its part is from 0 to below 1.
pub spec fn Timeline.has(self, place: Place) -> Bool { @meter_map.has(place) }

// There's such a place, and it's exactly at that position.
pub spec fn Timeline.is_at(self, place: Place, position: Fraction) -> Bool {
  @meter_map.is_at(place, position)
}

// The position is a barline, or a whole number of steps after one and still inside that bar.
pub spec fn Timeline.is_line(self, position: Fraction, grid: Int) -> Bool {
  @meter_map.is_line(ratios.exact(position), grid)
}

// It's a line of its bar's grid, no line is nearer to the position, and none that's as near is
// later.
pub spec fn Timeline.is_nearest(self, line: Fraction, position: Fraction, grid: Int) -> Bool {
  @meter_map.is_nearest(ratios.exact(line), position, grid)
}

// `rate` is in ticks a second. This overflows if the barline where a meter starts isn't a Fraction.
pub fn Timeline.new(
  rate: Int,
  tempo_changes: [TempoChange],
  meter_changes: [MeterChange],
) -> Timeline fails Refusal | fraction.Error {
  spec is_good = tempos.are_good(rate, tempo_changes) and meters.are_good(meter_changes)

  claim terminates
  claim (fails Refusal) == not is_good
  claim if succeeds { result.meter_map.changes == meter_changes }
  claim if succeeds {
    result.tempo_map.rate == rate and result.tempo_map.changes == tempo_changes
  }

  claim if fails and is_good {
    fails :overflow and every barlines: List<Fraction> {
      not meters.are_barlines(barlines, meter_changes, meter_changes.size)
    }
  }

  tempos.check(rate, tempo_changes)
  meters.check(meter_changes)
  Timeline { meter_map: MeterMap(meter_changes), tempo_map: TempoMap(rate, tempo_changes) }
}

// Returns the position's exact time in ticks, rounded once.
pub fn Timeline.tick_of(self, position: Fraction, rounding: Round = :half_even) -> Int
    fails fraction.Error {
  spec time = tempos.time_of(@tempo_map.rate, @tempo_map.changes, position)

  claim never allocates
  claim terminates
  claim if succeeds { time.gives(result, rounding) }
  claim if fails {
    fails :overflow and every n: Int { not time.gives(n, rounding) }
  }

  tick = @tempo_map.tick_of(position, rounding)
  proof ratios.gives_one_answer(time, tick, rounding)
  Int.of(tick) else fail :overflow
}

// Returns the tick's exact position, rounded once to a grid with that many steps to the whole note.
pub fn Timeline.position_at(self, tick: Int, grid: Int, rounding: Round = :half_even) -> Fraction
    fails Refusal | fraction.Error {
  spec exact_steps = tempos.position_at(@tempo_map.rate, @tempo_map.changes, tick).times(grid, 1)

  claim never allocates
  claim terminates
  claim (fails Refusal) == not is_grid(grid)
  claim if succeeds {
    any n: i128 {
      exact_steps.gives(n, rounding) and result.is_exactly(n, grid)
    }
  }

  claim if fails and is_grid(grid) {
    fails :overflow and any n: i128 {
      exact_steps.gives(n, rounding) and not fraction.fits(n, grid)
    }
  }

  steps_per_note = Grid.of(grid) else fail Refusal.grid_out_of_range
  Fraction.from_wide(@tempo_map.steps_at(tick, steps_per_note, rounding), steps_per_note)
}

// Returns the bar, beat and part that a position falls on. A barline belongs to the bar that it
// starts.
pub fn Timeline.place_of(self, position: Fraction) -> Place fails fraction.Error {
  claim never allocates
  claim terminates
  claim if succeeds { @is_at(result, position) }
  claim if fails {
    fails :overflow and every place: Place { not @is_at(place, position) }
  }

  @meter_map.place_of(position)
}

// This refuses a beat that the bar doesn't have, and a part that isn't from 0 to below 1.
pub fn Timeline.position_of(self, place: Place) -> Fraction fails Refusal | fraction.Error {
  claim never allocates
  claim terminates
  claim (fails Refusal) == not @has(place)
  claim if succeeds { @is_at(place, result) }
  claim if fails and @has(place) {
    fails :overflow and every position: Fraction { not @is_at(place, position) }
  }

  @meter_map.position_of(place)
}

// Returns the nearest line of a grid that starts afresh at every barline, and has that many steps
// to the whole note. A bar's last step may be short, and a tie goes to the later line.
pub fn Timeline.quantize(self, position: Fraction, grid: Int) -> Fraction
    fails Refusal | fraction.Error {
  claim never allocates
  claim never panics
  claim terminates
  claim (fails Refusal) == not is_grid(grid)
  claim if succeeds { @is_nearest(result, position, grid) }

  // However the bars fall, a hit never moves by more than half a step.
  claim if succeeds { meters.is_within_half_a_step(result, position, grid) }
  claim if fails and is_grid(grid) {
    fails :overflow and every line: Fraction { not @is_nearest(line, position, grid) }
  }

  steps_per_note = Grid.of(grid) else fail Refusal.grid_out_of_range
  @meter_map.quantize(position, steps_per_note)
}

// A later position never gets an earlier tick.
pub proof fn ticks_are_in_order(piece: Timeline, a: Fraction, b: Fraction, rounding: Round) {
  require a.is_less_than(b)
  claim if piece.tick_of(a, rounding) returns first and piece.tick_of(b, rounding) returns second {
    first <= second
  }

  spec map = piece.tempo_map
  spec a_time = tempos.time_of(map.rate, map.changes, a)
  spec b_time = tempos.time_of(map.rate, map.changes, b)
  tempos.times_are_in_order(map.rate, map.changes, a, b)
  prove every m: Int {
    every n: Int {
      if a_time.gives(m, rounding) and b_time.gives(n, rounding) { m <= n }
    }
  } by {
    ratios.rounding_keeps_order(a_time, b_time, m, n, rounding)
  }
}

// A position's place leads back to precisely that position.
pub proof fn place_leads_back(piece: Timeline, position: Fraction) {
  claim if piece.place_of(position) returns place { piece.position_of(place) == position }

  prove every place: Place {
    every back: Fraction {
      if piece.is_at(place, position) and piece.is_at(place, back) { back == position }
    }
  } by {
    meters.place_has_one_position(piece.meter_map, place, back, position)
  }
}

// A position that's already on a line stays just where it is.
pub proof fn lines_stay(piece: Timeline, position: Fraction, grid: Int) {
  require is_grid(grid), piece.is_line(position, grid)
  claim piece.quantize(position, grid) == position

  meters.line_is_its_own_nearest(piece.meter_map, position, grid)

  // So it can't overflow, since a Fraction is the nearest line.
  prove piece.is_nearest(position, position, grid)
}

// So does the start of any bar, as `place_of` and `position_of` find it.
pub proof fn barlines_stay(piece: Timeline, bar: Int, position: Fraction, grid: Int) {
  require is_grid(grid)
  require piece.is_at(Place { bar, beat: 1, part: fraction.zero }, position)
  claim piece.quantize(position, grid) == position

  meters.barline_is_a_line(piece.meter_map, bar, position, grid)
  lines_stay(piece, position, grid)
}

// On any one grid, a later position is never quantized to an earlier line.
pub proof fn lines_are_in_order(piece: Timeline, a: Fraction, b: Fraction, grid: Int) {
  require a.is_less_than(b)
  claim if piece.quantize(a, grid) returns first and piece.quantize(b, grid) returns second {
    not second.is_less_than(first)
  }

  prove every x: Fraction {
    every y: Fraction {
      if piece.is_nearest(x, a, grid) and piece.is_nearest(y, b, grid) {
        ratios.exact(x).is_at_most(ratios.exact(y))
      }
    }
  } by {
    meters.nearest_lines_are_in_order(piece.meter_map, a, b, ratios.exact(x), ratios.exact(y), grid)
  }
}
