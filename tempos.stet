// The half of a timeline that goes between positions and ticks.
part proofs/tempos

import big { Integer }
import ./fraction { Fraction }
import ./limits { Grid, last_position, max_changes, max_rate, max_tempo, max_tempo_numerator }
import ./ratios { Ratio, exact }
import ./refusals { Refusal, TempoFault }
import ./searching { index_in_force }
import ./summaries { Summary }
import ./words

// From this position on, there are `tempo` quarter notes a minute, whatever the meter.
pub data TempoChange { position: Fraction, tempo: Fraction }

// This calls no ordinary code, or a caller under `must not panic` could only assume that it
// returns.
pub spec fn are_good(rate: Int, changes: [TempoChange]) -> Bool {
  1 <= rate <= 1_000_000
    and 1 <= changes.size <= 10_000
    and changes[0].position.numerator == 0
    and every change in changes { is_good(change) }
    and every i in 1..changes.size {
      not exact(changes[i].position).is_at_most(exact(changes[i - 1].position))
    }
}

spec fn is_good(change: TempoChange) -> Bool {
  TempoChange { position, tempo } = change
  position.numerator <= 1_000_000 * position.denominator
    and tempo.numerator <= 1_000_000_000
    and tempo.denominator <= tempo.numerator <= 10_000 * tempo.denominator
}

// The exact time in ticks, by the tempo that holds at the position and all those before it.
pub spec fn time_of(rate: Int, changes: [TempoChange], position: Fraction) -> Ratio {
  index = change_at(changes, position)
  time_after(start_time(rate, changes, index), rate, changes[index], position)
}

spec fn change_at(changes: [TempoChange], position: Fraction) -> Int {
  changes.find_last_where(change => exact(change.position).is_at_most(exact(position))) else 0
}

spec fn start_time(rate: Int, changes: [TempoChange], index: Int) -> Ratio {
  opaque

  if not (0 < index < changes.size) { return ratios.whole(0) }
  time_after(
    start_time(rate, changes, index - 1),
    rate,
    changes[index - 1],
    changes[index].position,
  )
}

// A whole note takes 240 / tempo seconds.
spec fn time_after(start: Ratio, rate: Int, change: TempoChange, position: Fraction) -> Ratio {
  opaque

  notes = exact(position).minus(exact(change.position))
  start.plus(notes.times(240 * rate * change.tempo.denominator, change.tempo.numerator))
}

// The exact position that a tick falls on, by the tempo that holds then and all those before it.
pub spec fn position_at(rate: Int, changes: [TempoChange], tick: Int) -> Ratio {
  index = change_at_tick(rate, changes, tick)
  position_after(start_time(rate, changes, index), rate, changes[index], tick)
}

spec fn change_at_tick(rate: Int, changes: [TempoChange], tick: Int) -> Int {
  range_list(0, changes.size)
      .find_last_where(i => start_time(rate, changes, i).is_at_most(ratios.whole(tick)))
    else 0
}

spec fn position_after(start: Ratio, rate: Int, change: TempoChange, tick: Int) -> Ratio {
  opaque

  ticks = ratios.whole(tick).minus(start)
  exact(change.position)
    .plus(ticks.times(change.tempo.numerator, 240 * rate * change.tempo.denominator))
}

pub fn check(rate: Int, changes: [TempoChange]) fails Refusal {
  claim succeeds == are_good(rate, changes)

  if not (1 <= rate <= max_rate) { fail :rate_out_of_range }
  if changes.is_empty() { fail :no_tempo_changes }
  if changes.size > max_changes { fail :too_many_tempo_changes }
  for index in 0..changes.size {
    if fault_at(changes, index) is some(fault) { fail :tempo_change(index, fault) }
  }
}

fn fault_at(changes: [TempoChange], index: Int) -> TempoFault? {
  require 0 <= index < changes.size

  TempoChange { position, tempo } = changes[index]
  if index == 0 and position.numerator != 0 { return :not_at_zero }
  if index > 0 and not changes[index - 1].position.is_less_than(position) { return :out_of_order }
  if Fraction.whole(last_position).is_less_than(position) { return :too_late }
  if tempo.is_less_than(fraction.one) or Fraction.whole(max_tempo).is_less_than(tempo) {
    return :tempo_out_of_range
  }

  if tempo.numerator > max_tempo_numerator { :tempo_too_fine } else { none }
}

// While one tempo holds, the time in ticks is (offset + position * rise) / run. The bounds are the
// first powers of two above what `Slope.new` makes from max_rate and max_tempo_numerator.
type Slope { rise: Int, run: Int } where 0 < rise < 1 << 59 and 0 < run < 1 << 31

spec fn Slope.time(self, offset: Ratio, position: Fraction) -> Ratio {
  opaque

  offset.plus(exact(position).times(@rise, 1)).times(1, @run)
}

spec fn Slope.position(self, offset: Ratio, tick: Int) -> Ratio {
  opaque

  ratios.whole(tick * @run).minus(offset).times(1, @rise)
}

// A whole note takes 240 / tempo seconds. Both parts are doubled, so that times `run`, the halfway
// point between two ticks is a whole number too.
fn Slope.new(rate: Int, tempo: Fraction) -> Slope {
  proved require 1 <= rate <= max_rate, tempo.denominator <= tempo.numerator <= max_tempo_numerator
  claim result.is_for(rate, tempo)

  Slope { rise: 2 * 240 * rate * tempo.denominator, run: 2 * tempo.numerator }
}

// An offset is time * run - position * rise, at a change. No change is as late as 2^62 ticks
// (`start_is_bounded`), so the first term is below 2^93, and the second is far smaller.
const offset_bound: i128 = 1 << 94

// The graph of time against position is straight while one tempo holds, and this is that piece.
type Segment { slope: Slope, offset: Summary }
  claim @slope.run % 2 == 0
    and @slope.rise % 2 == 0
    and -offset_bound <= @offset.whole <= offset_bound

// The offset and the product are added in halves, which keeps all that rounding needs to know.
inline fn Segment.tick_of(self, position: Fraction, rounding: Round) -> i128 {
  claim @slope.time(@offset.number, position).gives(result, rounding)

  top = 2 * i128(position.numerator) * @slope.rise + @offset.rest_in_halves(position.denominator)
  halves = 2 * @offset.whole + divide_halves(top, position.denominator)
  proof time_in_halves(self, position, top, halves, rounding)
  round(halves, @slope.run, rounding)
}

fn Segment.steps_at(self, tick: Int, grid: Grid, rounding: Round) -> i128 {
  claim @slope.position(@offset.number, tick).times(grid, 1).gives(result, rounding)

  halves = 2 * grid * (i128(tick) * @slope.run - @offset.whole) - @offset.rest_in_halves(grid)
  proof steps_in_halves(self, tick, grid, halves, rounding)
  round(halves, @slope.rise, rounding)
}

// Divides a number that's given in halves, and rounds the quotient to a whole number.
inline fn round(halves: i128, divisor: Int, rounding: Round) -> i128 {
  require divisor > 0
  claim words.rounds_to(result, halves, 2 * divisor, rounding)

  halves.div_round(2 * i128(divisor), rounding) else never
}

// Divides a number that's given in halves, and returns the quotient in halves.
inline fn divide_halves(halves: i128, divisor: Int) -> i128 {
  // Half of an i128's range leaves room to round down. A numerator times a rise is below 2^122.
  require divisor > 0, -(1 << 126) < halves < 1 << 126
  claim ratios.is_halved_quotient(result, halves, divisor)

  whole = halves.floor_div(2 * i128(divisor))
  2 * whole + Int(2 * whole * divisor != halves)
}

// A segment's offset in full, as top / bottom. At each change it gains a denominator's 63 bits and
// a run's 31, as reducing it would cost more than it saves.
type Offset { top: Integer, bottom: Integer }

spec fn Offset.value(self) -> Ratio { Ratio { top: @top.value(), bottom: @bottom.value() } }

fn Segment.new(slope: Slope, offset: Offset) -> Segment {
  proved require slope.run % 2 == 0 and slope.rise % 2 == 0 and is_bounded(offset.value())
  claim result.slope == slope and result.offset.number == offset.value()

  Segment { slope, offset: Summary(offset.top, offset.bottom) }
}

// Returns the offset of the next segment, which meets this one at `position`.
fn Offset.next(self, slope: Slope, position: Fraction, next_slope: Slope) -> Offset {
  proved require @value().bottom > 0
  claim next_slope.time(result.value(), position).equals(slope.time(@value(), position))

  // Over bottom * position.denominator, these are the position and the time * slope.run.
  along = @bottom.mul_int(position.numerator)
  time = @top.mul_int(position.denominator).add(along.mul_int(slope.rise))
  next = Offset {
    top: time.mul_int(next_slope.run).sub(along.mul_int(next_slope.rise).mul_int(slope.run)),
    bottom: @bottom.mul_int(position.denominator).mul_int(slope.run),
  }

  proof segment_meets(
    next_slope,
    next.value(),
    position,
    slope.time(@value(), position),
    @value().bottom * slope.run,
  )
  next
}

// Each change holds along the segment that has its index. Its first tick is the first that isn't
// before it, so changes that are less than a tick apart may have the same one.
pub type TempoMap {
  pub readonly rate: ProofOnly<Int>,
  pub readonly changes: List<TempoChange>,
  segments: List<Segment>,
  first_ticks: List<i128>,
}
  claim are_good(@rate, @changes)
    and are_segments(@segments, @first_ticks, @rate, @changes, @changes.size)

pub fn TempoMap.new(rate: Int, changes: [TempoChange]) -> TempoMap {
  proved require are_good(rate, changes)
  claim result.rate == rate and result.changes == changes

  var segments = List<Segment>(), first_ticks = List<i128>()
  var offset = Offset { top: Integer.from_int(0), bottom: Integer.from_int(1) }
  for index, change in changes {
    // The segments so far are right, and `offset` is the last one's.
    invariant are_segments(segments, first_ticks, rate, changes, index)
    invariant offset.value()
      == if index == 0 { ratios.whole(0) } else { segments[index - 1].offset.number }

    slope = Slope(rate, change.tempo)
    if index > 0 {
      offset = offset.next(segments[index - 1].slope, change.position, slope)
    }

    proof segment_starts_on_time(segments, first_ticks, rate, changes, index, slope, offset.value())
    proof offset_is_bounded(rate, changes, index, slope, offset.value())
    segment = Segment(slope, offset)
    first_tick = segment.tick_of(change.position, :ceiling)
    proof ratios.equals_give_the_same(
      slope.time(offset.value(), change.position),
      start_time(rate, changes, index),
      first_tick,
      :ceiling,
    )
    segments.push(segment)
    first_ticks.push(first_tick)
  }

  TempoMap { rate: proof_only(rate), changes, segments, first_ticks }
}

pub fn TempoMap.tick_of(self, position: Fraction, rounding: Round) -> i128 {
  claim time_of(@rate, @changes, position).gives(result, rounding)

  index = index_in_force(@changes, change => not position.is_less_than(change.position))
  proof only_one_holds(@rate, @changes, position, index)
  proof segment_gives_time(self, index, position, rounding)
  @segments[index].tick_of(position, rounding)
}

// Returns a tick's position, as a number of the grid's steps from 0.
pub fn TempoMap.steps_at(self, tick: Int, grid: Grid, rounding: Round) -> i128 {
  claim position_at(@rate, @changes, tick).times(grid, 1).gives(result, rounding)

  index = index_in_force(@first_ticks, first => first <= tick)
  proof only_one_has_tick(self, tick, index)
  proof segment_gives_steps(self, index, tick, grid, rounding)
  @segments[index].steps_at(tick, grid, rounding)
}
