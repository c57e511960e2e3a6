// The half of a timeline that goes between positions and ticks.
import big { Integer }
import ./fraction { Fraction }
import ./refusals { Refusal, TempoFault }
import ./summaries { Summary }

const max_rate = 1_000_000
const max_changes = 10_000
const last_position = 1_000_000
const max_tempo = 10_000
const max_tempo_numerator = 1_000_000_000

pub type Grid = Int where 1 <= it <= 1_000_000_000

// From this position on, there are `tempo` quarter notes a minute, whatever the meter.
pub data TempoChange { position: Fraction, tempo: Fraction }

pub spec fn are_good(rate: Int, changes: [TempoChange]) -> Bool {
  1 <= rate <= 1_000_000
    and 1 <= changes.size <= 10_000
    and changes[0].position.numerator == 0
    and every change in changes { is_good(change) }
    and every i in 1..changes.size { changes[i - 1].position.is_less_than(changes[i].position) }
}

spec fn is_good(change: TempoChange) -> Bool {
  TempoChange { position, tempo } = change
  position.numerator <= 1_000_000 * position.denominator
    and tempo.numerator <= 1_000_000_000
    and tempo.denominator <= tempo.numerator <= 10_000 * tempo.denominator
}

pub fn check(rate: Int, changes: [TempoChange]) fails Refusal {
  claim succeeds == are_good(rate, changes)

  if not (1 <= rate <= max_rate) { fail :rate_out_of_range }
  if changes.is_empty() { fail :no_tempo_changes }
  if changes.size > max_changes { fail :too_many_tempo_changes }
  for index in 0..changes.size {
    if fault_at(changes, index) is some(fault) { fail :tempo_change(index, fault) }
  }
}

fn fault_at(changes: [TempoChange], index: Int) -> TempoFault? {
  require 0 <= index < changes.size

  TempoChange { position, tempo } = changes[index]
  if index == 0 and position.numerator != 0 { return :not_at_zero }
  if index > 0 and not changes[index - 1].position.is_less_than(position) { return :out_of_order }
  if Fraction.whole(last_position).is_less_than(position) { return :too_late }
  if tempo.is_less_than(fraction.one) or Fraction.whole(max_tempo).is_less_than(tempo) {
    return :tempo_out_of_range
  }

  if tempo.numerator > max_tempo_numerator { :tempo_too_fine } else { none }
}

// While one tempo holds, the time in ticks is (offset + position * rise) / run.
type Slope { rise: Int, run: Int }

// A whole note takes 240 / tempo seconds. Both parts are doubled, so that times `run`, the halfway
// point between two ticks is a whole number too.
fn Slope.new(rate: Int, tempo: Fraction) -> Slope {
  Slope { rise: 2 * 240 * rate * tempo.denominator, run: 2 * tempo.numerator }
}

type Line { slope: Slope, offset: Summary }

// The offset and the product are added in halves, which keeps all that rounding needs to know.
inline fn Line.tick_of(self, position: Fraction, rounding: Round) -> i128 {
  top = 2 * i128(position.numerator) * @slope.rise + @offset.rest_in_halves(position.denominator)
  halves = 2 * @offset.whole + divide_halves(top, position.denominator)
  halves.div_round(2 * @slope.run, rounding) else never
}

fn Line.steps_at(self, tick: Int, grid: Grid, rounding: Round) -> i128 {
  halves = 2 * grid * (i128(tick) * @slope.run - @offset.whole) - @offset.rest_in_halves(grid)
  halves.div_round(2 * @slope.rise, rounding) else never
}

// Divides a number that's given in halves, and returns the quotient in halves.
inline fn divide_halves(halves: i128, divisor: Int) -> i128 {
  whole = halves.floor_div(2 * i128(divisor))
  2 * whole + Int(2 * whole * divisor != halves)
}

// A line's offset in full, as top / bottom. It gains up to 94 bits at each change, as reducing it
// would cost more than it saves.
type Offset { top: Integer, bottom: Integer }

// Returns the offset of the next line, which meets this one at `position`.
fn Offset.next(self, slope: Slope, position: Fraction, next_slope: Slope) -> Offset {
  // Over bottom * position.denominator, these are the position and the time * slope.run.
  along = @bottom.mul_int(position.numerator)
  time = @top.mul_int(position.denominator).add(along.mul_int(slope.rise))
  Offset {
    top: time.mul_int(next_slope.run).sub(along.mul_int(next_slope.rise).mul_int(slope.run)),
    bottom: @bottom.mul_int(position.denominator).mul_int(slope.run),
  }
}

// Each change holds along the line that has its index. Its first tick is the first that isn't
// before it, so changes that are less than a tick apart may have the same one.
pub type TempoMap { changes: List<TempoChange>, lines: List<Line>, first_ticks: List<i128> }

// The rate and the changes have to have passed `check`.
pub fn TempoMap.new(rate: Int, changes: [TempoChange]) -> TempoMap {
  var lines = List<Line>(), first_ticks = List<i128>()
  var offset = Offset { top: Integer.from_int(0), bottom: Integer.from_int(1) }
  for index, change in changes {
    slope = Slope(rate, change.tempo)
    if index > 0 {
      offset = offset.next(lines[index - 1].slope, change.position, slope)
    }

    line = Line { slope, offset: Summary(offset.top, offset.bottom) }
    lines.push(line)
    first_ticks.push(line.tick_of(change.position, :ceiling))
  }

  TempoMap { changes, lines, first_ticks }
}

pub fn TempoMap.tick_of(self, position: Fraction, rounding: Round) -> i128 {
  started = @changes.partition_point(change => not position.is_less_than(change.position))
  @lines[max(started - 1, 0)].tick_of(position, rounding)
}

// Returns a tick's position, as a number of the grid's steps from 0.
pub fn TempoMap.steps_at(self, tick: Int, grid: Grid, rounding: Round) -> i128 {
  started = @first_ticks.partition_point(first => first <= tick)
  @lines[max(started - 1, 0)].steps_at(tick, grid, rounding)
}
