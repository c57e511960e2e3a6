// The plain version of a timeline, which walks through every change with fractions of any size.
// It's written from the rules, and calls none of the package's arithmetic.
import big { Integer }
import fraction { Fraction }
import timeline { MeterChange, Place, TempoChange }
import ./model { Outcome }

// The bottom is positive, and nothing is reduced.
pub data Ratio { top: Integer, bottom: Integer }

pub fn ratio(top: Int, bottom: Int = 1) -> Ratio {
  Ratio { top: Integer.from_int(top), bottom: Integer.from_int(bottom) }
}

pub fn exact(a: Fraction) -> Ratio { ratio(a.numerator, a.denominator) }

fn whole(top: Integer) -> Ratio { Ratio { top, bottom: Integer.from_int(1) } }

pub fn Ratio.plus(self, other: Ratio) -> Ratio {
  Ratio {
    top: @top.mul(other.bottom).add(other.top.mul(@bottom)),
    bottom: @bottom.mul(other.bottom),
  }
}

pub fn Ratio.minus(self, other: Ratio) -> Ratio { @plus(other.times(-1)) }

pub fn Ratio.times(self, top: Int, bottom: Int = 1) -> Ratio {
  Ratio { top: @top.mul_int(top), bottom: @bottom.mul_int(bottom) }
}

fn Ratio.is_below(self, other: Ratio) -> Bool { @minus(other).top.sign() < 0 }

pub fn Ratio.rounded(self, rounding: Round) -> Integer {
  @top.div_rounded(@bottom, rounding) else panic("the bottom is positive")
}

pub fn Ratio.reduced(self) -> Outcome { model.reduced(@top, @bottom) }

// A whole note is four quarter notes, and a minute is sixty seconds.
fn ticks_taken(rate: Int, change: TempoChange, end: Fraction) -> Ratio {
  quarters = exact(end).minus(exact(change.position)).times(4)
  quarters.times(change.tempo.denominator, change.tempo.numerator).times(60).times(rate)
}

// Returns a position's exact time in ticks.
pub fn time_of(rate: Int, tempos: [TempoChange], position: Fraction) -> Ratio {
  var time = ratio(0), change = tempos[0]
  for next in tempos[1..] {
    if exact(position).is_below(exact(next.position)) { break }
    time = time.plus(ticks_taken(rate, change, next.position))
    change = next
  }

  time.plus(ticks_taken(rate, change, position))
}

// Returns a tick's exact position.
pub fn position_at(rate: Int, tempos: [TempoChange], tick: Int) -> Ratio {
  var left = ratio(tick), change = tempos[0]
  for next in tempos[1..] {
    taken = ticks_taken(rate, change, next.position)
    if left.is_below(taken) { break }
    left = left.minus(taken)
    change = next
  }

  quarters =
    left.times(1, rate).times(1, 60).times(change.tempo.numerator, change.tempo.denominator)
  exact(change.position).plus(quarters.times(1, 4))
}

// Returns the position where a bar starts, and the meter that it's in.
pub fn bar_start(meters: [MeterChange], bar: Int) -> (Ratio, MeterChange) {
  var position = ratio(0), meter = meters[0]
  for next in meters[1..] {
    if next.bar > bar { break }
    position = position.plus(ratio(next.bar - meter.bar).times(meter.beats, meter.unit))
    meter = next
  }

  (position.plus(ratio(bar).minus(ratio(meter.bar)).times(meter.beats, meter.unit)), meter)
}

fn meter_at(meters: [MeterChange], position: Fraction) -> MeterChange {
  meters.last_where(each => not exact(position).is_below(bar_start(meters, each.bar).0))
    else meters[0]
}

// Returns the bar, the beat and the part, or none if one of them doesn't fit.
pub fn place_of(meters: [MeterChange], position: Fraction) -> (Int, Int, Outcome)? {
  meter = meter_at(meters, position)
  bars = exact(position).minus(bar_start(meters, meter.bar).0).times(meter.unit, meter.beats)
  bar = try bars.rounded(:floor).add_int(meter.bar).to_int()
  beats = exact(position).minus(bar_start(meters, bar).0).times(meter.unit)
  part = beats.minus(whole(beats.rounded(:floor))).reduced()
  if part is :overflow { return none }
  (bar, try beats.rounded(:floor).add_int(1).to_int(), part)
}

pub fn position_of(meters: [MeterChange], place: Place) -> Outcome {
  (start, meter) = bar_start(meters, place.bar)
  start.plus(ratio(place.beat - 1).plus(exact(place.part)).times(1, meter.unit)).reduced()
}

fn Ratio.distance(self, other: Ratio) -> Ratio {
  if @is_below(other) { other.minus(self) } else { @minus(other) }
}

// Measures how far the position is from the next barline and from its bar's lines around it, and
// returns the nearest. It goes backward, so that a tie is left with the later line.
pub fn quantize(meters: [MeterChange], position: Fraction, grid: Int) -> Outcome {
  hit = exact(position)
  meter = meter_at(meters, position)
  first = bar_start(meters, meter.bar).0
  bars = whole(hit.minus(first).times(meter.unit, meter.beats).rounded(:floor))
  barline = first.plus(bars.times(meter.beats, meter.unit))
  end = barline.plus(ratio(meter.beats, meter.unit))
  steps = hit.minus(barline).times(grid).rounded(:floor).to_int() else panic("a bar isn't so long")

  var nearest = end
  for step in reverse max(steps - 1, 0)..steps + 3 {
    line = barline.plus(ratio(step, grid))
    if line.is_below(end) and hit.distance(line).is_below(hit.distance(nearest)) { nearest = line }
  }

  nearest.reduced()
}
