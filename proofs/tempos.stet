// Why each segment gives the time that adding up every earlier tempo would.
part of tempos

spec fn Slope.is_for(self, rate: Int, tempo: Fraction) -> Bool {
  @rise == 2 * (240 * rate * tempo.denominator) and @run == 2 * tempo.numerator
}

// The segment has the change's tempo, and reaches its position at the right time.
spec fn is_segment(
  slope: Slope,
  offset: Ratio,
  rate: Int,
  changes: [TempoChange],
  index: Int,
) -> Bool {
  opaque

  changes.get(index) is some(change)
    and slope.is_for(rate, change.tempo)
    and offset.bottom > 0
    and slope.time(offset, change.position).equals(start_time(rate, changes, index))
}

spec fn are_segments(
  segments: [Segment],
  first_ticks: [i128],
  rate: Int,
  changes: [TempoChange],
  count: Int,
) -> Bool {
  segments.size == count and first_ticks.size == count and every i in 0..count {
    is_segment(segments[i].slope, segments[i].offset.number, rate, changes, i)
      and start_time(rate, changes, i).gives(first_ticks[i], :ceiling)
  }
}

spec fn is_bounded(offset: Ratio) -> Bool {
  max(offset.top, -offset.top) < offset_bound * offset.bottom
}

proof fn time_in_halves(
  segment: Segment,
  position: Fraction,
  top: Int,
  halves: Int,
  rounding: Round,
) {
  spec rest = segment.offset.rest().times(position.denominator, 1)
  spec product = position.numerator * segment.slope.rise

  require rest.is_halves(top - 2 * product)
  require ratios.is_halved_quotient(halves - 2 * segment.offset.whole, top, position.denominator)

  claim every tick: i128 {
    if words.rounds_to(tick, halves, 2 * segment.slope.run, rounding) {
      segment.slope.time(segment.offset.number, position).gives(tick, rounding)
    }
  } by {
    spec sum = ratios.whole(product).plus(rest)
    spec share = sum.times(1, position.denominator)
    spec total = ratios.whole(segment.offset.whole).plus(share)
    ratios.dividing_halves(sum, top, position.denominator, halves - 2 * segment.offset.whole)
    ratios.halves_give_the_same(total, halves, segment.slope.run, tick, rounding)
    prove total.times(1, segment.slope.run) == segment.slope.time(segment.offset.number, position)
  }
}

// A segment that's right where its tempo starts is right everywhere.
proof fn segment_follows_tempo(
  slope: Slope,
  offset: Ratio,
  start: Ratio,
  rate: Int,
  change: TempoChange,
  position: Fraction,
) {
  require slope.is_for(rate, change.tempo),
    offset.bottom > 0,
    slope.time(offset, change.position).equals(start)
  claim slope.time(offset, position).equals(time_after(start, rate, change, position))

  spec first = slope.time(offset, change.position)
  spec notes = exact(position).minus(exact(change.position))
  spec taken = notes.times(240 * rate * change.tempo.denominator, change.tempo.numerator)
  segment_rises(
    slope,
    offset,
    change.position,
    position,
    240 * rate * change.tempo.denominator,
    change.tempo.numerator,
  )
  ratios.adding_to_equals(first, start, taken)
}

proof fn segment_rises(
  slope: Slope,
  offset: Ratio,
  from: Fraction,
  to: Fraction,
  top: Int,
  bottom: Int,
) {
  spec taken = exact(to).minus(exact(from)).times(top, bottom)

  require offset.bottom > 0, slope.rise == 2 * top, slope.run == 2 * bottom

  claim taken.bottom > 0 and slope.time(offset, to).equals(slope.time(offset, from).plus(taken))

  spec start = slope.time(offset, from)
  spec end = slope.time(offset, to)
  spec notes = exact(to).minus(exact(from))
  spec factor = 2 * offset.bottom
  sum_is(start, taken, end, factor, bottom, from.denominator, to.denominator)
}

// With the three bottoms in these factors, it's enough to compare the tops.
proof fn sum_is(a: Ratio, b: Ratio, sum: Ratio, k: Int, m: Int, p: Int, q: Int) {
  require k > 0, m > 0, p > 0, q > 0, sum.top * p - a.top * q == b.top * k
  require a.bottom == k * m * p, b.bottom == m * p * q, sum.bottom == k * m * q
  claim sum.equals(a.plus(b))
}

// This is how `Offset.next` makes a segment reach a position at a given time.
proof fn segment_meets(slope: Slope, offset: Ratio, position: Fraction, time: Ratio, factor: Int) {
  require factor > 0, time.bottom == factor * position.denominator, offset.bottom == time.bottom
  require offset.top == time.top * slope.run - factor * position.numerator * slope.rise
  claim slope.time(offset, position).equals(time)
}

proof fn segment_starts_on_time(
  segments: [Segment],
  first_ticks: [i128],
  rate: Int,
  changes: [TempoChange],
  index: Int,
  slope: Slope,
  offset: Ratio,
) {
  require are_good(rate, changes),
    0 <= index < changes.size,
    are_segments(segments, first_ticks, rate, changes, index)
  require slope.is_for(rate, changes[index].tempo)
  require if index == 0 {
    offset == ratios.whole(0)
  } else {
    slope.time(offset, changes[index].position).equals(
      segments[index - 1].slope.time(segments[index - 1].offset.number, changes[index].position)
    )
  }

  claim is_segment(slope, offset, rate, changes, index)
  claim slope.time(offset, changes[index].position).equals(start_time(rate, changes, index))

  if index > 0 {
    spec last = segments[index - 1]
    spec position = changes[index].position
    segment_follows_tempo(
      last.slope,
      last.offset.number,
      start_time(rate, changes, index - 1),
      rate,
      changes[index - 1],
      position,
    )
  }
}

proof fn positions_are_in_order(rate: Int, changes: [TempoChange], i: Int, j: Int) {
  require are_good(rate, changes), 0 <= i <= j < changes.size
  decreases j
  claim exact(changes[i].position).is_at_most(exact(changes[j].position))

  if i < j { positions_are_in_order(rate, changes, i, j - 1) }
}

// No tempo lasts longer than a million whole notes do at the slowest tempo and the fastest rate.
const longest_tempo = last_position * 240 * max_rate

proof fn tempo_is_bounded(start: Ratio, rate: Int, change: TempoChange, end: Fraction, count: Int) {
  spec time = time_after(start, rate, change, end)

  require 1 <= rate <= max_rate, is_good(change), change.position.numerator >= 0
  require exact(change.position).is_at_most(exact(end)),
    end.numerator <= last_position * end.denominator
  require start.bottom > 0, 0 <= start.top <= count * longest_tempo * start.bottom

  claim time.bottom > 0 and 0 <= time.top <= (count + 1) * longest_tempo * time.bottom

  spec notes = exact(end).minus(exact(change.position))
  spec pace = 240 * rate * change.tempo.denominator
  prove notes.bottom > 0 and 0 <= notes.top <= last_position * notes.bottom
  mul_monotonic(notes.top, last_position * notes.bottom, pace)
  mul_monotonic(pace, 240 * max_rate * change.tempo.numerator, notes.bottom)
  spec taken = notes.times(pace, change.tempo.numerator)
  mul_monotonic(start.top, count * longest_tempo * start.bottom, taken.bottom)
}

proof fn start_is_bounded(rate: Int, changes: [TempoChange], index: Int) {
  spec start = start_time(rate, changes, index)

  require are_good(rate, changes), 0 <= index < changes.size
  decreases index

  claim start.bottom > 0 and 0 <= start.top <= index * longest_tempo * start.bottom

  if index > 0 {
    start_is_bounded(rate, changes, index - 1)
    positions_are_in_order(rate, changes, 0, index - 1)
    tempo_is_bounded(
      start_time(rate, changes, index - 1),
      rate,
      changes[index - 1],
      changes[index].position,
      index - 1,
    )
  }
}

// The offset is time * run - position * rise. The time is at most max_changes * longest_tempo,
// which is below 2^62, and a run is below 2^31. A position is below 2^20, and a rise below 2^59.
proof fn offset_is_small(slope: Slope, offset: Ratio, position: Fraction, time: Ratio) {
  require offset.bottom > 0, slope.time(offset, position).equals(time)
  require 0 <= position.numerator <= last_position * position.denominator,
    0 <= time.top <= (1 << 62) * time.bottom
  claim is_bounded(offset)

  spec own = slope.time(offset, position)
  spec under = offset.bottom * position.denominator
  ratios.in_order(ratios.whole(0), time, own)
  ratios.in_order(own, time, ratios.whole(1 << 62))
  prove 0 <= own.top <= (1 << 93) * under
  prove -(1 << 80) * under <= offset.top * position.denominator <= (1 << 93) * under
}

proof fn offset_is_bounded(
  rate: Int,
  changes: [TempoChange],
  index: Int,
  slope: Slope,
  offset: Ratio,
) {
  require are_good(rate, changes),
    0 <= index < changes.size,
    is_segment(slope, offset, rate, changes, index)
  claim is_bounded(offset)

  spec start = start_time(rate, changes, index)
  start_is_bounded(rate, changes, index)
  mul_monotonic(index, max_changes, start.bottom)
  offset_is_small(slope, offset, changes[index].position, start)
}

// The change at that index is the last that isn't after the position, or else the first.
spec fn holds_at(changes: [TempoChange], position: Fraction, index: Int) -> Bool {
  0 <= index < changes.size
    and (index == 0 or exact(changes[index].position).is_at_most(exact(position)))
    and (index == changes.size - 1
      or not exact(changes[index + 1].position).is_at_most(exact(position)))
}

proof fn only_one_holds(rate: Int, changes: [TempoChange], position: Fraction, index: Int) {
  require are_good(rate, changes), holds_at(changes, position, index)
  claim change_at(changes, position) == index

  spec last = change_at(changes, position)
  if last > index { positions_are_in_order(rate, changes, index + 1, last) }
}

proof fn segment_gives_time(map: TempoMap, index: Int, position: Fraction, rounding: Round) {
  require 0 <= index < map.changes.size, change_at(map.changes, position) == index

  spec segment = map.segments[index]
  spec time = time_of(map.rate, map.changes, position)

  claim every tick: i128 {
    if segment.slope.time(segment.offset.number, position).gives(tick, rounding) {
      time.gives(tick, rounding)
    }
  } by {
    prove is_segment(segment.slope, segment.offset.number, map.rate, map.changes, index)
    segment_follows_tempo(
      segment.slope,
      segment.offset.number,
      start_time(map.rate, map.changes, index),
      map.rate,
      map.changes[index],
      position,
    )
    ratios.equals_give_the_same(
      segment.slope.time(segment.offset.number, position),
      time,
      tick,
      rounding,
    )
  }
}

proof fn time_rises(start: Ratio, rate: Int, change: TempoChange, a: Fraction, b: Fraction) {
  require start.bottom > 0, rate > 0, is_good(change), exact(a).is_at_most(exact(b))
  claim time_after(start, rate, change, a).is_at_most(time_after(start, rate, change, b))

  spec pace = 240 * rate * change.tempo.denominator
  spec a_notes = exact(a).minus(exact(change.position))
  spec b_notes = exact(b).minus(exact(change.position))
  ratios.adding_keeps_order(exact(change.position).times(-1, 1), exact(a), exact(b))
  ratios.scaling_keeps_order(a_notes, b_notes, pace, change.tempo.numerator)
}

proof fn time_follows_start(start: Ratio, rate: Int, change: TempoChange, position: Fraction) {
  require start.bottom > 0,
    rate > 0,
    is_good(change),
    exact(change.position).is_at_most(exact(position))
  claim start.is_at_most(time_after(start, rate, change, position))

  spec taken = exact(position)
    .minus(exact(change.position))
    .times(240 * rate * change.tempo.denominator, change.tempo.numerator)
  prove taken.top >= 0 and taken.bottom > 0
}

proof fn starts_are_in_order(rate: Int, changes: [TempoChange], i: Int, j: Int) {
  require are_good(rate, changes), 0 <= i <= j < changes.size
  decreases j
  claim start_time(rate, changes, i).is_at_most(start_time(rate, changes, j))

  start_is_bounded(rate, changes, i)
  if i < j {
    spec last = start_time(rate, changes, j - 1)
    starts_are_in_order(rate, changes, i, j - 1)
    time_follows_start(last, rate, changes[j - 1], changes[j].position)
  }
}

// Time never goes back, even across a change.
pub proof fn times_are_in_order(rate: Int, changes: [TempoChange], a: Fraction, b: Fraction) {
  require are_good(rate, changes), exact(a).is_at_most(exact(b))
  claim time_of(rate, changes, a).is_at_most(time_of(rate, changes, b))

  spec i = change_at(changes, a)
  spec j = change_at(changes, b)

  start_is_bounded(rate, changes, i)
  if i == j {
    time_rises(start_time(rate, changes, i), rate, changes[i], a, b)
  } else {
    // The first is no later than the next change, and the second is no earlier than its own.
    time_rises(start_time(rate, changes, i), rate, changes[i], a, changes[i + 1].position)
    starts_are_in_order(rate, changes, i + 1, j)
    time_follows_start(start_time(rate, changes, j), rate, changes[j], b)
    ratios.in_order(
      time_of(rate, changes, a),
      start_time(rate, changes, i + 1),
      start_time(rate, changes, j),
    )
  }
}

proof fn steps_in_halves(segment: Segment, tick: Int, grid: Int, halves: Int, rounding: Round) {
  spec rest = segment.offset.rest().times(grid, 1)
  spec product = grid * (tick * segment.slope.run - segment.offset.whole)

  require rest.is_halves(2 * product - halves)

  claim every steps: i128 {
    if words.rounds_to(steps, halves, 2 * segment.slope.rise, rounding) {
      segment.slope.position(segment.offset.number, tick).times(grid, 1).gives(steps, rounding)
    }
  } by {
    spec total = ratios.whole(product).minus(rest)
    ratios.halves_give_the_same(total, halves, segment.slope.rise, steps, rounding)
    prove total.times(1, segment.slope.rise)
      == segment.slope.position(segment.offset.number, tick).times(grid, 1)
  }
}

// A change's first tick is after a tick just when the change is.
proof fn first_tick_stands_in(map: TempoMap, tick: Int, index: Int) {
  require 0 <= index < map.changes.size
  claim (map.first_ticks[index] <= tick)
    == start_time(map.rate, map.changes, index).is_at_most(ratios.whole(tick))
}

proof fn only_one_has_tick(map: TempoMap, tick: Int, index: Int) {
  require 0 <= index < map.changes.size

  spec is_count_in = tick < map.first_ticks[index]

  require if is_count_in {
    index == 0
  } else {
    index == map.changes.size - 1 or tick < map.first_ticks[index + 1]
  }

  claim change_at_tick(map.rate, map.changes, tick) == index

  spec last = change_at_tick(map.rate, map.changes, tick)
  prove range_list(0, map.changes.size)[index] == index
  if last > index {
    spec later = if is_count_in { index } else { index + 1 }
    first_tick_stands_in(map, tick, later)
    starts_are_in_order(map.rate, map.changes, later, last)
  }
}

// From any point on a segment, the rest of the way to a tick is at the segment's slope.
proof fn segment_runs(
  slope: Slope,
  offset: Ratio,
  from: Fraction,
  tick: Int,
  top: Int,
  bottom: Int,
) {
  spec ticks = ratios.whole(tick).minus(slope.time(offset, from))
  spec sum = exact(from).plus(ticks.times(bottom, top))

  require offset.bottom > 0, slope.rise == 2 * top, slope.run == 2 * bottom

  claim slope.position(offset, tick).equals(sum)

  spec factor = bottom * from.denominator * from.denominator
  prove sum.top == factor * slope.position(offset, tick).top
  prove sum.bottom == factor * slope.position(offset, tick).bottom
}

proof fn segment_leads_to_position(
  slope: Slope,
  offset: Ratio,
  start: Ratio,
  rate: Int,
  change: TempoChange,
  tick: Int,
) {
  require slope.is_for(rate, change.tempo),
    offset.bottom > 0,
    slope.time(offset, change.position).equals(start)
  claim slope.position(offset, tick).equals(position_after(start, rate, change, tick))

  spec first = slope.time(offset, change.position)
  spec pace = 240 * rate * change.tempo.denominator
  spec from_first = ratios.whole(tick).minus(first)
  spec from_start = ratios.whole(tick).minus(start)
  spec notes = from_first.times(change.tempo.numerator, pace)
  segment_runs(slope, offset, change.position, tick, pace, change.tempo.numerator)
  ratios.adding_to_equals(
    notes,
    from_start.times(change.tempo.numerator, pace),
    exact(change.position),
  )
  ratios.in_order(
    slope.position(offset, tick),
    exact(change.position).plus(notes),
    position_after(start, rate, change, tick),
  )
}

proof fn segment_gives_steps(map: TempoMap, index: Int, tick: Int, grid: Int, rounding: Round) {
  require 0 <= index < map.changes.size, change_at_tick(map.rate, map.changes, tick) == index

  spec segment = map.segments[index]
  spec on_segment = segment.slope.position(segment.offset.number, tick)
  spec position = position_at(map.rate, map.changes, tick)

  claim every steps: i128 {
    if on_segment.times(grid, 1).gives(steps, rounding) {
      position.times(grid, 1).gives(steps, rounding)
    }
  } by {
    segment_leads_to_position(
      segment.slope,
      segment.offset.number,
      start_time(map.rate, map.changes, index),
      map.rate,
      map.changes[index],
      tick,
    )
    ratios.equals_give_the_same(on_segment.times(grid, 1), position.times(grid, 1), steps, rounding)
  }
}
