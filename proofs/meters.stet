// Why the meters start in order, and leave no choice of where each one starts.
part of meters

proof fn bars_are_in_order(changes: [MeterChange]) {
  require are_good(changes)
  claim every j in 0..changes.size {
    every i in 0..j { changes[i].bar < changes[j].bar }
  }
}

proof fn meter_start_is_unique(
  a: [Fraction],
  b: [Fraction],
  changes: [MeterChange],
  count: Int,
  i: Int,
) {
  require are_good(changes),
    are_barlines(a, changes, count),
    are_barlines(b, changes, changes.size),
    0 <= i < count
  decreases i
  claim a[i] == b[i]

  if i > 0 {
    meter_start_is_unique(a, b, changes, count, i - 1)
    position_is_unique(
      a[i],
      b[i],
      a[i - 1],
      beats_before(changes[i - 1], changes[i].bar),
      fraction.zero,
      changes[i - 1].unit,
    )
  }
}

proof fn meter_starts_are_unique(barlines: [Fraction], changes: [MeterChange], count: Int) {
  require are_good(changes), are_barlines(barlines, changes, count)
  claim every others: List<Fraction> {
    if are_barlines(others, changes, changes.size) { others[count - 1] == barlines[count - 1] }
  } by {
    meter_start_is_unique(barlines, others, changes, count, count - 1)
  }
}

spec fn is_before(a: Fraction, b: Fraction) -> Bool {
  a.numerator * b.denominator < b.numerator * a.denominator
}

// The meter at that index holds at the position.
spec fn is_in_meter(barlines: [Fraction], position: Fraction, index: Int) -> Bool {
  0 <= index < barlines.size
    and (index == 0 or not is_before(position, barlines[index]))
    and (index == barlines.size - 1 or is_before(position, barlines[index + 1]))
}

spec fn has_bar(changes: [MeterChange], bar: Int, index: Int) -> Bool {
  0 <= index < changes.size
    and (index == 0 or changes[index].bar <= bar)
    and (index == changes.size - 1 or bar < changes[index + 1].bar)
}

// A position that's before one meter's barline is before every later meter's.
proof fn is_before_later(map: MeterMap, position: Fraction, i: Int, j: Int) {
  require 0 <= i <= j < map.barlines.size, is_before(position, map.barlines[i])
  decreases j
  claim is_before(position, map.barlines[j])

  if i < j {
    spec meter = map.changes[j - 1]
    spec start = map.barlines[j - 1]
    is_before_later(map, position, i, j - 1)
    fewer_beats(
      start,
      map.barlines[j],
      start,
      0,
      fraction.zero,
      beats_before(meter, map.changes[j].bar),
      meter.unit,
    )
  }
}

proof fn meter_has_bar(changes: [MeterChange], bar: Int) {
  require are_good(changes)
  claim every index in 0..changes.size {
    has_bar(changes, bar, index) == (index == meter_of(changes, bar))
  }

  claim 0 <= meter_of(changes, bar) < changes.size
}
