// Why a position has just one bar, which is in the meter that holds there.
part of meters

// Counted from a meter's barline, a position is in that meter just when its bar is.
proof fn bar_follows_position(
  map: MeterMap,
  position: Fraction,
  index: Int,
  bar: Int,
  beat: Int,
  part: Fraction,
) {
  require 0 <= index < map.changes.size, 0 <= beat < map.changes[index].beats, is_part(part)
  require is_beats_after(
    position,
    map.barlines[index],
    beats_before(map.changes[index], bar) + beat,
    part,
    map.changes[index].unit,
  )
  claim is_in_meter(map.barlines, position, index) == has_bar(map.changes, bar, index)

  spec meter = map.changes[index]
  spec barline = map.barlines[index]
  spec whole = beats_before(meter, bar) + beat
  fewer_beats(position, barline, barline, whole, part, 0, meter.unit)
  if index < map.changes.size - 1 {
    spec next = map.changes[index + 1].bar
    fewer_beats(
      position,
      map.barlines[index + 1],
      barline,
      whole,
      part,
      beats_before(meter, next),
      meter.unit,
    )
  }
}

// Any place that's at the position is in the meter that holds there.
proof fn places_are_in_meter(map: MeterMap, position: Fraction, index: Int) {
  require is_in_meter(map.barlines, position, index)
  claim every place: Place {
    if map.is_at(place, position) { meter_of(map.changes, place.bar) == index }
  } by {
    spec other = meter_of(map.changes, place.bar)
    bar_follows_position(map, position, other, place.bar, place.beat - 1, place.part)
    if other < index { is_before_later(map, position, other + 1, index) }
    if index < other { is_before_later(map, position, index + 1, other) }
  }
}

// The bar that the beats come to is in the same meter, and no other bar has the position.
proof fn beats_make_place(
  map: MeterMap,
  position: Fraction,
  index: Int,
  gone: Int,
  part: Fraction,
) {
  require is_in_meter(map.barlines, position, index), is_part(part)
  require is_beats_after(position, map.barlines[index], gone, part, map.changes[index].unit)

  spec meter = map.changes[index]
  spec bar = meter.bar + gone.floor_div(meter.beats)

  claim meter_of(map.changes, bar) == index
  claim every place: Place {
    if map.is_at(place, position) { place.bar == bar }
  } by {
    beats_are_unique(
      position,
      map.barlines[index],
      gone,
      part,
      beats_before(meter, place.bar) + place.beat - 1,
      place.part,
      meter.unit,
    )
  }

  places_are_in_meter(map, position, index)
  meter_has_bar(map.changes, bar)
  bar_follows_position(map, position, index, bar, gone.floor_mod(meter.beats), part)
}
