// Goes between a position and its bar, beat and part.
part of meters

// Beats count from 1, and `part` is how much of this one has gone, from 0 to below 1.
pub data Place { bar: Int, beat: Int, part: Fraction }

pub spec fn MeterMap.has_beat(self, place: Place) -> Bool {
  1 <= place.beat <= @changes[meter_of(@changes, place.bar)].beats
}

pub spec fn MeterMap.has(self, place: Place) -> Bool { @has_beat(place) and is_part(place.part) }

// There's such a place, and it's exactly at that position.
pub spec fn MeterMap.is_at(self, place: Place, position: Fraction) -> Bool {
  index = meter_of(@changes, place.bar)
  meter = @changes[index]
  whole = beats_before(meter, place.bar) + place.beat - 1
  @has(place) and is_beats_after(position, @barlines[index], whole, place.part, meter.unit)
}

// So a claim that uses `is_at` leaves no choice of position.
pub proof fn place_has_one_position(map: MeterMap, place: Place, a: Fraction, b: Fraction) {
  require map.is_at(place, a), map.is_at(place, b)
  claim a == b

  spec index = meter_of(map.changes, place.bar)
  spec meter = map.changes[index]
  spec whole = beats_before(meter, place.bar) + place.beat - 1
  position_is_unique(a, b, map.barlines[index], whole, place.part, meter.unit)
}

pub fn MeterMap.place_of(self, position: Fraction) -> Place fails fraction.Error {
  claim if succeeds { @is_at(result, position) }
  claim if fails {
    fails :overflow and every place: Place { not @is_at(place, position) }
  }

  index = @meter_at(position)
  meter = @changes[index]
  proof places_are_in_meter(self, position, index)
  (gone, part) = beats_since(@barlines[index], position, meter.unit)
  proof beats_make_place(self, position, index, gone, part)
  Place {
    bar: Int.of(meter.bar + gone.floor_div(meter.beats)) else fail :overflow,
    beat: Int(gone.floor_mod(meter.beats)) + 1,
    part,
  }
}

pub fn MeterMap.position_of(self, place: Place) -> Fraction fails Refusal | fraction.Error {
  claim (fails Refusal) == not @has(place)
  claim if succeeds { @is_at(place, result) }
  claim if fails and @has(place) {
    fails :overflow and every position: Fraction { not @is_at(place, position) }
  }

  index = index_in_force(@changes, change => change.bar <= place.bar)
  proof bars_are_in_order(@changes)
  meter = @changes[index]
  if not (1 <= place.beat <= meter.beats) { fail Refusal.no_such_beat }
  if place.part.floor() != 0 { fail Refusal.part_out_of_range }
  gone = (i128(place.bar) - meter.bar) * meter.beats + place.beat - 1
  after_beats(@barlines[index], gone, place.part, meter.unit)
}
