// Before position 0, every question goes by the first tempo and the first meter.
import fraction { Fraction }
import timeline { Place, TempoChange, Timeline }
import ./pieces { meter, tempo }
import ./samples { over }

test "a position in the count-in has a tick, a place and a nearest line" {
  tempos = [TempoChange { position: fraction.zero, tempo: over(185, 2) }, tempo(1, 60)]
  piece = Timeline(44_100, tempos, [meter(1, 7, 8), meter(2, 4, 4)])
  position = over(-11, 12)
  expect piece.tick_of(position) == -104_886
  expect piece.position_at(-104_886, 12) == position

  place = Place { bar: -1, beat: 7, part: over(2, 3) }
  expect piece.place_of(position) == place
  expect piece.position_of(place) == position

  expect piece.quantize(position, 12) == position
  expect piece.quantize(position, 3) == over(-7, 8)
}
