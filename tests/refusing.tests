import fraction { Fraction }
import timeline { MeterChange, Refusal, TempoChange, Timeline }
import ./pieces { common_time, meter, steady, tempo, with_tempos }
import ./samples { least, most, over }

fn refusal(rate: Int, tempos: [TempoChange], meters: [MeterChange]) -> Refusal? {
  _ = Timeline(rate, tempos, meters) catch Refusal(why) { return why }
  none
}

fn tempo_refusal(tempos: [TempoChange]) -> Refusal? { refusal(48_000, tempos, common_time()) }

fn meter_refusal(meters: [MeterChange]) -> Refusal? { refusal(48_000, steady(), meters) }

fn then_at(position: Fraction) -> List<TempoChange> {
  steady() + [TempoChange { position, tempo: fraction.one }]
}

fn then_to(per_minute: Fraction) -> List<TempoChange> {
  steady() + [TempoChange { position: fraction.one, tempo: per_minute }]
}

test "a rate is from 1 to 1,000,000" {
  expect refusal(each(1, 1_000_000), steady(), common_time()) is none
  expect refusal(each(0, -1, 1_000_001, least, most), steady(), common_time()) == :rate_out_of_range
}

test "each list has 1 to 10,000 entries" {
  expect tempo_refusal([]) == :no_tempo_changes
  expect tempo_refusal(List.filled_by(10_000, i => tempo(i, 1))) is none
  expect tempo_refusal(List.filled_by(10_001, i => tempo(i, 1))) == :too_many_tempo_changes
  expect meter_refusal([]) == :no_meter_changes
  expect meter_refusal(List.filled_by(10_000, i => meter(i + 1, 4, 4))) is none
  expect meter_refusal(List.filled_by(10_001, i => meter(i + 1, 4, 4))) == :too_many_meter_changes
}

test "the first tempo change is at 0" {
  first = TempoChange { position: over(each(1, -1), 4), tempo: fraction.one }
  expect tempo_refusal([first]) == :tempo_change(0, :not_at_zero)
}

test "each tempo change is later than the one before" {
  tempos = [tempo(0, 120), tempo(1, 90), tempo(each(1, 0, least), 60)]
  expect tempo_refusal(tempos) == :tempo_change(2, :out_of_order)
  expect tempo_refusal(then_at(over(1, most))) is none
}

test "no tempo change is past 1,000,000" {
  expect tempo_refusal(then_at(over(1_000_000, 1))) is none
  late = each(over(1_000_000_000_001, 1_000_000), over(most, 1))
  expect tempo_refusal(then_at(late)) == :tempo_change(1, :too_late)
}

test "a tempo is from 1 to 10,000" {
  expect tempo_refusal(then_to(over(each(1, 10_000), 1))) is none
  bad = each(over(0, 1), over(1, 2), over(10_001, 1), over(20_001, 2), over(least, 1))
  expect tempo_refusal(then_to(bad)) == :tempo_change(1, :tempo_out_of_range)
  expect tempo_refusal([tempo(0, 0)]) == :tempo_change(0, :tempo_out_of_range)
}

test "a tempo's numerator is at most 1,000,000,000" {
  expect tempo_refusal(then_to(over(1_000_000_000, 999_999_999))) is none
  fine = over(1_000_000_001, 1_000_000_000)
  expect tempo_refusal(then_to(fine)) == :tempo_change(1, :tempo_too_fine)
}

test "meters start at bar 1, and go in order up to bar 1,000,000" {
  expect meter_refusal([meter(each(2, 0, least), 4, 4)]) == :meter_change(0, :not_at_bar_one)
  repeated = [meter(1, 4, 4), meter(5, 3, 4), meter(each(5, 4, least), 7, 8)]
  expect meter_refusal(repeated) == :meter_change(2, :out_of_order)
  expect meter_refusal([meter(1, 1000, 1), meter(1_000_000, 1, 1000)]) is none
  late = [meter(1, 4, 4), meter(each(1_000_001, most), 4, 4)]
  expect meter_refusal(late) == :meter_change(1, :too_late)
}

test "both of a meter's numbers are from 1 to 1,000" {
  bad = each(0, -4, 1001, least, most)
  expect meter_refusal([meter(1, bad, 4)]) == :meter_change(0, :beats_out_of_range)
  expect meter_refusal([meter(1, 4, bad)]) == :meter_change(0, :unit_out_of_range)
}

test "a barline that doesn't fit is an overflow, unless something is refused" {
  var meters = List<MeterChange>()
  for unit in [997, 991, 983, 977, 971, 967, 953] { meters.push(meter(meters.size + 1, 1, unit)) }
  expect meter_refusal(meters) is none

  // Only a change after it needs the barline that ends the seventh of those bars.
  meters.push(meter(8, 4, 4))
  expect Timeline(48_000, steady(), meters) fails :overflow
  expect meter_refusal(meters + [meter(9, 0, 4)]) == :meter_change(8, :beats_out_of_range)
  expect refusal(48_000, [], meters) == :no_tempo_changes
}

test "the first fault is the one that's reported" {
  expect refusal(0, [], []) == :rate_out_of_range
  expect refusal(1, [tempo(0, 0), tempo(0, 1)], []) == :tempo_change(0, :tempo_out_of_range)
}

test "a tempo change is refused for its position, then its tempo's range, then its numerator" {
  expect tempo_refusal(steady() + [tempo(0, 0)]) == :tempo_change(1, :out_of_order)
  expect tempo_refusal(steady() + [tempo(1_000_001, 0)]) == :tempo_change(1, :too_late)
  first = TempoChange { position: fraction.zero, tempo: over(1_000_000_001, 2) }
  expect tempo_refusal([first]) == :tempo_change(0, :tempo_out_of_range)
}

test "a meter change is refused for its bar, then its beats, then its unit" {
  expect meter_refusal([meter(1, 0, 0)]) == :meter_change(0, :beats_out_of_range)
  expect meter_refusal(common_time() + [meter(1_000_001, 0, 0)]) == :meter_change(1, :too_late)
}

test "a list is refused for its length before any of its entries" {
  why = tempo_refusal(List.filled(10_001, tempo(1, 0))) else panic("the list wasn't refused")
  expect "{why}" == "there are more than 10,000 tempo changes"
}

test "a refused rate or grid is told its limits" {
  why = refusal(0, steady(), common_time()) else panic("the rate wasn't refused")
  expect "{why}" == "the rate has to be from 1 to 1,000,000 ticks a second"

  piece = with_tempos(48_000, steady())
  expect piece.quantize(fraction.zero, 0) fails Refusal.grid_out_of_range
  expect "{Refusal.grid_out_of_range}"
    == "the grid has to have from 1 to 1,000,000,000 steps to the whole note"
}

test "a refusal's text says what's wrong, and in which entry" {
  expect "{Refusal.tempo_change(2, :out_of_order)}"
    == "the tempo change at index 2 has to be later than the one before"
  expect "{Refusal.meter_change(0, :unit_out_of_range)}"
    == "the meter change at index 0 needs from 1 to 1,000 beats in a whole note"
}
