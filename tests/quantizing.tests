import fraction { Fraction }
import random
import timeline { MeterChange, Refusal, Timeline }
import ./model
import ./pieces { finest, meter, prime_meters, random_meters, with_meters }
import ./samples { least, most, over }
import ./slow_timeline

// These bars start at 0, 7/8, 23/8 and 101/24.
fn odd_meters() -> List<MeterChange> {
  [meter(1, 7, 8), meter(2, 4, 4), meter(4, 4, 3), meter(5, 4, 4)]
}

fn quantized(position: Fraction, grid: Int) -> Fraction {
  with_meters(odd_meters()).quantize(position, grid)
}

test "the grid starts afresh after an odd bar" {
  expect quantized(over(0, 1), 12) == over(0, 1)
  expect quantized(over(7, 8), 12) == over(7, 8)
  expect quantized(over(1, 10), 12) == over(1, 12)
  expect quantized(over(9, 10), 12) == over(7, 8)
  expect quantized(over(19, 20), 12) == over(23, 24)
  expect quantized(over(1, 1), 12) == over(25, 24)
}

test "a bar's last step may be short" {
  expect quantized(over(4, 5), 4) == over(3, 4)
  expect quantized(over(5, 6), 4) == over(7, 8)
  expect quantized(over(1, 8), 4) == over(1, 4)
  expect quantized(over(13, 16), 4) == over(7, 8)
}

test "a barline needn't be a whole number of steps from 0" {
  expect quantized(over(3, 1), 16) == over(3, 1)
  expect quantized(over(25, 6), 16) == over(67, 16)
  expect quantized(over(21, 5), 16) == over(101, 24)
  expect quantized(over(17, 4), 16) == over(205, 48)
}

test "a bar may be shorter than a step" {
  expect quantized(over(2, 5), 1) == over(0, 1)
  expect quantized(over(7, 16), 1) == over(7, 8)
  expect quantized(over(4, 1), 1) == over(31, 8)
  expect quantized(over(41, 10), 1) == over(101, 24)
}

test "a count-in's bars have their own grids, and their ties go to the later line" {
  expect quantized(over(-1, 1), 4) == over(-1, 1)
  expect quantized(over(-9, 10), 4) == over(-7, 8)
  expect quantized(over(-1, 10), 4) == over(-1, 8)
  expect quantized(over(-1, 4), 4) == over(-1, 8)
  expect quantized(over(-1, 16), 4) == over(0, 1)
}

// The README advises against recording on a grid as coarse as 3,840. It does no harm to this hit,
// which is far from any tie, and recording.tests has one that it sends to the further line.
test "a recorded hit is quantized in its bar, and a tick's position keeps its grid from 0" {
  piece = with_meters(odd_meters())
  recorded = piece.position_at(92_500, 3840)
  expect recorded == over(185, 192)
  expect piece.quantize(recorded, 12) == over(23, 24)
  expect piece.tick_of(over(23, 24)) == 92_000
  expect piece.position_at(92_500, 12) == over(1, 1)
}

test "a grid has 1 to 1,000,000,000 steps" {
  expect quantized(over(1, 3), finest) == over(333_333_333, finest)
  expect quantized(over(1, 3), each(0, -4, finest + 1, least, most)) fails Refusal.grid_out_of_range
}

test "the tempo and the rate make no difference" {
  piece = Timeline(each(1, 1_000_000), pieces.extreme_tempos(), odd_meters())
  expect piece.quantize(over(19, 20), 12) == over(23, 24)
}

test "a position just short of a tie goes to the earlier line" {
  expect quantized(over(most - 1, most), 12) == over(23, 24)
  expect quantized(over(-(1 << 60) - 1, 1 << 62), 4) == over(-3, 8)
}

test "a position is quantized although its bar's number doesn't fit" {
  piece = with_meters([meter(1, 1, 1000)])
  position = over(each(least, most), 1)
  expect piece.place_of(position) fails :overflow
  expect piece.quantize(position, 12) == position
}

test "a position is quantized although its part of a beat doesn't fit" {
  piece = with_meters([meter(1, 1, 3), meter(2, 4, 4)])
  expect piece.place_of(over(most - 1, most)) fails :overflow
  expect piece.quantize(over(most - 1, most), 12) == over(1, 1)
}

test "a line can fit although its barline doesn't, and one that doesn't is an overflow" {
  piece = with_meters([meter(1, 1, 2), meter(2, 4, 4)])
  expect piece.quantize(over(most, 1), 2) == over(most, 1)
  expect piece.quantize(over(most, 1), 1) fails :overflow
}

fn expect_true_line(piece: Timeline, meters: [MeterChange], position: Fraction, grid: Int) {
  found = model.outcome(() => piece.quantize(position, grid) catch Refusal(why) { panic("{why}") })
  expect found == slow_timeline.quantize(meters, position, grid)
  if found is :exact(top, bottom) {
    expect piece.quantize(over(top, bottom), grid) == over(top, bottom)
  }
}

// Each line and tie of these grids is at a 96th, so this tries them all, and both sides of each.
test "lines agree with the model, and are in order, from the count-in to the last meter" {
  grid = each(1, 2, 3, 4, 12, 16)
  piece = with_meters(odd_meters())
  for i in -2 * 192..6 * 192 {
    expect_true_line(piece, odd_meters(), over(i, 192), grid)
    line = piece.quantize(over(i, 192), grid)
    expect not piece.quantize(over(i + 1, 192), grid).is_less_than(line)
  }
}

test "lines agree with the model at the edges" {
  meters = each(odd_meters(), prime_meters(), [meter(1, 1000, 1)], [meter(1, 1, 1000)])
  grid = each(1, 12, finest - 1, finest)
  piece = with_meters(meters)
  for position in samples.edge_fractions() { expect_true_line(piece, meters, position, grid) }
}

test "lines agree with the model on random meters, and barlines stay" (seed: Int) {
  var rng = random.new(seed)
  meters = random_meters(edit rng)
  piece = with_meters(meters) catch :overflow { return }  // placing.tests checks when that is.
  grids = [1 + rng.below(4), 1 + rng.below(48), 1 + rng.below(finest)]
  for change in meters {
    barline = piece.position_of(timeline.Place { bar: change.bar, beat: 1, part: fraction.zero })
    for grid in grids {
      expect piece.quantize(barline, grid) == barline
      expect_true_line(piece, meters, over(barline.numerator - 1, barline.denominator), grid)
    }
  }

  samples.each_random_pair(seed, (a, _) => expect_true_line(piece, meters, a, grids[rng.below(3)]))
}
