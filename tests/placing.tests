import fraction { Fraction }
import random
import timeline { MeterChange, Place, Refusal, Timeline }
import ./model
import ./pieces { meter, prime_meters, random_meters, with_meters }
import ./samples { least, most, over }
import ./slow_timeline

fn mixed_meters() -> List<MeterChange> { [meter(1, 4, 4), meter(3, 7, 8), meter(5, 4, 3)] }

fn place(bar: Int, beat: Int, top: Int = 0, bottom: Int = 1) -> Place {
  Place { bar, beat, part: over(top, bottom) }
}

test "a position has a place, which leads back to it" {
  piece = with_meters(mixed_meters())
  (position, written) = each(
    (over(0, 1), place(1, 1)),
    (over(2, 1), place(3, 1)),
    (over(10, 3), place(4, 4, 2, 3)),
    (over(15, 4), place(5, 1)),
    (over(5, 1), place(5, 4, 3, 4)),
    (over(61, 12), place(6, 1)),
    (over(-1, 4), place(0, 4)),
    (over(-9, 8), place(-1, 4, 1, 2)),
    (over(most, 1), place(6_917_529_027_641_081_857, 2, 3, 4)),
    (over(1, most), place(1, 1, 4, most)),
  )
  expect piece.place_of(position) == written
  expect piece.position_of(written) == position
}

test "6/8 differs from 3/4" {
  expect with_meters([meter(1, 6, 8)]).place_of(over(3, 8)) == place(1, 4)
  expect with_meters([meter(1, 3, 4)]).place_of(over(3, 8)) == place(1, 2, 1, 2)
}

test "a beat that its bar doesn't have is refused" {
  bad = each(place(3, 8), place(2, 5), place(1, 0), place(0, 5), place(most, least), place(2, 5, 1))
  expect with_meters(mixed_meters()).position_of(bad) fails Refusal.no_such_beat
}

test "a part that isn't from 0 to below 1 is refused" {
  bad = each(place(1, 1, 1), place(1, 1, -1, most), place(1, 1, least), place(most, 1, 3, 2))
  expect with_meters(mixed_meters()).position_of(bad) fails Refusal.part_out_of_range
}

test "a position, a bar or a part that doesn't fit is an overflow" {
  expect with_meters(mixed_meters()).position_of(place(2, 1, 1, most)) fails :overflow
  expect with_meters([meter(1, 4, 4)]).place_of(over(most, 1)) fails :overflow
  expect with_meters([meter(1, 1, 3), meter(2, 4, 4)])
    .place_of(over(most - 1, most)) fails :overflow
}

test "the first and last bars that an Int can number have positions" {
  piece = with_meters([meter(1, 1, 2)])
  last = place(each(least + 1, most), 1)
  expect piece.place_of(piece.position_of(last)) == last
  expect with_meters([meter(1, 1, 3)]).position_of(place(least, 1))
    == over(-3_074_457_345_618_258_603, 1)
}

fn expect_true_place(piece: Timeline, meters: [MeterChange], position: Fraction) {
  expected = slow_timeline.place_of(meters, position)
  found = piece.place_of(position) catch :overflow {
    expect expected is none
    return
  }

  expect expected == (found.bar, found.beat, :exact(found.part.numerator, found.part.denominator))
  expect piece.position_of(found) == position
}

fn expect_true_position(piece: Timeline, meters: [MeterChange], written: Place) {
  found = model.outcome(() => piece.position_of(written) catch Refusal(why) { panic("{why}") })
  expect found == slow_timeline.position_of(meters, written)
}

test "places agree with the model at the edges" {
  meters = each(mixed_meters(), prime_meters(), [meter(1, 1000, 1)], [meter(1, 1, 1000)])
  piece = with_meters(meters)
  for a in samples.edge_fractions() {
    expect_true_place(piece, meters, a)
    if a.floor() != 0 { continue }
    for bar in samples.edge_integers() {
      expect_true_position(piece, meters, Place { bar, beat: 1, part: a })
    }
  }
}

test "barlines and places agree with the model on random meters" (seed: Int) {
  var rng = random.new(seed)
  meters = random_meters(edit rng)
  overflows = meters.any(each => slow_timeline.bar_start(meters, each.bar).0.reduced() is :overflow)
  if overflows {
    expect with_meters(meters) fails :overflow
    return
  }

  piece = with_meters(meters)
  for change in meters {
    barline = piece.position_of(place(change.bar, 1))
    expect piece.place_of(barline) == place(change.bar, 1)
    expect_true_place(piece, meters, over(barline.numerator - 1, barline.denominator))
  }

  samples.each_random_pair(seed, (a, b) => {
    expect_true_place(piece, meters, a)
    bar = if rng.below(2) == 0 {
      a.numerator
    } else {
      meters[rng.below(meters.size)].bar - rng.below(2)
    }

    beat = 1 + rng.below(slow_timeline.bar_start(meters, bar).1.beats)
    part = over(b.numerator.floor_mod(b.denominator), b.denominator)
    expect_true_position(piece, meters, Place { bar, beat, part })
  })
}
