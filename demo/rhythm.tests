type Count = Int where 1 <= it <= 13
type Counts = List<Count> where it.size <= 3

test "hits fall where they're written" {
  var hits = List<Fraction>()
  rhythm = Rhythm.tuplet([:hit, :rest, :tuplet([:rest, :hit])])
  end = rhythm.play(fraction.one, Fraction(3, 4), position => hits.push(position))
  expect "{hits} {end}" == "[1, 13/8] 7/4"
}

test "the parts of a subdivided bar add back to that bar" (counts: Counts, beats: u8, bar: i32) {
  length = Fraction(beats, 8)
  start = length.mul(Fraction.whole(bar))
  end = nested(counts.map(count => count)).play(start, length, _ => {})
  expect end == Fraction((Int(bar) + 1) * beats, 8)
}

test "a bar still closes when its last part is split by each prime up to 47" {
  var rhythm = Rhythm.hit
  for prime in [2, 3, 5, 7, 11, 13, 17, 19, 23, 29, 31, 37, 41, 43, 47] {
    rhythm = :tuplet(List.filled(prime - 1, Rhythm.hit) + [rhythm])
  }

  expect rhythm.play(fraction.zero, fraction.one, _ => {}) == fraction.one
}
