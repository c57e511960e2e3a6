import random
import ../tests/samples { least, most }
import ./listening { expect_heard, listen }
import ./sample_rhythms {
  odd_counts, random_counts, random_fraction, same_counts, uneven_rhythm, wrapped,
}
import ./slow_rhythm { evenly_spaced, part_by_part, written_out }

type Count = Int where 1 <= it <= 13
type Counts = List<Count> where it.size <= 3

test "hits fall where they're written" {
  rhythm = Rhythm.tuplet([:hit, :rest, :tuplet([:rest, :hit])])
  expect_heard(listen(rhythm, fraction.one, Fraction(3, 4)), "[1, 13/8]", :ends_at(Fraction(7, 4)))
}

test "the parts of a subdivided bar add back to that bar" (counts: Counts, beats: u8, bar: i32) {
  length = Fraction(beats, 8)
  start = length.mul(Fraction.whole(bar))
  end = nested(counts.map(count => count)).play(start, length, _ => {})
  expect end == Fraction((Int(bar) + 1) * beats, 8)
}

test "a bar still closes when its last part is split by each prime up to 47" {
  var rhythm = Rhythm.hit
  for prime in [2, 3, 5, 7, 11, 13, 17, 19, 23, 29, 31, 37, 41, 43, 47] {
    rhythm = :tuplet(List.filled(prime - 1, Rhythm.hit) + [rhythm])
  }

  expect rhythm.play(fraction.zero, fraction.one, _ => {}) == fraction.one
}

test "the first count is the outermost tuplet's" {
  expect nested([2, 3]) == :repeated(2, :repeated(3, :hit))
}

test "a repeated part may have rests and uneven tuplets" {
  part = Rhythm.tuplet([:rest, :tuplet([:hit, :rest, :hit])])
  expect_heard(listen(:repeated(2, part)), "[1/4, 5/12, 3/4, 11/12]", :ends_at(fraction.one))
}

test "a tuplet with no parts is a division by zero" {
  rhythm = Rhythm.tuplet([:hit, :tuplet([])])
  expect rhythm.play(fraction.zero, fraction.one, _ => {}) fails :division_by_zero
}

// A note of 1/105^9 is fine enough that a position only has room for a few whole notes.
test "a later bar can't be nested as deeply as the first" {
  var rhythm = Rhythm.hit
  for level in 0..27 {
    rhythm = :tuplet(List.filled([7, 5, 3][level % 3] - 1, Rhythm.hit) + [rhythm])
  }

  expect rhythm.play(fraction.zero, fraction.one, _ => {}) == fraction.one
  expect rhythm.play(Fraction.whole(10), fraction.one, _ => {}) fails :overflow
}

// The deeper of these overflow, and have to do so at the same hit as the model.
test "every hit of an uneven rhythm agrees with the model" (seed: Int, eighths: i32, beats: i8) {
  var rng = random.new(seed)
  rhythm = uneven_rhythm(edit rng, rng.below(30))
  (start, length) = (Fraction(eighths, 8), Fraction(beats, 8))
  expect listen(rhythm, start, length, enough: most) == part_by_part(rhythm, start, length)
}

test "a rhythm that's too deep for the stack is refused" {
  expect wrapped(127).play(fraction.zero, fraction.one, _ => {}) == fraction.one
  expect wrapped(each(128, 2_000_000)).play(fraction.zero, fraction.one, _ => {}) fails TooDeep {}
}

test "the longest bar can be halved until its notes overflow, and isn't too deep" {
  longest = Fraction.whole(least)
  var rhythm = Rhythm.hit
  for _ in 0..125 { rhythm = :tuplet([rhythm, :hit]) }

  expect rhythm.play(fraction.zero, longest, _ => {}) == longest
  expect Rhythm.tuplet([rhythm, :hit]).play(fraction.zero, longest, _ => {}) fails :overflow
}

test "counts share a bar equally, and no counts are one hit" {
  heard = listen(nested([2, 3]), fraction.one, Fraction(7, 8))
  expect_heard(heard, "[1, 55/48, 31/24, 23/16, 19/12, 83/48]", :ends_at(Fraction(15, 8)))
  expect_heard(listen(nested([])), "[0]", :ends_at(fraction.one))
}

test "a length may be negative or zero" {
  backward = listen(nested([2, 2]), fraction.one, Fraction(-1, 2))
  expect_heard(backward, "[1, 7/8, 3/4, 5/8]", :ends_at(Fraction(1, 2)))
  at_once = listen(nested([3]), Fraction(7, 8), fraction.zero)
  expect_heard(at_once, "[7/8, 7/8, 7/8]", :ends_at(Fraction(7, 8)))
}

test "repeated rests take up their length, with no hit" {
  heard = listen(:repeated(3, :rest), fraction.one, Fraction(7, 8))
  expect_heard(heard, "[]", :ends_at(Fraction(15, 8)))
}

test "a part that's repeated no times fails after the hits before it" {
  expect_heard(listen(:tuplet([:hit, :repeated(0, :hit)])), "[0]", :failed(:division_by_zero))
}

test "3, 5, 7... 28 deep plays in the first bar, and overflows in a later one" {
  rhythm = nested(odd_counts(28))
  first_hits = "[0, 1/4653984647935546875, 2/4653984647935546875]"
  expect_heard(listen(rhythm, enough: 3), first_hits, :stopped)
  expect_heard(listen(rhythm, Fraction.whole(10)), "[10]", :failed(:overflow))
}

test "counts whose notes are too short overflow before any hit" {
  expect_heard(listen(nested(odd_counts(29))), "[]", :failed(:overflow))
  expect_heard(listen(nested(same_counts(63, 2))), "[]", :failed(:overflow))
  expect_heard(listen(nested(same_counts(62, 2)), enough: 2), "[0, 1/{1 << 62}]", :stopped)
}

test "a tuplet of a billion parts begins to play" {
  heard = listen(nested([1_000_000_000]), enough: 3)
  expect_heard(heard, "[0, 1/1000000000, 1/500000000]", :stopped)
}

test "of two faults in the counts, the outer one is reported" {
  twos = same_counts(63, 2)
  expect_heard(listen(nested([Size(0)] + twos)), "[]", :failed(:division_by_zero))
  expect_heard(listen(nested(twos + [0])), "[]", :failed(:overflow))
}

test "128 counts or more are too deep" {
  expect_heard(listen(nested(same_counts(127, 1))), "[0]", :ends_at(fraction.one))
  expect_heard(listen(nested(same_counts(each(128, 30_000, 1_000_000), 1))), "[]", :too_deep)
}

test "counts sound as they do written out, alone or inside an uneven tuplet" (seed: Int) {
  var rng = random.new(seed)
  edges = samples.edge_fractions()
  for _ in 0..10 {
    counts = random_counts(edit rng, rng.below(4), [1, 2, 3, 4, 5, 7])
    (start, length) = (random_fraction(edit rng, edges), random_fraction(edit rng, edges))
    (made, written) = (nested(counts), written_out(counts))
    expect listen(made, start, length) == listen(written, start, length)
    expect listen(:tuplet([:hit, made, :rest]), start, length)
      == listen(:tuplet([:hit, written, :rest]), start, length)
  }
}

test "any counts give their first hits or their failure, as the model does" (seed: Int) {
  var rng = random.new(seed)
  edges = samples.edge_fractions()
  for _ in 0..20 {
    choices: List<Size> = [1, 2, 2, 3, 5, 7, 1 << rng.below(57), rng.below(1 << rng.below(57))]
    counts = random_counts(edit rng, rng.below(1 << rng.below(9)), choices[..1 + rng.below(8)])
    (start, length) = (random_fraction(edit rng, edges), random_fraction(edit rng, edges))
    expect listen(nested(counts), start, length, 30) == evenly_spaced(counts, start, length, 30)
  }
}
