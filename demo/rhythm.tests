import big { Integer }
import random
import ../tests/model { Outcome }
import ../tests/samples { least }

type Count = Int where 1 <= it <= 13
type Counts = List<Count> where it.size <= 3

test "hits fall where they're written" {
  var hits = List<Fraction>()
  rhythm = Rhythm.tuplet([:hit, :rest, :tuplet([:rest, :hit])])
  end = rhythm.play(fraction.one, Fraction(3, 4), position => hits.push(position))
  expect "{hits} {end}" == "[1, 13/8] 7/4"
}

test "the parts of a subdivided bar add back to that bar" (counts: Counts, beats: u8, bar: i32) {
  length = Fraction(beats, 8)
  start = length.mul(Fraction.whole(bar))
  end = nested(counts.map(count => count)).play(start, length, _ => {})
  expect end == Fraction((Int(bar) + 1) * beats, 8)
}

test "a bar still closes when its last part is split by each prime up to 47" {
  var rhythm = Rhythm.hit
  for prime in [2, 3, 5, 7, 11, 13, 17, 19, 23, 29, 31, 37, 41, 43, 47] {
    rhythm = :tuplet(List.filled(prime - 1, Rhythm.hit) + [rhythm])
  }

  expect rhythm.play(fraction.zero, fraction.one, _ => {}) == fraction.one
}

test "the first count is the outermost tuplet's" {
  expect nested([2, 3]) == :repeated(2, :repeated(3, :hit))
}

test "a repeated part may have rests and uneven tuplets" {
  part = Rhythm.tuplet([:rest, :tuplet([:hit, :rest, :hit])])
  expect_heard(listen(:repeated(2, part)), "[1/4, 5/12, 3/4, 11/12]", :ends_at(fraction.one))
}

test "a tuplet with no parts is a division by zero" {
  rhythm = Rhythm.tuplet([:hit, :tuplet([])])
  expect rhythm.play(fraction.zero, fraction.one, _ => {}) fails :division_by_zero
}

// A note of 1/105^9 is fine enough that a position only has room for a few whole notes.
test "a later bar can't be nested as deeply as the first" {
  var rhythm = Rhythm.hit
  for level in 0..27 {
    rhythm = :tuplet(List.filled([7, 5, 3][level % 3] - 1, Rhythm.hit) + [rhythm])
  }

  expect rhythm.play(fraction.zero, fraction.one, _ => {}) == fraction.one
  expect rhythm.play(Fraction.whole(10), fraction.one, _ => {}) fails :overflow
}

// A part's start and length, as integers of any size over one denominator.
data Span { start: Integer, length: Integer, over: Integer }

// The plain version of `play`, which finds where each part starts by multiplying, with no playhead.
// It stops at the first length or position that no Fraction can hold.
fn place(rhythm: Rhythm, span: Span, edit hits: List<Outcome>) -> Outcome {
  if rhythm is :repeated(count, part) {
    return place(:tuplet(List.filled(count, part)), span, edit hits)
  }

  if rhythm is :hit { hits.push(model.reduced(span.start, span.over)) }
  if rhythm is :tuplet(parts) {
    over = span.over.mul_int(parts.size)
    share = model.reduced(span.length, over)
    if share is not :exact(_, _) { return share }
    for i, part in parts {
      start = span.start.mul_int(parts.size).add(span.length.mul_int(i))
      end = place(part, Span { start, length: span.length, over }, edit hits)
      if end is not :exact(_, _) { return end }
    }
  }

  model.reduced(span.start.add(span.length), span.over)
}

// One part of each tuplet holds the next level, and the others are hits, rests and triplets.
fn uneven_rhythm(edit rng: random.Rng, depth: Int) -> Rhythm {
  others = [Rhythm.hit, :hit, :rest, nested([3])]
  var rhythm = Rhythm.hit
  for _ in 0..depth {
    var parts = List.filled_by(rng.below(20), _ => others[rng.below(others.size)])
    parts.insert(rng.below(parts.size + 1), rhythm)
    rhythm = :tuplet(parts)
  }

  rhythm
}

// The deeper of these overflow, and have to do so at the same hit as the model.
test "every hit of an uneven rhythm agrees with the model" (seed: Int, eighths: i32, beats: i8) {
  var rng = random.new(seed)
  rhythm = uneven_rhythm(edit rng, rng.below(30))
  bar = Span {
    start: Integer.from_int(eighths),
    length: Integer.from_int(beats),
    over: Integer.from_int(8),
  }

  var hits = List<Outcome>(), written = List<Outcome>()
  end = model.outcome(() => {
    rhythm.play(Fraction(eighths, 8), Fraction(beats, 8), hit => {
      hits.push(:exact(hit.numerator, hit.denominator))
    }) catch TooDeep(_) {
      panic("it's at most 30 deep")
    }
  })

  expect end == place(rhythm, bar, edit written)
  expect hits == written
}

// Tuplets of one part, which can go on for ever, since they don't make a note any shorter.
fn wrapped(depth: Int) -> Rhythm {
  var rhythm = Rhythm.hit
  for _ in 0..depth { rhythm = :tuplet([rhythm]) }
  rhythm
}

test "a rhythm that's too deep for the stack is refused" {
  expect wrapped(127).play(fraction.zero, fraction.one, _ => {}) == fraction.one
  expect wrapped(each(128, 2_000_000)).play(fraction.zero, fraction.one, _ => {}) fails TooDeep {}
}

test "the longest bar can be halved until its notes overflow, and isn't too deep" {
  longest = Fraction.whole(least)
  var rhythm = Rhythm.hit
  for _ in 0..125 { rhythm = :tuplet([rhythm, :hit]) }

  expect rhythm.play(fraction.zero, longest, _ => {}) == longest
  expect Rhythm.tuplet([rhythm, :hit]).play(fraction.zero, longest, _ => {}) fails :overflow
}

type Stopped {}
type Ending = ends_at(Fraction) | failed(fraction.Error) | too_deep | stopped
data Heard { hits: List<Fraction>, ending: Ending }

// Plays a rhythm, and stops it by a failure of the caller's own once it has had enough hits.
fn listen(
  rhythm: Rhythm,
  start: Fraction = fraction.zero,
  length: Fraction = fraction.one,
  enough: Int = 1000,
) -> Heard {
  var hits = List<Fraction>()
  ending = Ending.ends_at(rhythm.play(start, length, hit => {
    hits.push(hit)
    if hits.size == enough { fail Stopped {} }
  })) catch failure {
    match failure {
      fraction.Error(error) => Ending.failed(error)
      TooDeep(_) => :too_deep
      Stopped(_) => :stopped
    }
  }

  Heard { hits, ending }
}

fn expect_heard(heard: Heard, hits: Str, ending: Ending) {
  expect "{heard.hits}" == hits
  expect heard.ending == ending
}

fn odd_counts(depth: Size) -> List<Size> { List.filled_by(depth, i => Size([3, 5, 7][i % 3])) }

fn same_counts(depth: Size, count: Size) -> List<Size> { List.filled(depth, count) }

test "counts share a bar equally, and no counts are one hit" {
  heard = listen(nested([2, 3]), fraction.one, Fraction(7, 8))
  expect_heard(heard, "[1, 55/48, 31/24, 23/16, 19/12, 83/48]", :ends_at(Fraction(15, 8)))
  expect_heard(listen(nested([])), "[0]", :ends_at(fraction.one))
}

test "a length may be negative or zero" {
  backward = listen(nested([2, 2]), fraction.one, Fraction(-1, 2))
  expect_heard(backward, "[1, 7/8, 3/4, 5/8]", :ends_at(Fraction(1, 2)))
  at_once = listen(nested([3]), Fraction(7, 8), fraction.zero)
  expect_heard(at_once, "[7/8, 7/8, 7/8]", :ends_at(Fraction(7, 8)))
}

test "repeated rests take up their length, with no hit" {
  heard = listen(:repeated(3, :rest), fraction.one, Fraction(7, 8))
  expect_heard(heard, "[]", :ends_at(Fraction(15, 8)))
}

test "a part that's repeated no times fails after the hits before it" {
  expect_heard(listen(:tuplet([:hit, :repeated(0, :hit)])), "[0]", :failed(:division_by_zero))
}

test "3, 5, 7... 28 deep plays in the first bar, and overflows in a later one" {
  rhythm = nested(odd_counts(28))
  first_hits = "[0, 1/4653984647935546875, 2/4653984647935546875]"
  expect_heard(listen(rhythm, enough: 3), first_hits, :stopped)
  expect_heard(listen(rhythm, Fraction.whole(10)), "[10]", :failed(:overflow))
}

test "counts whose notes are too short overflow before any hit" {
  expect_heard(listen(nested(odd_counts(29))), "[]", :failed(:overflow))
  expect_heard(listen(nested(same_counts(63, 2))), "[]", :failed(:overflow))
  expect_heard(listen(nested(same_counts(62, 2)), enough: 2), "[0, 1/{1 << 62}]", :stopped)
}

test "a tuplet of a billion parts begins to play" {
  heard = listen(nested([1_000_000_000]), enough: 3)
  expect_heard(heard, "[0, 1/1000000000, 1/500000000]", :stopped)
}

test "of two faults in the counts, the outer one is reported" {
  twos = same_counts(63, 2)
  expect_heard(listen(nested([Size(0)] + twos)), "[]", :failed(:division_by_zero))
  expect_heard(listen(nested(twos + [0])), "[]", :failed(:overflow))
}

test "128 counts or more are too deep" {
  expect_heard(listen(nested(same_counts(127, 1))), "[0]", :ends_at(fraction.one))
  expect_heard(listen(nested(same_counts(each(128, 30_000, 1_000_000), 1))), "[]", :too_deep)
}

// The rhythm that a list of counts stands for, with every one of its parts.
fn written_out(counts: [Size]) -> Rhythm {
  [count, ..] = counts else return :hit
  :tuplet(List.filled_by(count, _ => written_out(counts[1..])))
}

// Ones bring some of these to either side of the limit on levels.
fn random_counts(edit rng: random.Rng, size: Int, choices: [Size]) -> List<Size> {
  var counts = List.filled_by(size, _ => choices[rng.below(choices.size)])
  if rng.below(4) == 0 {
    for _ in size..125 + rng.below(6) { counts.insert(rng.below(counts.size + 1), 1) }
  }

  if rng.below(8) == 0 { counts.insert(rng.below(counts.size + 1), 0) }
  counts
}

// Half of these are at the limits of a word, so that some rhythms overflow partway through.
fn random_fraction(edit rng: random.Rng, edges: [Fraction]) -> Fraction {
  if rng.below(2) == 0 { edges[rng.below(edges.size)] } else { Fraction(rng.below(40) - 8, 8) }
}

test "counts sound as they do written out, alone or inside an uneven tuplet" (seed: Int) {
  var rng = random.new(seed)
  edges = samples.edge_fractions()
  for _ in 0..10 {
    counts = random_counts(edit rng, rng.below(4), [1, 2, 3, 4, 5, 7])
    (start, length) = (random_fraction(edit rng, edges), random_fraction(edit rng, edges))
    (made, written) = (nested(counts), written_out(counts))
    expect listen(made, start, length) == listen(written, start, length)
    expect listen(:tuplet([:hit, made, :rest]), start, length)
      == listen(:tuplet([:hit, written, :rest]), start, length)
  }
}

fn ending_at(top: Integer, bottom: Integer) -> Ending {
  match model.reduced(top, bottom) {
    :exact(n, d) => :ends_at(Fraction(n, d))
    :overflow => :failed(:overflow)
    :division_by_zero => :failed(:division_by_zero)
  }
}

// The plain version of `listen`, for counts that are too large to write out. Their hits are evenly
// spaced, and there are as many as the counts' product.
fn evenly_spaced(counts: [Size], start: Fraction, length: Fraction, enough: Int) -> Heard {
  var notes = Integer.from_int(1), hits = List<Fraction>()
  for level, count in counts {
    notes = notes.mul_int(count)
    share = ending_at(Integer.from_int(length.numerator), notes.mul_int(length.denominator))
    if share is :failed(_) { return Heard { hits, ending: share } }
    if level + 1 == 128 { return Heard { hits, ending: :too_deep } }
  }

  over = notes.mul_int(length.denominator)
  step = Integer.from_int(length.numerator).mul_int(start.denominator)
  while hits.size < enough {
    top = over.mul_int(start.numerator).add(step.mul_int(hits.size))
    ending = ending_at(top, over.mul_int(start.denominator))
    :ends_at(position) = ending else return Heard { hits, ending }
    if notes.to_int() == hits.size { return Heard { hits, ending } }
    hits.push(position)
  }

  Heard { hits, ending: :stopped }
}

test "any counts give their first hits or their failure, as the model does" (seed: Int) {
  var rng = random.new(seed)
  edges = samples.edge_fractions()
  for _ in 0..20 {
    choices: List<Size> = [1, 2, 2, 3, 5, 7, 1 << rng.below(57), rng.below(1 << rng.below(57))]
    counts = random_counts(edit rng, rng.below(1 << rng.below(9)), choices[..1 + rng.below(8)])
    (start, length) = (random_fraction(edit rng, edges), random_fraction(edit rng, edges))
    expect listen(nested(counts), start, length, 30) == evenly_spaced(counts, start, length, 30)
  }
}
