// Rhythms, counts and bars for the sequencer's tests.
import fraction { Fraction }
import random
import ./rhythm { Rhythm, nested }

pub fn odd_counts(depth: Size) -> List<Size> { List.filled_by(depth, i => Size([3, 5, 7][i % 3])) }

pub fn same_counts(depth: Size, count: Size) -> List<Size> { List.filled(depth, count) }

// Tuplets of one part, which can go on for ever, since they don't make a note any shorter.
pub fn wrapped(depth: Int) -> Rhythm {
  var rhythm = Rhythm.hit
  for _ in 0..depth { rhythm = :tuplet([rhythm]) }
  rhythm
}

// One part of each tuplet holds the next level, and the others are hits, rests and triplets.
pub fn uneven_rhythm(edit rng: random.Rng, depth: Int) -> Rhythm {
  others = [Rhythm.hit, :hit, :rest, nested([3])]
  var rhythm = Rhythm.hit
  for _ in 0..depth {
    var parts = List.filled_by(rng.below(20), _ => others[rng.below(others.size)])
    parts.insert(rng.below(parts.size + 1), rhythm)
    rhythm = :tuplet(parts)
  }

  rhythm
}

// Ones bring some of these to either side of the limit on levels.
pub fn random_counts(edit rng: random.Rng, size: Int, choices: [Size]) -> List<Size> {
  var counts = List.filled_by(size, _ => choices[rng.below(choices.size)])
  if rng.below(4) == 0 {
    for _ in size..125 + rng.below(6) { counts.insert(rng.below(counts.size + 1), 1) }
  }

  if rng.below(8) == 0 { counts.insert(rng.below(counts.size + 1), 0) }
  counts
}

// Half of these are at the limits of a word, so that some rhythms overflow partway through.
pub fn random_fraction(edit rng: random.Rng, edges: [Fraction]) -> Fraction {
  if rng.below(2) == 0 { edges[rng.below(edges.size)] } else { Fraction(rng.below(40) - 8, 8) }
}
