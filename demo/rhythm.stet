// Nested tuplets, and the part of a sequencer that places their hits.
import fraction { Fraction }

// A tuplet shares its length equally among its parts.
pub type Rhythm = hit | rest | tuplet(List<Rhythm>)

// Returns tuplets inside tuplets, outermost first. [3, 5] is a quintuplet in each third.
pub fn nested(counts: [Size]) -> Rhythm {
  var rhythm = Rhythm.hit
  for count in reverse counts { rhythm = :tuplet(List.filled(count, rhythm)) }
  rhythm
}

// Calls `strike` with the position of each hit, and returns where the last part ends. That's found
// by adding up every part, as a sequencer's playhead does.
pub fn Rhythm.play<E>(
  self,
  start: Fraction,
  length: Fraction,
  strike: fn(Fraction) fails E,
) -> Fraction {
  match self {
    :hit => {
      strike(start)
      start.add(length)
    }
    :rest => start.add(length)
    :tuplet(parts) => {
      share = length.div(Fraction.whole(parts.size))
      var position = start
      for part in parts { position = part.play(position, share, strike) }
      position
    }
  }
}
