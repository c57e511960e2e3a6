// Nested tuplets, and the part of a sequencer that places their hits.
import fraction { Fraction }
import subdividing

// A tuplet shares its length equally among its parts. `:repeated(3, part)` plays as
// `:tuplet([part, part, part])` does, but holds the part once, since copies multiply at each level.
pub type Rhythm = hit | rest | tuplet(List<Rhythm>) | repeated(Size, Rhythm)

// No length that a Fraction can hold can be halved more than 125 times. So a rhythm only gets this
// deep if it takes no time, or by tuplets of one part.
const max_levels = 128

// Returns tuplets inside tuplets, outermost first. [3, 5] is a quintuplet in each third.
pub fn nested(counts: [Size]) -> Rhythm {
  var rhythm = Rhythm.hit
  for count in reverse counts { rhythm = :repeated(count, rhythm) }
  rhythm
}

// Calls `strike` with the position of each hit, and returns where the last part ends. That's found
// by adding up every part, as a sequencer's playhead does. A part that's inside `max_levels`
// tuplets fails with TooDeep.
pub fn Rhythm.play<E>(
  self,
  start: Fraction,
  length: Fraction,
  strike: fn(Fraction) fails E,
) -> Fraction {
  max_depth max_levels

  // However its tuplets are nested, a rhythm takes up just the length that it's given.
  claim if succeeds { subdividing.is_barline(result, start, length) }

  match self {
    :hit => {
      strike(start)
      start.add(length)
    }
    :rest => start.add(length)
    :tuplet(parts) => play_equally(start, length, parts.size, (index, position, share) => {
      parts[index].play(position, share, strike)
    })
    :repeated(count, part) => play_equally(start, length, count, (_, position, share) => {
      part.play(position, share, strike)
    })
  }
}

// Shares the length equally among `count` parts, and returns where the last one ends. `play_part`
// is given each one's index, start and length, and returns where it ends. This is inlined for each
// kind of tuplet, since one loop that asked for the kind at every part was 6% slower.
inline fn play_equally<E>(
  start: Fraction,
  length: Fraction,
  count: Size,
  play_part: fn(Int, Fraction, Fraction) -> Fraction fails E,
) -> Fraction {
  share = length.div(Fraction.whole(count))
  var position = start
  for done in 0..count {
    // The playhead is `done` shares past the start.
    invariant subdividing.is_partway(position, start, length, done, count)

    proof subdividing.next_part(position, share, start, length, done, count)
    position = play_part(done, position, share)
  }

  // All `count` shares have gone, and together they make the length.
  proof subdividing.ends_on_barline(position, start, length, count)
  position
}
