// Rules about several calls together. Each function makes the calls as a sequencer would, and is
// only here to be proved.
import ./fraction { Fraction }
import ./subdividing { has_room, is_barline, is_partway }

// Divides a bar into equal parts, and moves a playhead from `start` past each of them.
pub fn play_equal_parts(start: Fraction, bar: Fraction, count: Int) -> Fraction {
  require count > 0

  // It lands on the barline.
  claim if succeeds { is_barline(result, start, bar) }

  // It gets there, unless the numbers are too large to put over one denominator.
  claim if has_room(start, bar, count) { succeeds }
  claim if fails { fails :overflow }

  proof subdividing.part_fits(start, bar, count)
  part = bar.div(Fraction.whole(count))
  var position = start
  for done in 0..count {
    // The playhead is `done` parts past the start.
    invariant is_partway(position, start, bar, done, count)

    proof subdividing.next_part(position, part, start, bar, done, count)
    position = position.add(part)
  }

  proof subdividing.ends_on_barline(position, start, bar, count)
  position
}
