// Recording a hit and then quantizing it, in the way that callers copy from the README.
import fraction { Fraction }
import random
import timeline { Timeline }
import ./pieces { meter, steady, tempo, with_tempos }
import ./samples { over }
import ./slow_timeline

const readme: [u8] = embed "../README.md"

// The grid that the README's example records on.
fn advised_grid() -> Int {
  call = readme.cut_bytes("recorded = piece.position_at(").1 else panic("the example has gone")
  grid = call.cut(')').0.cut(',').1 else panic("the example has no grid")
  grid.trim().replace("_", "").to_int() else panic("the example's grid isn't a number")
}

test "a hit that's played just before a tie goes to the earlier line" {
  piece = with_tempos(48_000, steady())
  fine = advised_grid()
  lines = [2990, 2999, 3000].map(tick => piece.quantize(piece.position_at(tick, fine), 16))
  expect "{lines}" == "[0, 0, 1/16]"
  expect piece.position_at(2990, fine) == over(31_145_833, 1_000_000_000)
}

test "a coarser grid records that hit as the tie" {
  expect with_tempos(48_000, steady()).position_at(2990, 3840) == over(1, 32)
}

fn distance(a: Fraction, b: Fraction) -> Fraction {
  if a.is_less_than(b) { b.sub(a) } else { a.sub(b) }
}

// With these rates, tempos and grids, a tick is either on a tie, where both lines are as near, or
// over half a billionth of a whole note from it. So the README's limit excuses none of them.
test "hits around a tie go to a line that's nearest to where they were played" (seed: Int) {
  var rng = random.new(seed)
  rate = [44_100, 48_000, 96_000][rng.below(3)]
  per_minute = 30 + rng.below(270)
  meters = [meter(1, 7, 8), meter(2, 4, 4)]
  piece = Timeline(rate, [tempo(0, per_minute)], meters)
  (fine, grid) = (advised_grid(), 1 + rng.below(48))

  barline = piece.position_of(timeline.Place { bar: rng.below(4), beat: 1, part: fraction.zero })
  tie = piece.tick_of(barline.add(over(2 * rng.below(grid) + 1, 2 * grid)))
  for tick in tie - 20..=tie + 20 {
    played = over(tick * per_minute, 240 * rate)
    :exact(top, bottom) = slow_timeline.quantize(meters, played, grid) else panic("the line fits")
    line = piece.quantize(piece.position_at(tick, fine), grid)
    expect distance(line, played) == distance(over(top, bottom), played)
  }
}
