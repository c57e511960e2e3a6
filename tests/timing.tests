import fraction { Fraction }
import random
import timeline { TempoChange, Timeline }
import ./pieces { prime_tempos, tempo, three_tempos, with_tempos }
import ./samples { least, most, over }
import ./slow_timeline

// A change on each beat, to top / bottom and then 1 / bottom faster each time.
fn accelerando(count: Int, top: Int, bottom: Int) -> List<TempoChange> {
  List.filled_by(count, i => TempoChange { position: over(i, 4), tempo: over(top + i, bottom) })
}

test "a position's tick follows the tempos before it" {
  piece = with_tempos(48_000, three_tempos())
  positions = [
    over(0, 1),
    over(1, 105),
    over(1, 1),
    over(4, 3),
    over(7, 3),
    over(3, 1),
    over(-1, 4),
  ]
  expect positions.map(at => piece.tick_of(at))
    == [0, 914, 96_000, 138_667, 266_667, 349_694, -24_000]
  expect piece.tick_of(over(4, 3), :floor) == 138_666
  expect piece.tick_of(over(3, 1), :floor) == 349_693
}

test "an accelerando goes on after its time has outgrown a Fraction" {
  piece = with_tempos(48_000, accelerando(101, 100, 1))
  expect piece.tick_of(over(7, 2)) == 379_135
  expect piece.tick_of(over(25, 1)) == 2_003_482
  expect piece.tick_of(over(2626, 105)) == 2_004_030
  expect with_tempos(48_000, accelerando(2000, 60 * 16, 16)).tick_of(over(500, 1)) == 51_902_819
}

test "alternating tempos don't drift" {
  tempos = List.filled_by(2000, i => TempoChange {
    position: over(i, 4),
    tempo: over([97, 131][i % 2], 1),
  })

  seconds = Fraction(60_000, 97).add(Fraction(60_000, 131))
  expect with_tempos(44_100, tempos).tick_of(over(500, 1)) == seconds.to_ticks(44_100)
}

test "a time that comes back to a whole tick or a tie is known to be one" {
  piece = with_tempos(1, prime_tempos())
  expect piece.tick_of(over(127, 20), each(Round.all)) == 12
  tie = over(33, 5)
  expect piece.tick_of(tie) == 12 and piece.tick_of(tie, :half_up) == 13
  expect piece.tick_of(tie.add(over(1, 1 << 54))) == 13
  expect piece.tick_of(tie.sub(over(1, 1 << 54)), :half_up) == 12
}

test "a tick overflows only if it doesn't fit" {
  piece = with_tempos(48_000, three_tempos())
  expect piece.tick_of(over(each(most, least), 1)) fails :overflow
  expect piece.tick_of(over(most, most - 1), :floor) == 96_000
  expect piece.tick_of(over(most, most - 1), :ceiling) == 96_001
}

test "the first and last ticks that an Int can number can be reached" {
  piece = with_tempos(1, [tempo(0, 160), tempo(1, 240)])

  // That position is half a tick past the largest Int.
  expect piece.tick_of(over(most, 1), :floor) == most
  expect piece.tick_of(over(most, 1), :ceiling) fails :overflow
  expect with_tempos(1, [tempo(0, 240)]).tick_of(over(least, 1)) == least
}

// In each rounding, every tick is the model's, and none is earlier than the one before.
fn expect_true_ticks(rate: Int, tempos: [TempoChange], take positions: List<Fraction>) {
  piece = with_tempos(rate, tempos)
  positions.append(tempos.map(change => change.position))
  positions.sort_with((a, b) => a.is_less_than(b))
  times = positions.map(position => slow_timeline.time_of(rate, tempos, position))
  for rounding in Round.all {
    var ticks = List<Int>()
    for i, position in positions {
      found = some(piece.tick_of(position, rounding)) catch :overflow { none }
      expect found == times[i].rounded(rounding).to_int()
      if found is some(tick) { ticks.push(tick) }
    }

    expect ticks.is_sorted()
  }
}

test "ticks agree with the model at the edges" {
  tempos = each(three_tempos(), prime_tempos(), pieces.extreme_tempos(), [tempo(0, 10_000)])
  expect_true_ticks(
    each(1, 1_000_000),
    tempos,
    samples.edge_fractions() + samples.small_fractions(),
  )
}

test "ticks agree with the model on random tempos" (seed: Int) {
  var rng = random.new(seed)
  tempos = pieces.random_tempos(edit rng)
  reach = tempos[tempos.size - 1].position.floor() + 2
  var positions = List<Fraction>()
  for _ in 0..20 {
    for bottom in [1 + rng.below(16), 1 + rng.below(most / reach)] {
      positions.push(over(rng.below(bottom * reach) - bottom, bottom))
    }
  }

  expect_true_ticks(pieces.random_rate(edit rng), tempos, positions)
}
