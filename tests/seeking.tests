import big { Integer }
import random
import timeline { Refusal, TempoChange, Timeline }
import ./model
import ./pieces { finest, prime_tempos, tempo, three_tempos, with_tempos }
import ./samples { least, most, over }
import ./slow_timeline

test "a tick's position is rounded to the grid" {
  piece = with_tempos(48_000, three_tempos())
  expect piece.position_at(139_000, 12) == over(4, 3)
  expect piece.position_at(139_000, 12, :ceiling) == over(17, 12)
  expect piece.position_at(139_000, 16) == over(21, 16)
}

test "a tie goes to the even step, unless it's asked to go away from zero" {
  piece = with_tempos(48_000, three_tempos())
  ticks = [3000, 9000, -3000]
  expect "{ticks.map(tick => piece.position_at(tick, 16))}" == "[0, 1/8, 0]"
  expect "{ticks.map(tick => piece.position_at(tick, 16, :half_up))}" == "[1/16, 1/8, -1/16]"
}

test "a tick that's exactly on the grid is known to be, after a time that no Fraction holds" {
  piece = with_tempos(1, prime_tempos())
  expect piece.position_at(12, 240, each(Round.all)) == over(127, 20)
}

test "two tempo changes may fall between one tick and the next" {
  tempos = [
    tempo(0, 240),
    TempoChange { position: over(1, 4), tempo: over(120, 1) },
    TempoChange { position: over(1, 2), tempo: over(60, 1) },
  ]
  piece = with_tempos(1, tempos)
  expect "{[0, 1, 2].map(tick => piece.position_at(tick, 16))}" == "[0, 9/16, 13/16]"
  expect piece.tick_of(over(1, 4)) == 0
  expect piece.tick_of(over(1, 2)) == 1 and piece.tick_of(over(1, 2), :floor) == 0
}

test "a grid has 1 to 1,000,000,000 steps" {
  piece = with_tempos(48_000, three_tempos())
  expect piece.position_at(96_000, each(1, finest)) == over(1, 1)
  expect piece.position_at(0, each(0, -1, finest + 1, least, most)) fails Refusal.grid_out_of_range
}

test "a position can fit although its count of steps doesn't" {
  tick = each(least, most)
  expect with_tempos(1, [tempo(0, 240)]).position_at(tick, finest) == over(tick, 1)
  expect with_tempos(1, [tempo(0, 241)]).position_at(tick, 1) fails :overflow
}

// This also tries the ticks around each change.
fn expect_true_positions(rate: Int, tempos: [TempoChange], take ticks: List<Int>, grids: [Int]) {
  piece = with_tempos(rate, tempos)
  for change in tempos {
    tick = piece.tick_of(change.position)
    ticks.extend([tick - 1, tick, tick + 1])
  }

  for tick in ticks {
    position = slow_timeline.position_at(rate, tempos, tick)
    for grid in grids {
      for rounding in Round.all {
        found = model.outcome(() => {
          piece.position_at(tick, grid, rounding) catch Refusal(why) { panic("{why}") }
        })

        expect found
          == model.reduced(position.times(grid).rounded(rounding), Integer.from_int(grid))
      }
    }
  }
}

test "positions agree with the model at the edges" {
  tempos = each(three_tempos(), prime_tempos(), pieces.extreme_tempos(), [tempo(0, 10_000)])
  grids = [1, 2, 240, finest - 1, finest]
  expect_true_positions(each(1, 1_000_000), tempos, samples.edge_integers(), grids)
}

test "positions agree with the model on random tempos" (seed: Int, tick: Int) {
  var rng = random.new(seed)
  tempos = pieces.random_tempos(edit rng)
  rate = pieces.random_rate(edit rng)
  ticks = [tick, -rng.below(rate * 10), rng.below(rate * 10), rng.below(rate * 1_000_000)]
  expect_true_positions(rate, tempos, ticks, [1 + rng.below(48), 1 + rng.below(finest)])
}
