// Makes long timelines with the built package, asks them for millions of ticks, and times that.
import fraction { Fraction }
import random
import timeline { MeterChange, TempoChange, Timeline }
import unix

const ticks_asked = 5_000_000
const hits_quantized = 1_000_000
const time_to_make = 1s  // These two are the owner's limits, for 2,000 tempo changes.
const time_to_ask = 2s

fn accelerando(count: Int) -> List<TempoChange> {
  List.filled_by(count, i => TempoChange { position: Fraction(i, 4), tempo: Fraction(960 + i, 16) })
}

// The slowest to make, as every denominator is long and the exact time grows with each.
fn awkward(count: Int) -> List<TempoChange> {
  var rng = random.new(1)
  List.filled_by(count, i => {
    bottom = (Int.max_value() / (i / 4 + 2)) - rng.below(1 << 40)
    TempoChange {
      position: Fraction(i * (bottom / 4), bottom),
      tempo: Fraction(1_000_000_000 - rng.below(1_000_000), 5_000_000 + rng.below(5_000_000)),
    }
  })
}

// This is CPU time, since other scripts run beside this one, and can keep it waiting for a core.
fn time_used() -> Duration {
  Duration.from_ms(unix.Process.read_clock(:thread) / 1_000_000)
}

fn timed(what: Str, limit: Duration?, start: Duration) {
  elapsed = time_used() - start
  Console.print("{what} in {elapsed.ms()} ms")
  if limit is some(allowed) and elapsed > allowed { panic("that's longer than {allowed}") }
}

fn ask_for_ticks(name: Str, tempos: [TempoChange]) {
  var start = time_used()
  piece = Timeline(48_000, tempos, [MeterChange { bar: 1, beats: 4, unit: 4 }])
  timed("{name}: made", time_to_make, start)

  start = time_used()
  var last = -1
  for i in 0..ticks_asked {
    tick = piece.tick_of(Fraction(i, 10_080))
    if tick <= last { panic("hit {i} is at tick {tick}, after one at {last}") }
    last = tick
  }

  timed("{name}: {ticks_asked.with_commas()} ticks", time_to_ask, start)
}

// Both lists are as long as they may be, and each change is found again by every question.
fn use_the_longest() {
  tempos = awkward(10_000)
  meters = List.filled_by(10_000, i => MeterChange {
    bar: 1 + 100 * i,
    beats: 1000 - i % 1000,
    unit: 1 + i % 16,
  })

  start = time_used()
  piece = Timeline(1_000_000, tempos, meters)
  timed("the longest: made", none, start)
  for i, meter in meters {
    beat = Fraction(i, 4)
    if piece.position_at(piece.tick_of(beat), 960) != beat { panic("{beat} was lost") }
    barline = timeline.Place { bar: meter.bar, beat: 1, part: fraction.zero }
    if piece.place_of(piece.position_of(barline)) != barline { panic("bar {meter.bar} was lost") }
    start_of_bar = piece.position_of(barline)
    if piece.quantize(start_of_bar, 1_000_000_000) != start_of_bar {
      panic("bar {meter.bar} moved")
    }
  }

  quantize_hits(piece)
}

// The hits are spread over all of the longest timeline's meters. The owner set no time for this.
fn quantize_hits(piece: Timeline) {
  start = time_used()
  var last = fraction.zero
  for i in 0..hits_quantized {
    line = piece.quantize(Fraction(i * 420_001, 3840), 12)
    if line.is_less_than(last) { panic("hit {i} went to {line}, after one at {last}") }
    last = line
  }

  timed("the longest: {hits_quantized.with_commas()} hits quantized", none, start)
}

fn main() {
  ask_for_ticks("an accelerando", accelerando(2000))
  ask_for_ticks("awkward changes", awkward(2000))
  use_the_longest()
}
