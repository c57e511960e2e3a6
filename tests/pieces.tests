// Tempo changes, meter changes and whole pieces, for the timeline's tests.
import fraction { Fraction }
import random
import timeline { MeterChange, TempoChange, Timeline }
import ./samples { most, over }

// The grid that has the most steps.
pub const finest = 1_000_000_000

// A change to a whole tempo, at a whole position.
pub fn tempo(position: Int, per_minute: Int) -> TempoChange {
  TempoChange { position: Fraction.whole(position), tempo: Fraction.whole(per_minute) }
}

pub fn meter(bar: Int, beats: Int, unit: Int) -> MeterChange { MeterChange { bar, beats, unit } }

pub fn steady() -> List<TempoChange> { [tempo(0, 120)] }

pub fn common_time() -> List<MeterChange> { [meter(1, 4, 4)] }

pub fn with_tempos(rate: Int, tempos: [TempoChange]) -> Timeline {
  Timeline(rate, tempos, common_time())
}

pub fn with_meters(meters: [MeterChange]) -> Timeline { Timeline(48_000, steady(), meters) }

pub fn three_tempos() -> List<TempoChange> {
  [tempo(0, 120), tempo(1, 90), TempoChange { position: over(7, 3), tempo: over(185, 2) }]
}

// At one tick a second, the time outgrows a Fraction, and then comes back to 12 at position 127/20.
pub fn prime_tempos() -> List<TempoChange> {
  primes = [101, 103, 107, 109, 113, 127, 131, 137, 139, 149, 151, 157]
  var tempos = List<TempoChange>(), gone = 0
  for is_repeat in [false, true] {
    for prime in primes {
      tempos.push(TempoChange { position: over(gone, 240), tempo: Fraction.whole(prime) })
      gone += if is_repeat { prime - 1 } else { 1 }
    }
  }

  tempos + [TempoChange { position: over(gone, 240), tempo: Fraction.whole(120) }]
}

// The slowest and fastest tempos and the longest ones, at the closest and furthest positions.
pub fn extreme_tempos() -> List<TempoChange> {
  [
    TempoChange { position: fraction.zero, tempo: over(1_000_000_000, 999_999_999) },
    TempoChange { position: over(1, most), tempo: over(10_000, 1) },
    TempoChange { position: over(1, most - 1), tempo: over(999_999_937, 100_000) },
    TempoChange { position: over(most, most - 1), tempo: fraction.one },
    TempoChange { position: over(most, most / 999_999), tempo: over(10_000, 1) },
    TempoChange { position: over(1_000_000, 1), tempo: over(999_999_999, 999_999_998) },
  ]
}

// The last meter starts at a barline whose denominator nearly fills a word.
pub fn prime_meters() -> List<MeterChange> {
  units = [997, 991, 983, 977, 971, 967, 1000]
  List.filled_by(units.size, i => meter(i + 1, 1, units[i]))
}

pub fn random_rate(edit rng: random.Rng) -> Int {
  [1, 60, 44_100, 1_000_000, 1 + rng.below(1_000_000)][rng.below(5)]
}

// Some pieces have round numbers, which give ties, and others have numbers that fill their words.
pub fn random_tempos(edit rng: random.Rng) -> List<TempoChange> {
  is_round = rng.below(2) == 0
  reach = [1, 10, 1_000_000][rng.below(3)]
  var positions = Set.of([fraction.zero])
  for _ in 0..rng.below(12) {
    bottom = 1 + rng.below(if is_round { 8 } else { most / reach })
    positions.add(over(1 + rng.below(bottom * reach), bottom))
  }

  var sorted = positions.keys()
  sorted.sort_with((a, b) => a.is_less_than(b))
  var tempos = List<TempoChange>()
  for position in sorted {
    top = if is_round { 30 * (1 + rng.below(8)) } else { 1 + rng.below(1_000_000_000) }
    bottom = if is_round { 1 } else { max(top >> rng.below(13), 1) }
    tempos.push(TempoChange { position, tempo: over(top, bottom) })
  }

  tempos
}

pub fn random_meters(edit rng: random.Rng) -> List<MeterChange> {
  limit = [4, 16, 1000][rng.below(3)]
  gap = [1, 5, 100_000][rng.below(3)]
  var meters = List<MeterChange>(), bar = 1
  for _ in 0..=rng.below(10) {
    meters.push(meter(bar, 1 + rng.below(limit), 1 + rng.below(limit)))
    bar += 1 + rng.below(gap)
  }

  meters
}
