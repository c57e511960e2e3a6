// Places several million hits with the built package, checks each of them, and times them.
import fraction { Fraction }
import random
import ../demo/rhythm { nested }

// Each bar is 7/8 long, and has sevenths inside fifths inside triplets.
const bars = 50_000
const hits_per_bar = 105
const samples_per_whole_note = 88_200  // 44.1 kHz, at 120 quarter notes a minute.
const time_allowed = 2s  // The spec's limit, which is about twenty times what it takes.

fn place_hits() {
  bar = nested([3, 5, 7])
  length = Fraction(7, 8)
  var position = fraction.zero, hits = 0
  start = Clock.monotonic()
  for number in 1..=bars {
    position = bar.play(position, length, hit => {
      // Hits are 1/120 of a whole note apart, which is 735 samples.
      if hit.to_ticks(samples_per_whole_note) != hits * 735 { panic("hit {hits} is at {hit}") }
      hits += 1
    })

    if position != Fraction(7 * number, 8) { panic("bar {number} ends at {position}") }
  }

  if hits != bars * hits_per_bar { panic("{hits} hits were placed") }
  elapsed = Clock.monotonic() - start
  Console.print("{hits.with_commas()} hits placed in {elapsed.ms()} ms")
  if elapsed > time_allowed { panic("that's longer than {time_allowed}") }
}

// The slowest case is numbers that fill their words, since the binary loop then runs longest.
fn use_full_words() {
  rounds = 1_000_000
  var rng = random.new(1)
  start = Clock.monotonic()
  for _ in 0..rounds {
    denominator = 1 + rng.below(1 << 62)
    a = Fraction(1 + rng.below(1 << 62), denominator)
    b = Fraction(1 + rng.below(1 << 62), denominator)
    if a.add(b).sub(b) != a { panic("{a} + {b} - {b} is wrong") }
    if a.div(b).mul(b) != a { panic("{a} / {b} * {b} is wrong") }
  }

  elapsed = Clock.monotonic() - start
  Console.print("{(6 * rounds).with_commas()} operations on full words in {elapsed.ms()} ms")
}

fn main() {
  place_hits()
  use_full_words()
}
