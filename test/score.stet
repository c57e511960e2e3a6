// Lays out a long score for eight voices, as a sequencer would, and prints the time. Give it a
// number of bars to lay out a shorter or a longer one.
import fraction { Fraction }
import random

const usual_bars = 160_000
const usual_checksum = 4_973_545_967_584_077_261  // From the first, untuned version of the package.
const voice_count = 8
const meters: List<(Int, Int)> = [(4, 4), (7, 8), (5, 4), (3, 4), (6, 8), (9, 8), (11, 16)]
const samples_per_whole_note = 96_000  // 48 kHz, at 120 quarter notes a minute.

// `hits` has the current bar's, of which those before `played` have been sent out.
type Voice {
  rng: random.Rng,
  position: Fraction = fraction.zero,
  hits: List<Fraction> = [],
  played: Size = 0,
}

fn Voice.lay_out_bar(edit self, bar: Fraction) {
  @hits.clear()
  @played = 0
  if @rng.below(50) == 0 { @deep_tuplet(bar) } else { @tuplet(bar, 1 + @rng.below(5)) }
}

// One part of a tuplet always holds the next level, and any other may.
// allow(may-not-terminate): the depth goes down at each level.
fn Voice.tuplet(edit self, length: Fraction, depth: Int) fails fraction.Error {
  count = 2 + @rng.below(12)
  share = length.div(Fraction.whole(count))
  nested = @rng.below(count)
  for part in 0..count {
    if depth > 1 and (part == nested or @rng.below(16) == 0) {
      @tuplet(share, depth - 1)
    } else {
      @note(share)
    }
  }
}

// Goes on nesting until the denominators have passed 32 bits.
// allow(may-not-terminate): each level at least halves the length.
fn Voice.deep_tuplet(edit self, length: Fraction) fails fraction.Error {
  count = 2 + @rng.below(12)
  share = length.div(Fraction.whole(count))
  nested = @rng.below(count)
  for part in 0..count {
    if part == nested and share.denominator < 1 << 33 { @deep_tuplet(share) } else { @note(share) }
  }
}

// Most parts are one hit, and the rest are a dotted or a swung pair.
fn Voice.note(edit self, length: Fraction) {
  match @rng.below(10) {
    0 => {
      @strike(length.mul(Fraction(3, 4)))
      @strike(length.mul(Fraction(1, 4)))
    }
    1 => {
      @strike(length.mul(Fraction(2, 3)))
      @strike(length.mul(Fraction(1, 3)))
    }
    else => @strike(length)
  }
}

fn Voice.strike(edit self, length: Fraction) {
  @hits.push(@position)
  @position = @position.add(length)
}

// Removes and returns the earliest hit that any voice has left in this bar.
fn next_hit(edit voices: [Voice], barline: Fraction) -> Fraction? {
  var earliest = barline, chosen: Int? = none
  for i, voice in voices {
    hit = voice.hits.get(voice.played) else continue
    if hit.is_less_than(earliest) { (earliest, chosen) = (hit, i) }
  }

  voices[try chosen].played += 1
  earliest
}

// Stands in for the sound card, and keeps a checksum of all that it's sent.
type Output { last: Fraction = fraction.zero, hits: Int = 0, overflows: Int = 0, checksum: Int = 0 }

fn Output.play(edit self, hit: Fraction) {
  // The gap between two voices that are both in a deep bar can be too fine to fit.
  gap = hit.sub(@last) catch :overflow {
    @overflows += 1
    fraction.zero
  }

  sample = hit.to_ticks(samples_per_whole_note)
  @checksum = (@checksum *% 1_000_003) +% sample +% (gap.numerator *% 8191) +% gap.denominator
  @last = hit
  @hits += 1
}

fn play_score(bars: Int) -> Output {
  var voices = List.filled_by(voice_count, i => Voice { rng: random.new(1 + i) })
  var conductor = random.new(0), barline = fraction.zero, output = Output {}
  for _ in 0..bars {
    (beats, unit) = meters[conductor.below(meters.size)]
    bar = Fraction(beats, unit)
    barline = barline.add(bar)
    for edit voice in voices {
      voice.lay_out_bar(bar)
      if voice.position != barline { panic("a voice ends at {voice.position}, not {barline}") }
    }

    while next_hit(edit voices, barline) is some(hit) { output.play(hit) }
  }

  output
}

fn main() {
  bars = if Env.args() is [arg] { arg.to_int() else panic("give a number") } else { usual_bars }
  start = Clock.monotonic()
  output = play_score(bars)
  Log.line("{(Clock.monotonic() - start).ms()} ms")
  Console.print("{output.hits.with_commas()} hits end at {output.last}")
  Console.print("{output.overflows} gaps overflow, and the checksum is {output.checksum}")
  if bars == usual_bars and output.checksum != usual_checksum { panic("the score has changed") }
}
