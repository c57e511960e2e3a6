# fraction
This Stet package gives a sequencer exact fractions for rhythm. Sevenths inside fifths inside
triplets don't fit a tick grid, and their rounded lengths drift off the barline. If you keep
positions and lengths as Fractions, they land on it exactly.

It also has a timeline, which turns those positions into ticks, bars and beats, and a short
sequencer for you to copy.

## Getting started
Add this folder to your project with `stet add DIR rhythm/fraction`. Then put this in src/main.stet,
and run it with `stet run src/main.stet`. A comment at the end of a line shows what it prints.

```stet
import rhythm/fraction { Fraction }

fn main() {
  bar = Fraction(4, 4)
  note = bar.div(Fraction.whole(3)).div(Fraction.whole(5)).div(Fraction.whole(7))

  var position = fraction.zero
  for _ in 0..105 { position = position.add(note) }
  Console.print("105 notes of {note} end at {position}")  // 105 notes of 1/105 end at 1

  // Round a position when it's played, and never a length that will be added up.
  Console.print("tick {position.to_ticks(3840)}")  // tick 3840

  // A failure passes up to the caller, unless it's caught.
  _ = note.div(Fraction.whole(1 << 60)) catch :overflow { Console.print("too fine") }  // too fine
}
```

## Fractions
A Fraction is two 64-bit words, always in lowest terms with a positive denominator. Each operation
gives the exact answer, or fails with `:overflow` or `:division_by_zero`. It only overflows if the
reduced answer doesn't fit. Arithmetic allocates nothing.

| Call | What it gives | How it can fail |
|-|-|-|
| `Fraction(n, d)` | n/d in lowest terms | `:division_by_zero`, or `:overflow` if -2^63 has to change sign |
| `Fraction.whole(n)`, `fraction.zero`, `fraction.one` | A whole number | |
| `a.numerator`, `a.denominator` | Its two Ints. The denominator is from 1 to 2^63 - 1 | |
| `a.add(b)`, `a.sub(b)`, `a.mul(b)` | The exact answer | `:overflow` |
| `a.div(b)` | The exact answer | `:division_by_zero`, `:overflow` |
| `a == b`, `a.is_less_than(b)`, `a.compare(b)` | A Bool, a Bool, and -1, 0 or 1 | |
| `a.floor()` | The whole number at or below it | |
| `a.to_ticks(ticks_per_unit, rounding)` | Their product, rounded once. By default it's to the nearest, with ties to even | `:overflow` |
| `"{a}"` | Text such as `-3/4` or `2`, which does allocate | |

The failures are the cases of `fraction.Error`. A Fraction can be a Map's key. There's no `<`, so
sort with `hits.sort_with((a, b) => a.is_less_than(b))`.

A Fraction has no saved form, and isn't read from text. To save one, or pass it to another language,
keep its `numerator` and `denominator`, and make it again with `Fraction(numerator, denominator)`.

## Playing a rhythm
demo/rhythm.stet is the core of a sequencer. Copy it from this folder to your src/rhythm.stet, and
change its two imports to `rhythm/fraction` and `rhythm/fraction/subdividing`.

A `Rhythm` is a `:hit`, a `:rest`, a `:tuplet` whose parts share its length equally, or
`:repeated(count, part)`, which is a tuplet of one part over and over. `play` takes a start and a
length, calls you with the position of each hit, and returns where the rhythm ends.

```stet
import rhythm/fraction { Fraction }
import ./rhythm { Rhythm, nested }

fn main() {
  // This bar of 3/4 has a hit, a rest, and a triplet on its last beat.
  bar = Rhythm.tuplet([:hit, :rest, nested([3])])

  var hits = List<Fraction>()
  end = bar.play(fraction.zero, Fraction(3, 4), position => hits.push(position))
  Console.print("{hits} ends at {end}")  // [0, 1/2, 7/12, 2/3] ends at 3/4
  Console.print("{hits.map(hit => hit.to_ticks(3840))}")  // [0, 1920, 2240, 2560]
}
```

`nested` makes a rhythm from counts, outermost first, so `nested([3, 5])` has a quintuplet in each
third. It holds each level once, as `:repeated`, so its time and memory go by the length of the
list, whatever the counts are. That plays just as the `:tuplet` with every part written out does,
but isn't `==` to it.

`play` fails with `:overflow` if a length or a position doesn't fit, with `:division_by_zero` for a
tuplet of no parts, and with `TooDeep` for tuplets that are nested 128 deep. The hits before that
point have already been played.

To see more rhythms, run the demo from this folder. It draws four bars, and shows where each ends
with exact lengths and with rounded ones. Then it lists the samples of an accelerando.

    stet build demo/main.stet -o tmp/demo && tmp/demo

### How deep tuplets can go
A position inside a bar can overflow although its barline fits, and a later bar has less room.
Tuplets of 3, 5, 7, 3, 5, 7... play 28 deep in the first bar, 23 deep after a thousand whole notes,
and 19 deep after a million. For the same room in every bar, measure positions from the bar's start.

Those depths aren't proved, but one level of equal parts is proved not to overflow while the numbers
are small (`has_room` in subdividing.stet). Multiply the start's denominator, the bar's and the
number of parts. That has to fit in an Int, and so does that times |start| + |bar|.

## A timeline
`rhythm/fraction/timeline` says which tick a position falls on, and where it is in its bar, through
any changes of tempo and meter. Positions are fractions of a whole note, and position 0 is tick 0
and the start of bar 1.

```stet
import rhythm/fraction { Fraction }
import rhythm/fraction/timeline { MeterChange, Place, TempoChange, Timeline }

fn main() {
  tempos = [
    TempoChange { position: fraction.zero, tempo: Fraction.whole(120) },
    TempoChange { position: fraction.one, tempo: Fraction(185, 2) },
  ]
  meters = [MeterChange { bar: 1, beats: 4, unit: 4 }, MeterChange { bar: 3, beats: 7, unit: 8 }]
  piece = Timeline(48_000, tempos, meters)

  hit = piece.position_of(Place { bar: 4, beat: 4, part: Fraction(2, 3) })
  Console.print("{hit} is at sample {piece.tick_of(hit)}")  // 10/3 is at sample 386595

  // A note that's played a little late goes to the nearest 24th.
  played = piece.position_at(387_000, 24)
  Console.print("{played} is in bar {piece.place_of(played).bar}")  // 10/3 is in bar 4
}
```

| Call | What it gives | How it can fail |
|-|-|-|
| `Timeline(rate, tempos, meters)` | A timeline | A `Refusal`, or `:overflow` if the barline where a meter starts isn't a Fraction |
| `t.tick_of(position, rounding)` | Its exact time, rounded once as `to_ticks` does | `:overflow` |
| `t.position_at(tick, grid, rounding)` | Its exact position, rounded once to `grid` steps to the whole note, counted from 0 | `:grid_out_of_range`, `:overflow` |
| `t.quantize(position, grid)` | The nearest line of its own bar's grid | `:grid_out_of_range`, `:overflow` |
| `t.place_of(position)` | Its `bar`, its `beat` counted from 1, and the `part` of that beat that has gone | `:overflow` |
| `t.position_of(place)` | Its exact position | `:no_such_beat`, `:part_out_of_range`, `:overflow` |

A question only overflows if its own answer doesn't fit, and allocates nothing. `:overflow` is
`fraction.Error`'s, and the other failures are cases of `timeline.Refusal`. One such as
`:tempo_change(2, :out_of_order)` has the entry's index in your list, counted from 0.

### A timeline's limits
- The rate is from 1 to 1,000,000 ticks a second, and a grid has 1 to 1,000,000,000 steps.
- A tempo is in quarter notes a minute, whatever the meter. It's from 1 to 10,000, with a numerator
  of at most 1,000,000,000.
- A meter has 1 to 1,000 `beats` in a bar, and its `unit` is the 1 to 1,000 beats in a whole note.
- Each list has 1 to 10,000 changes, each later than the one before. The first is at position 0 or
  bar 1, and none is past position or bar 1,000,000.
- A place's `beat` has to be one that its bar has, and its `part` is from 0 to below 1.
- A change holds until the next, and the last for ever. The first also reaches back before 0, for a
  count-in through bars 0, -1 and so on. A barline belongs to the bar that it starts.

### Recording and quantizing
`position_at` counts its grid from position 0 and ignores the bars, so one odd bar can put it out of
step with the music. `quantize` starts its grid afresh at every barline. So record with the first
on the finest grid, of 1,000,000,000 steps, and quantize afterwards with the second.

```stet
import rhythm/fraction { Fraction }
import rhythm/fraction/timeline { MeterChange, TempoChange, Timeline }

fn main() {
  tempos = [TempoChange { position: fraction.zero, tempo: Fraction.whole(120) }]
  meters = [MeterChange { bar: 1, beats: 7, unit: 8 }, MeterChange { bar: 2, beats: 4, unit: 4 }]
  piece = Timeline(48_000, tempos, meters)

  // This hit is a little after the second triplet of bar 2, which starts at 7/8.
  recorded = piece.position_at(92_500, 1_000_000_000)
  Console.print("recorded at {recorded}")  // recorded at 963541667/1000000000
  Console.print("it goes to {piece.quantize(recorded, 12)}")  // it goes to 23/24
  Console.print("but from 0 it's {piece.position_at(92_500, 12)}")  // but from 0 it's 1
}
```

This rounds twice. So a hit that's within half a recording step of a tie may go either way, even to
the line that's further from where it was played. On the finest grid, that's 1/2,000,000,000 of a
whole note, and a coarser one would send more hits to the further line.

- A bar's lines are its barline, and each whole step after that which is still inside the bar. So
  its last step may be short, and ends at the next barline. A count-in's bars are the same.
- `quantize` has no choice of rounding. A tie goes to the later line, even before 0.
- The tempo and the rate make no difference to it.

## Speed
To time the package on a long score, run this from its folder.

    stet build test/score.stet -o tmp/score && tmp/score

That lays out 55 million hits for eight voices, puts them in order, and finds each one's gap and
sample. On one core of a 2 GHz Xeon it takes about 3 s and half a megabyte. test/millions.stet times
a single voice, and numbers that fill their words, where an operation takes about 120 ns.

Fractions are reduced by the binary algorithm, whose last steps are looked up in 66 KB of constant
tables. An operation needs no loop, and takes about 10 ns, if a denominator is below 512 once its
twos are taken out, and the other numbers are modest too. Most tuplets are like that.

test/changes.stet times timelines. One with 2,000 tempo changes is made in under 0.1 s, and gives
five million ticks in about 0.6 s, or twice that in a random order. The time to make one grows as
the square of the number of tempo changes, to about 1.5 s for 10,000 whose numbers are all long.
A million hits are quantized across 10,000 meters in about 0.2 s.

## What's proved
These hold for every input, however large or small.
- Every Fraction is in lowest terms with a positive denominator, so two are `==` exactly when they
  have the same value.
- Making, adding, subtracting, multiplying, dividing, comparing and `floor` give the exact answer.
  `to_ticks`, `tick_of` and `position_at` round the exact answer once, the way that's asked.
- A call on a fraction or a timeline only overflows if its answer doesn't fit, even in lowest terms.
  Making a timeline only does if the barline where a meter starts doesn't fit.
- Division by zero is reported exactly when the divisor, or the denominator that's given, is zero.
  `Fraction(n, d)` never fails if d is positive. A timeline, a grid or a place is refused exactly
  when it breaks a limit above.
- Equal parts of a bar, added up one by one, end exactly a bar later or report an overflow. However
  its tuplets are nested, a rhythm that plays to its end takes up exactly its length.
- In any one rounding, a later position never gets an earlier tick.
- `place_of` and `position_of` are exact, so a position's place always leads back to it.
- `quantize` gives the nearest line of any bar, or the later of two that are as near, and never
  moves a position by more than half a step. A position that's on a line stays there, and on any one
  grid a later position never goes to an earlier line.
- No call on a fraction or a timeline panics, and each one ends. None allocates, apart from printing
  and making a timeline.

The proofs are of the source, and rely on the compiler and on what Stet's library claims of its own
integers. No rule is left to a check at run time. Allocation is checked in this project's native
build, and not again in yours, or for JavaScript.

`Rhythm.play` is proved with this project's callbacks, so run `stet prove` on your own copy. If your
program says `must not panic`, its first `stet prove` proves some of this package again, which takes
about half a minute.

## What's only tested
- A fraction's text reads back as its two parts, and a Set keeps one of each value.
- `to_ticks`, `tick_of` and `position_at` round ties to even if you don't say how to round.
- A rhythm's hits fall where they're written, and it only overflows at a length or a position that
  doesn't fit.
- A rhythm made from counts has the same hits, and the same ending or failure, as one written out.
  However large the counts are, its first hit or its failure comes at once.
- Tuplets 11 deep play their 17 million hits within 2 MB, and that playing is proved to allocate
  nothing. A million counts are made and refused within a second and 64 bytes a count.
- A timeline's refusal names the right fault and entry.
- Apart from the limit near a tie, a hit that's recorded and quantized as in the example goes to the
  line that's nearest to where it was played.
- Ordinary tuplets take the quick paths, and five million hits are placed within two seconds. A
  timeline with 2,000 tempo changes is made within a second, and gives five million ticks within
  two.
- A caller that says `must not panic` can prove that, even with a timeline and a copy of the
  sequencer.
- The examples on this page print what they show.

The tests also compare the arithmetic, the timeline and the sequencer with slow, plain versions that
use integers of any size, at the limits of a word and on random inputs. Those share nothing with the
claims, and so would show a claim that said the wrong thing.

AGENTS.md says where the code, the proofs and the tests are.
