# fraction
Exact fractions for rhythm, as a Stet package. Sevenths inside fifths inside triplets don't fit a
sequencer's tick grid, and their rounded lengths drift off the barline. Keep positions and lengths
as Fractions, and they land on it exactly.

A Fraction is two 64-bit words, always in lowest terms with a positive denominator. Each operation
gives the exact answer, or fails with `:overflow` or `:division_by_zero`. It only overflows if the
reduced answer doesn't fit. Arithmetic allocates nothing.

## Using it
Add this folder to your project with `stet add DIR rhythm/fraction`.

```stet
import rhythm/fraction { Fraction }

fn main() {
  bar = Fraction(4, 4)
  note = bar.div(Fraction.whole(3)).div(Fraction.whole(5)).div(Fraction.whole(7))

  var position = fraction.zero
  for _ in 0..105 { position = position.add(note) }
  Console.print("105 notes of {note} end at {position}")  // 105 notes of 1/105 end at 1

  // Round a position when it's played, and never a length that will be added up.
  Console.print("tick {position.to_ticks(3840)}")  // tick 3840

  // A failure passes up to the caller, unless it's caught.
  _ = note.div(Fraction.whole(1 << 60)) catch :overflow { Console.print("too fine") }  // too fine
}
```

| Call | What it gives | How it can fail |
|-|-|-|
| `Fraction(n, d)` | n/d in lowest terms | `:division_by_zero`, or `:overflow` if -2^63 has to change sign |
| `Fraction.whole(n)`, `fraction.zero`, `fraction.one` | A whole number | |
| `a.numerator`, `a.denominator` | Its two Ints. The denominator is from 1 to 2^63 - 1 | |
| `a.add(b)`, `a.sub(b)`, `a.mul(b)` | The exact answer | `:overflow` |
| `a.div(b)` | The exact answer | `:division_by_zero`, `:overflow` |
| `a == b`, `a.is_less_than(b)`, `a.compare(b)` | A Bool, a Bool, and -1, 0 or 1 | |
| `a.floor()` | The whole number at or below it | |
| `a.to_ticks(ticks_per_unit, rounding)` | Their product, rounded once. By default it's to the nearest, with ties to even | `:overflow` |
| `"{a}"` | Text such as `-3/4` or `2`, which does allocate | |

The failures are the cases of `fraction.Error`. A Fraction can be a Map's key. There's no `<`, so
sort with `hits.sort_with((a, b) => a.is_less_than(b))`.

## The demo
    stet build demo/main.stet -o tmp/demo && tmp/demo

It draws a bar of four rhythms, and shows where each ends with exact lengths and with rounded ones.
demo/rhythm.stet is the core of a sequencer, and is short enough to start from. In your copy, import
`rhythm/fraction` and `rhythm/fraction/subdividing`.

Its `Rhythm.play` fails with `:overflow` if a length or a position doesn't fit, with
`:division_by_zero` for a tuplet of no parts, and with `TooDeep` for tuplets that are nested 128
deep. The hits before that point have already been played.

## Speed
    stet build test/score.stet -o tmp/score && tmp/score

That lays out 55 million hits for eight voices, puts them in order, and finds each one's gap and
sample. On one core of a 2 GHz Xeon it takes about 3 s and half a megabyte. test/millions.stet times
a single voice, and numbers that fill their words, where an operation takes about 120 ns.

Fractions are reduced by the binary algorithm, whose last steps are looked up in 66 KB of constant
tables. An operation needs no loop, and takes about 10 ns, if a denominator is below 512 once its
twos are taken out, and the other numbers are modest too. Most tuplets are like that.

## What's proved
These hold for every input, on the quick paths and the general ones, and for every entry of the
tables.
- Every Fraction is in lowest terms with a positive denominator, so two are `==` exactly when they
  have the same value.
- Making, adding, subtracting, multiplying and dividing give the exact answer, if they give one.
- They report an overflow only if no Int over a positive Int has that value.
- Division by zero is reported exactly when the divisor, or the denominator that's given, is zero.
  `Fraction(n, d)` never fails if d is positive.
- `compare` and `is_less_than` give the true order, and `floor` gives the true floor.
- `to_ticks` rounds the exact product the way that's asked, in all seven ways, and overflows only if
  that rounded answer isn't an Int.
- No operation panics, and the two loops that find a greatest common divisor always end.
- Nothing allocates apart from printing. That's checked in this project's native build, and not
  again in yours, or for JavaScript.
- If you divide a bar into any number of equal parts and add them to a position one by one, you end
  exactly a bar later, or are told of an overflow (proved.stet).

A position inside a bar can overflow although its barline fits, and a later bar has less room.
Tuplets of 3, 5, 7, 3, 5, 7... play 28 deep in the first bar, 23 deep after a thousand whole notes,
and 19 deep after a million. For the same room in every bar, measure positions from the bar's start.
For one level of equal parts, it's proved that nothing overflows if the start and the bar are small
enough to go over one denominator with the count (`has_room` in subdividing.stet).

The demo's `Rhythm.play` is also proved to end exactly a bar later, however its tuplets are nested,
unless it fails. That covers the callbacks that this project gives it, so a copy of it is proved
again in your project. subdividing.stet has the lemmas that it uses, which you can import.

The proofs are of the source, and rely on the compiler and on what Stet's library claims of its own
integer operations. If your program says `must not panic`, its first `stet prove` proves some of
this again, which takes about half a minute.

## What's only tested
- A fraction's text reads back as its two parts, and a Set keeps one of each value.
- `to_ticks` rounds ties to even if you don't say how to round.
- The demo's hits fall where they're written, and it only overflows at a length or a position that
  doesn't fit.
- Ordinary tuplets take the quick paths, and five million hits are placed within two seconds.
- A caller that says `must not panic` can prove that, even with a copy of the demo's `Rhythm.play`
  (test/caller.sh).

The arithmetic is also compared with school arithmetic on integers of any size (tests/model.tests),
which shares nothing with the claims, and so would show a claim that said the wrong thing. The four
operations are tried on every pair of 438 fractions at the limits of a word, on every pair of small
ones, on pairs around the end of the tables, on nested tuplets, and on random pairs with large
factors to cancel.

No rule is left to a check at run time.
