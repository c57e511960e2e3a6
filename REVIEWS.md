# Reviews

## 2027-01-06, at 051035d
No bug was found.

### What I tried
I added the package to a new project, and called it from there.
- 2.6 million calls, compared with Python's exact fractions: every operation and every question to a
  timeline, in all seven roundings. The inputs had numbers at the limits of a word, sums and
  products built from a known answer, exact ties and the nearest fractions on either side, count-ins,
  tempo changes less than a tick apart, and up to 1,500 tempos. Every answer, overflow and refusal
  agreed. A third of them were also run in JavaScript and in WebAssembly, and agreed there.
- Misuse. Building a Fraction that isn't reduced doesn't compile. Nor does ordering them by `<`,
  `max`, `sorted`, a tuple or a record.
- Times. 2,000 awkward tempo changes are made in under 0.1 s, and 10,000 in 1.7 s. Five million
  ticks of long positions in a random order take at most 1.3 s, and quantizing them 1.6 s.
- The README's three examples, its depths of nesting and the demo are as it says. A caller can be
  released, and one that says `must not panic` can prove that.

### For the owner to decide
These follow the rules as they're written, so they aren't bugs.
1. Recording and then quantizing, as the README advises, rounds twice. In 4/4 at a tempo of 120 and
   48,000 ticks a second, tick 2,990 is nearer to 0 than to 1/16. But on a grid of 3,840 it's
   recorded as the tie 1/32, and so is quantized to 1/16 on a grid of 16. It only happens within
   half a fine step of a tie, which is 0.26 ms here. Should a tick be quantized directly?
2. A position that can be played may have no place. After a bar of 7/8, with 4/4 from bar 2,
   1 - 1/4653984647935546875 has a tick and can be quantized, but `place_of` reports an overflow,
   since its part doesn't fit. That takes tuplets nested 28 deep, and leaves no way to ask for just
   its bar and beat.
3. Many odd meters use up a Fraction's room. After one bar each of 1/3, 1/7, 1/11, 1/13, 1/17, 1/19,
   1/23, 1/29 and 1/31, and then 4/4, position 10 can be quantized on a grid of 3,840, but overflows
   on one of 1,000,000,000. With a bar of 1/4 and then one for each odd prime up to 59, making the
   timeline overflows, and the failure doesn't say at which meter.

## 2027-01-06, at 196c370
No bug was found. This review looked where the one above didn't.

### What I tried
Again I called the package from a new project.
- 200,000 timelines against a model in Python, over half of them with one fault or several, and some
  with 10,000 or 10,001 changes. Each refusal had the right text and index, in the order that
  NOTES.md gives. The good ones gave the right answers after their lists were cleared, including
  16,000 ties with no rounding named. A development build agreed with an optimized one.
- 30,000 rhythms in a copy of the demo's sequencer, with empty tuplets, zero and negative lengths,
  and up to 130 levels. Every hit, barline and failure agreed with the model. A callback's own
  failure reaches the caller.
- Two million fractions in a Set, and sorted: with one numerator, differing only in their high bits,
  as close together as they can be, and nearly all equal. Each was right, and took under 0.7 s.
- One timeline asked a million times in a parallel loop. It agreed with one made as a constant.
- Allocation in a caller's native build, which the README leaves unchecked. 100,000 rounds of
  arithmetic and all five questions, with failures among them, added no work for the allocator.
- Times. Five million hits are played and given their ticks within 1.2 s, even in tuplets of 521
  and 523, which miss the tables. Five million in tuplets up to 28 deep are played in 0.5 s.
- Other ways to forge a value: JSON, a `..` update, `swap` on a field, a private module and a
  Python host. None compiles.

### For the owner to decide
Neither breaks a rule.
1. A caller can't save a record that holds a Fraction. `data Hit is Json { at: Fraction }` doesn't
   compile, nor does it with `Bytes`, and no call reads a fraction's text. Nor can a caller's
   `export fn` take or return one. They have to pass its two Ints, which the README doesn't say.
2. The demo's `nested` takes time that grows as the square of the depth. With tuplets of one part,
   making and playing 1,000 levels takes 0.03 s, 10,000 take 4 s, and 30,000 take 39 s, each ending
   in `TooDeep`. No real rhythm is so deep, but a sequencer that copies it and reads the depth from
   a file could be stalled.
