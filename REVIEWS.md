# Reviews

## 2027-01-06, at 051035d
No bug was found.

### What I tried
I added the package to a new project, and called it from there.
- 2.6 million calls, compared with Python's exact fractions: every operation and every question to a
  timeline, in all seven roundings. The inputs had numbers at the limits of a word, sums and
  products built from a known answer, exact ties and the nearest fractions on either side, count-ins,
  tempo changes less than a tick apart, and up to 1,500 tempos. Every answer, overflow and refusal
  agreed. A third of them were also run in JavaScript and in WebAssembly, and agreed there.
- Misuse. Building a Fraction that isn't reduced doesn't compile. Nor does ordering them by `<`,
  `max`, `sorted`, a tuple or a record.
- Times. 2,000 awkward tempo changes are made in under 0.1 s, and 10,000 in 1.7 s. Five million
  ticks of long positions in a random order take at most 1.3 s, and quantizing them 1.6 s.
- The README's three examples, its depths of nesting and the demo are as it says. A caller can be
  released, and one that says `must not panic` can prove that.

### For the owner to decide
These follow the rules as they're written, so they aren't bugs.
1. Recording and then quantizing, as the README advises, rounds twice. In 4/4 at a tempo of 120 and
   48,000 ticks a second, tick 2,990 is nearer to 0 than to 1/16. But on a grid of 3,840 it's
   recorded as the tie 1/32, and so is quantized to 1/16 on a grid of 16. It only happens within
   half a fine step of a tie, which is 0.26 ms here. Should a tick be quantized directly?
2. A position that can be played may have no place. After a bar of 7/8, with 4/4 from bar 2,
   1 - 1/4653984647935546875 has a tick and can be quantized, but `place_of` reports an overflow,
   since its part doesn't fit. That takes tuplets nested 28 deep, and leaves no way to ask for just
   its bar and beat.
3. Many odd meters use up a Fraction's room. After one bar each of 1/3, 1/7, 1/11, 1/13, 1/17, 1/19,
   1/23, 1/29 and 1/31, and then 4/4, position 10 can be quantized on a grid of 3,840, but overflows
   on one of 1,000,000,000. With a bar of 1/4 and then one for each odd prime up to 59, making the
   timeline overflows, and the failure doesn't say at which meter.
