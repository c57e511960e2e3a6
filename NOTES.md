# Notes

## Open questions about the spec
- Is the denominator's word signed? It is here, so a denominator is at most 2^63 - 1. One divided by
  the most negative integer therefore overflows, though an unsigned word could hold its 2^63.
- Does "reduces by binary greatest common divisor" allow shortcuts through that algorithm? It does
  here: one multiplication stands for 64 of its steps, and a table of its own answers for the last.
- Is it enough that a bar's parts either add back to it or report an overflow? It is here, since a
  position inside a bar may not fit in two words when its barline does. README.md says how deep
  tuplets can go. More room would take a position that keeps its bar's number in a third word.

## Rules that must always hold
1. An answer is exact. Nothing is rounded or wrapped unless I ask for it to be rounded.
2. Every fraction is in lowest terms with a positive denominator, so equal fractions look identical.
3. I'm told of an overflow only when the reduced answer really won't fit, even if the most negative
   integer is involved.
4. Dividing by zero is always reported as that, and no input crashes my sequencer.
5. Any two fractions compare in their true order, however close they are.
6. The parts of a subdivided bar add back to precisely that bar.
7. Arithmetic allocates nothing, and several million hits are placed within a second or two.
