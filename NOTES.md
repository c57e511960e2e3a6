# Notes

## Open questions about the spec
None.

## Rules that must always hold
1. An answer is exact. Nothing is rounded or wrapped unless I ask for it to be rounded.
2. Every fraction is in lowest terms with a positive denominator, so equal fractions look identical.
3. No input crashes my sequencer, whether it's a fraction, a timeline or a list of counts. Dividing
   by zero is always reported as that. I'm told of an overflow only when the reduced answer really
   won't fit, even if the most negative integer is involved.
4. Any two fractions compare in their true order, however close they are.
5. The parts of a subdivided bar add back to precisely that bar, so a rhythm that plays to its end
   lands on the barline, however its tuplets are nested. A position inside the bar may report a real
   overflow, although the barline fits.
6. Arithmetic and asking a timeline allocate nothing, and several million hits are placed within a
   second or two. A timeline with 2,000 tempo changes is made within a second, and gives five
   million ticks in a second or two.
7. A tick is the exact time rounded once, however many tempo changes came before, so a later
   position never gets an earlier tick. A tick's position on a grid is rounded once too.
8. A position's place leads back to precisely that position.
9. A position is quantized to the nearest line of its bar's grid, or to the later of two that are as
   near, in a count-in too. So one that's already on a line, such as any barline, stays just where
   it is, and on any one grid a later position never goes to an earlier line.
10. A rhythm made from counts has just the hits, and the same ending or failure, as that rhythm
    written out part by part, and never keeps me waiting for its first hit or its failure. Making it
    takes time and memory in proportion to the length of the list, and playing it needs no more
    memory for more hits.

## Other rules
- If there are several faults, I'm told of the first, and of an overflow only if there's no other.
  - For a timeline that's the rate, then the tempo changes, then the meter changes. A list's length
    comes before its entries, which are taken in order.
  - For a tempo change it's the position, then the tempo's range, then its numerator.
  - For a meter change it's the bar, then the beats, then the unit.
  - For a place it's the beat, then the part.
- A position whose part of a beat doesn't fit has no place, and that's an overflow. It can still be
  quantized, as can one whose bar's number or barline doesn't fit.
- If the nearest line isn't a Fraction, quantizing reports an overflow, and never gives a further
  line that is one. Many odd meters can make a line or a barline overflow, and the failure doesn't
  name the meter.
