# Notes

## Open questions about the spec
None.

## Rules that must always hold
1. An answer is exact. Nothing is rounded or wrapped unless I ask for it to be rounded.
2. Every fraction is in lowest terms with a positive denominator, so equal fractions look identical.
3. I'm told of an overflow only when the reduced answer really won't fit, even if the most negative
   integer is involved.
4. Dividing by zero is always reported as that, and no input crashes my sequencer.
5. Any two fractions compare in their true order, however close they are.
6. The parts of a subdivided bar add back to precisely that bar. A position inside it may report a
   real overflow, although the barline fits.
7. Arithmetic allocates nothing, and several million hits are placed within a second or two.
8. A tick is the exact time rounded once, however many tempo changes came before, so a later
   position never gets an earlier tick. A tick's position on a grid is rounded once too.
9. A position's place leads back to precisely that position.
10. No input crashes a timeline, and it never reports an overflow for an answer that fits.
11. Asking a timeline allocates nothing. One with 2,000 tempo changes is made within a second, and
    gives five million ticks in a second or two.
12. A quantized position is on a line of its bar's grid, and no line is nearer to the position that
    I gave. If two are as near, it's the later one, in a count-in too.
13. A position that's already on a line, such as any barline, stays just where it is.
14. On any one grid, a later position is never quantized to an earlier line.
15. No list of counts crashes my sequencer, or keeps it waiting for its first hit or its failure.
    Making its rhythm takes time and memory in proportion to the length of the list, and playing it
    needs no more memory for more hits.
16. A rhythm made from counts has just the hits, and the same ending or failure, as that rhythm
    written out part by part.
17. However its tuplets are nested, a rhythm that plays to its end lands exactly on the barline.

## Other rules
- If a timeline has several faults, I'm told of the first: the rate's, then the tempo changes' in
  order, then the meter changes'. A barline's overflow is only reported if there's no other.
- A place that has a bad beat and a bad part is refused for its beat. Either is reported ahead of an
  overflow.
- If the nearest line isn't a Fraction, quantizing reports an overflow, and never gives a further
  line that is one. A position can be quantized even if its place or its barline doesn't fit.
- A position whose part of a beat doesn't fit has no place, and that's an overflow.
- After many odd meters, a line or a barline that doesn't fit is an overflow too, and the failure
  doesn't name the meter.
