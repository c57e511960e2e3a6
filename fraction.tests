// A quick path that always gave up would keep every claim, and only make a sequencer slower.
type Tuplet = Int where 1 <= it <= 13

test "ordinary tuplets take the quick paths" (a: Tuplet, b: Tuplet, c: Tuplet, notes: i32) {
  note = quick_new(7, 8 * a * b) else panic("a note wasn't made quickly")
  position = quick_new(notes, 8 * a * c) else panic("a position wasn't made quickly")
  expect quick_sum(position, note, subtracts: each(false, true)) is not none
  expect quick_product(note, 1, c) is not none
  expect quick_product(position, 3, 4) is not none
}

test "a long denominator takes the quick paths beside a short one" {
  deep = Fraction(1, 105 * 105 * 105 * 105)
  expect quick_sum(deep, Fraction(1, 511 * 8), subtracts: each(false, true)) is not none
  expect quick_product(deep, 1, 511) is not none
}
