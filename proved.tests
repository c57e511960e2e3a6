test "equal parts land on the barline" {
  expect play_equal_parts(Fraction(-1, 8), Fraction(7, 8), each(1, 3, 105, 1009)) == Fraction(3, 4)
}

// This is why the proof needs `has_room`.
test "a position inside a bar can overflow, though its barline fits" {
  start = Fraction.whole(1 << 62)
  expect start.add(fraction.one) == Fraction.whole((1 << 62) + 1)
  expect play_equal_parts(start, fraction.one, 3) fails :overflow
}
