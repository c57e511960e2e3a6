import fraction { Error, Fraction }
import ./model { outcome }
import ./samples { least, most }

test "a fraction is reduced, and its sign is on the numerator" {
  expect outcome(() => Fraction(6, 8)) == :exact(3, 4)
  expect outcome(() => Fraction(6, -8)) == :exact(-3, 4)
  expect outcome(() => Fraction(-6, -8)) == :exact(3, 4)
  expect outcome(() => Fraction(0, -8)) == :exact(0, 1)
}

test "equal fractions look identical" {
  expect Fraction(2, 6) == Fraction(-5, -15)
  expect Fraction(0, 9) == fraction.zero and Fraction(9, 9) == fraction.one
  expect Set.of([Fraction(1, 2), Fraction(2, 4), Fraction(1, 3)]).size == 2
  expect "{Fraction(6, -8)} {Fraction(8, 4)}" == "-3/4 2"
}

test "a fraction's text reads back as its two parts" (n: Int, d: Int) {
  made = Fraction(n, d) catch _ { Fraction.whole(n) }
  text = "{made}"
  (top, bottom) = text.cut('/')
  expect top.to_int() == made.numerator
  expect (bottom else "1").to_int() == made.denominator and bottom != "1"
}

test "a zero denominator is refused" {
  expect Fraction(each(0, 1, least), 0) fails :division_by_zero
}

test "the most negative integer overflows only if it has to be made positive" {
  expect Fraction(least, 1) == Fraction.whole(least)
  expect Fraction(least, least) == fraction.one
  expect Fraction(0, least) == fraction.zero
  expect outcome(() => Fraction(least, -2)) == :exact(1 << 62, 1)
  expect outcome(() => Fraction(2, least)) == :exact(-1, 1 << 62)
  expect Fraction(least, -1) fails :overflow
  expect Fraction(1, least) fails :overflow
}

test "the longest fraction prints, has a floor, and is made again from its parts" {
  longest = Fraction(least, most)
  expect "{longest}" == "-9223372036854775808/9223372036854775807"
  expect longest.floor() == -2
  expect Fraction(longest.numerator, longest.denominator) == longest
}

test "errors have messages" {
  expect "{Error.division_by_zero}" == "division by zero"
  expect "{Error.overflow}" == "the fraction doesn't fit in 64 bits, even in lowest terms"
}

test "new agrees with the model at the edges" {
  samples.each_pair(samples.edge_integers(), (n, d) => {
    expect outcome(() => Fraction(n, d)) == model.new(n, d)
  })
}

test "new agrees with the model on any integers" (n: Int, d: Int) {
  expect outcome(() => Fraction(n, d)) == model.new(n, d)
}

test "new agrees with the model where the tables end" {
  for d in 1..1100 {
    for n in [0, 6, -105, 511, 513, 1024, 720_720, least] {
      expect outcome(() => Fraction(n, d)) == model.new(n, d)
      expect outcome(() => Fraction(d, n)) == model.new(d, n)
    }
  }
}
