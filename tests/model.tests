// The plain version: school arithmetic on integers of any size, which reduces only at the end. It's
// written from SPEC.md, and calls none of the package's arithmetic.
import big { Integer }
import fraction { Error, Fraction }

// What an operation came to, with a fraction as its numerator and denominator.
pub type Outcome = exact(Int, Int) | overflow | division_by_zero

// Runs one of the package's operations, so that it can be compared with the model's.
pub fn outcome(operation: fn() -> Fraction fails Error) -> Outcome {
  answer = operation() catch error {
    return match error {
      :overflow => :overflow
      :division_by_zero => :division_by_zero
    }
  }

  :exact(answer.numerator, answer.denominator)
}

pub fn new(numerator: Int, denominator: Int) -> Outcome {
  reduced(Integer.from_int(numerator), Integer.from_int(denominator))
}

pub fn add(a: Fraction, b: Fraction) -> Outcome {
  top = times(a.numerator, b.denominator).add(times(b.numerator, a.denominator))
  reduced(top, times(a.denominator, b.denominator))
}

pub fn sub(a: Fraction, b: Fraction) -> Outcome {
  top = times(a.numerator, b.denominator).sub(times(b.numerator, a.denominator))
  reduced(top, times(a.denominator, b.denominator))
}

pub fn mul(a: Fraction, b: Fraction) -> Outcome {
  reduced(times(a.numerator, b.numerator), times(a.denominator, b.denominator))
}

pub fn div(a: Fraction, b: Fraction) -> Outcome {
  reduced(times(a.numerator, b.denominator), times(a.denominator, b.numerator))
}

pub fn compare(a: Fraction, b: Fraction) -> Int {
  times(a.numerator, b.denominator).sub(times(b.numerator, a.denominator)).sign()
}

// Returns none if the rounded answer doesn't fit.
pub fn to_ticks(a: Fraction, ticks_per_unit: Int, rounding: Round) -> Int? {
  exact = times(a.numerator, ticks_per_unit)
  rounded = exact.div_rounded(Integer.from_int(a.denominator), rounding)
  (rounded else panic("the denominator is positive")).to_int()
}

// Euclid's algorithm, which uses no shifts, inverses or tables. `b` has to be positive.
pub fn plain_gcd(a: i128, b: u64) -> u64 {
  var x = b, y = u64((a % b).abs())
  while y != 0 { (x, y) = (y, x % y) }
  x
}

fn times(a: Int, b: Int) -> Integer { Integer.from_int(a).mul_int(b) }

pub fn reduced(numerator: Integer, denominator: Integer) -> Outcome {
  if denominator.is_zero() { return :division_by_zero }
  shared = numerator.magnitude.gcd(denominator.magnitude).to_integer().mul_int(denominator.sign())
  top = exact_quotient(numerator, shared).to_int() else return :overflow
  bottom = exact_quotient(denominator, shared).to_int() else return :overflow
  :exact(top, bottom)
}

fn exact_quotient(n: Integer, divisor: Integer) -> Integer {
  (n.div_rem_truncated(divisor) else panic("the divisor isn't zero")).quotient
}
