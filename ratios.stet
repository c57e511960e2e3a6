// Fractions of any size, which the timeline's claims are stated with. None of this is ever run.
import ./fraction { Fraction }
import ./words { rounds_to }

// The bottom is always positive, and nothing is reduced.
pub spec data Ratio { top: Int, bottom: Int }

pub spec fn exact(a: Fraction) -> Ratio { Ratio { top: a.numerator, bottom: a.denominator } }

pub spec fn whole(n: Int) -> Ratio { Ratio { top: n, bottom: 1 } }

pub spec fn Ratio.plus(self, other: Ratio) -> Ratio {
  Ratio { top: @top * other.bottom + other.top * @bottom, bottom: @bottom * other.bottom }
}

pub spec fn Ratio.minus(self, other: Ratio) -> Ratio { @plus(other.times(-1, 1)) }

pub spec fn Ratio.times(self, top: Int, bottom: Int) -> Ratio {
  Ratio { top: @top * top, bottom: @bottom * bottom }
}

pub spec fn Ratio.equals(self, other: Ratio) -> Bool {
  @bottom > 0 and other.bottom > 0 and @top * other.bottom == other.top * @bottom
}

pub spec fn Ratio.is_at_most(self, other: Ratio) -> Bool {
  @bottom > 0 and other.bottom > 0 and @top * other.bottom <= other.top * @bottom
}

pub spec fn Ratio.gives(self, n: Int, rounding: Round) -> Bool {
  opaque

  @bottom > 0 and rounds_to(n, @top, @bottom, rounding)
}

// An even number of halves is that number exactly. An odd one stands for anything between the two
// whole numbers around it.
pub spec fn Ratio.is_halves(self, halves: Int) -> Bool {
  @bottom > 0
    and if halves % 2 == 0 {
      halves * @bottom == 2 * @top
    } else {
      (halves - 1) * @bottom < 2 * @top < (halves + 1) * @bottom
    }
}

pub proof fn in_order(a: Ratio, b: Ratio, c: Ratio) {
  require a.is_at_most(b), b.is_at_most(c)
  claim a.is_at_most(c) and a.equals(c) == (a.equals(b) and b.equals(c))

  prove (c.top * a.bottom - a.top * c.bottom) * b.bottom
    == (b.top * a.bottom - a.top * b.bottom) * c.bottom
      + (c.top * b.bottom - b.top * c.bottom) * a.bottom
}
