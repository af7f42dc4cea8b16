// Fractions of any size, with which claims speak of true results. None of this runs.

pub spec data Fraction { top: Int, bottom: Int } where bottom > 0

pub spec fn Fraction.is_at_most(self, other: Fraction) -> Bool {
  @top * other.bottom <= other.top * @bottom
}

pub spec fn Fraction.is_within(self, low: Fraction, high: Fraction) -> Bool {
  low.is_at_most(self) and @is_at_most(high)
}

pub spec fn Fraction.negate(self) -> Fraction { Fraction { top: -@top, bottom: @bottom } }

pub spec fn Fraction.add(self, other: Fraction) -> Fraction {
  Fraction { top: @top * other.bottom + other.top * @bottom, bottom: @bottom * other.bottom }
}

pub spec fn Fraction.subtract(self, other: Fraction) -> Fraction { @add(other.negate()) }

pub spec fn Fraction.multiply(self, other: Fraction) -> Fraction {
  Fraction { top: @top * other.top, bottom: @bottom * other.bottom }
}

pub spec fn Fraction.reciprocal(self) -> Fraction {
  require @top != 0

  if @top > 0 {
    Fraction { top: @bottom, bottom: @top }
  } else {
    Fraction { top: -@bottom, bottom: -@top }
  }
}

pub spec fn Fraction.divide(self, divisor: Fraction) -> Fraction {
  require divisor.top != 0

  @multiply(divisor.reciprocal())
}
