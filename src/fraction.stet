// Fractions of any size, with which claims speak of true results. None of this runs.
part proofs/fraction

pub spec data Fraction { top: Int, bottom: Int } where bottom > 0

pub spec fn Fraction.is_at_most(self, other: Fraction) -> Bool {
  @top * other.bottom <= other.top * @bottom
}

pub spec fn Fraction.is_within(self, low: Fraction, high: Fraction) -> Bool {
  low.is_at_most(self) and @is_at_most(high)
}

pub spec fn Fraction.negate(self) -> Fraction { Fraction { top: -@top, bottom: @bottom } }

pub spec fn Fraction.abs(self) -> Fraction {
  if @top < 0 { @negate() } else { self }
}

pub spec fn Fraction.add(self, other: Fraction) -> Fraction {
  Fraction { top: @top * other.bottom + other.top * @bottom, bottom: @bottom * other.bottom }
}

pub spec fn Fraction.subtract(self, other: Fraction) -> Fraction { @add(other.negate()) }

pub spec fn Fraction.multiply(self, other: Fraction) -> Fraction {
  Fraction { top: @top * other.top, bottom: @bottom * other.bottom }
}

pub spec fn Fraction.reciprocal(self) -> Fraction {
  require @top != 0

  if @top > 0 {
    Fraction { top: @bottom, bottom: @top }
  } else {
    Fraction { top: -@bottom, bottom: -@top }
  }
}

pub spec fn Fraction.divide(self, divisor: Fraction) -> Fraction {
  require divisor.top != 0

  @multiply(divisor.reciprocal())
}

pub spec fn Fraction.power(self, exponent: Int) -> Fraction {
  if exponent <= 1 { return self }
  half = @power(exponent / 2)
  if exponent % 2 == 0 { half.multiply(half) } else { half.multiply(half).multiply(self) }
}

// The square root, rounded down to a fraction with this bottom.
pub spec fn Fraction.square_root(self, bottom: Int) -> Fraction {
  require @top >= 0, bottom > 0

  Fraction { top: whole_root(@top * bottom * bottom / @bottom), bottom }
}

spec fn whole_root(number: Int) -> Int {
  require number >= 0
  claim result >= 0, result * result <= number < (result + 1) * (result + 1)

  if number == 0 { return 0 }
  root = whole_root(number - 1)
  if (root + 1) * (root + 1) <= number { root + 1 } else { root }
}

// The fractions from low to high, including both.
pub spec data Ends { low: Fraction, high: Fraction }

pub spec fn Ends.holds(self, x: Fraction) -> Bool { x.is_within(@low, @high) }
