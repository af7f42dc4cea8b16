// Fractions that run, for the quotients that no decimal holds.
import big { Integer }
import ./fraction { Fraction }
import ./interval { Exponent }

pub data Ratio { top: Integer, bottom: Integer } where bottom.sign() > 0

pub spec fn Ratio.fraction(self) -> Fraction {
  Fraction { top: @top.value(), bottom: @bottom.value() }
}

pub fn Ratio.zero() -> Ratio {
  Ratio { top: Integer.from_int(0), bottom: Integer.from_int(1) }
}

// How many bits it takes.
pub fn Ratio.bit_count(self) -> Int { @top.magnitude.bit_length() + @bottom.magnitude.bit_length() }

pub fn Ratio.sign(self) -> Int { @top.sign() }

// The same number in its lowest terms. The other operations don't reduce, since that's slow for
// long numbers.
pub fn Ratio.reduced(self) -> Ratio {
  claim result.fraction().is_within(@fraction(), @fraction())

  factor = @top.magnitude.gcd(@bottom.magnitude).to_integer()
  Ratio { top: without_factor(@top, factor), bottom: without_factor(@bottom, factor) }
}

fn without_factor(number: Integer, factor: Integer) -> Integer {
  claim result.value() * factor.value() == number.value()

  division = number.div_rem_floor(factor) else panic("a bottom's factor isn't zero")
  if not division.remainder.is_zero() { panic("a common factor leaves no remainder") }
  division.quotient
}

pub fn Ratio.is_at_most(self, other: Ratio) -> Bool {
  claim result == @fraction().is_at_most(other.fraction())

  @top.mul(other.bottom).compare(other.top.mul(@bottom)) <= 0
}

pub fn Ratio.negate(self) -> Ratio {
  claim result.fraction() == @fraction().negate()

  Ratio { top: @top.neg(), bottom: @bottom }
}

pub fn Ratio.add(self, other: Ratio) -> Ratio {
  claim result.fraction() == @fraction().add(other.fraction())

  Ratio {
    top: @top.mul(other.bottom).add(other.top.mul(@bottom)),
    bottom: @bottom.mul(other.bottom),
  }
}

pub fn Ratio.multiply(self, other: Ratio) -> Ratio {
  claim result.fraction() == @fraction().multiply(other.fraction())

  Ratio { top: @top.mul(other.top), bottom: @bottom.mul(other.bottom) }
}

pub fn Ratio.reciprocal(self) -> Ratio {
  require @sign() != 0
  claim result.fraction() == @fraction().reciprocal()

  Ratio { top: if @sign() > 0 { @bottom } else { @bottom.neg() }, bottom: @top.abs() }
}

pub fn Ratio.power(self, exponent: Exponent) -> Ratio {
  claim result.fraction() == @fraction().power(exponent)

  if exponent == 1 { return copy self }
  half = @power(exponent / 2)
  square = half.multiply(half)
  if exponent % 2 == 0 { square } else { square.multiply(self) }
}
