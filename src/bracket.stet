// The interval rules in exact fractions. They round nothing, so if each measurement appears once,
// they give the very ends of the result. range.stet compares a Bracket with the other ranges.
import ./fraction { Ends, Fraction }
import ./interval { Exponent }
import ./ratio { Ratio }

// The fractions from low to high, including both.
pub data Bracket { low: Ratio, high: Ratio }

pub spec fn Bracket.ends(self) -> Ends { Ends { low: @low.fraction(), high: @high.fraction() } }

pub spec fn Bracket.holds(self, x: Fraction) -> Bool { @ends().holds(x) }

// How many bits the longer end takes.
pub fn Bracket.bit_count(self) -> Int { max(@low.bit_count(), @high.bit_count()) }

pub fn Bracket.has_zero(self) -> Bool { @low.sign() <= 0 and @high.sign() >= 0 }

pub fn Bracket.negate(self) -> Bracket {
  claim every x: Fraction {
    if @holds(x) { result.holds(x.negate()) }
  }

  Bracket { low: @high.negate(), high: @low.negate() }
}

pub fn Bracket.abs(self) -> Bracket {
  claim result.low.sign() >= 0
  claim every x: Fraction {
    if @holds(x) { result.holds(x.abs()) }
  } by {
    fraction.size_is_held(x, @ends(), result.ends())
  }

  if @low.sign() >= 0 { return self }
  if @high.sign() <= 0 { return @negate() }
  Bracket { low: Ratio.zero(), high: Bracket.between(@low.negate(), @high).high }
}

pub fn Bracket.add(self, other: Bracket) -> Bracket {
  claim every x: Fraction, y: Fraction {
    if @holds(x) and other.holds(y) { result.holds(x.add(y)) }
  } by {
    fraction.sum_is_held(x, @ends(), y, other.ends(), result.ends())
  }

  Bracket { low: @low.add(other.low), high: @high.add(other.high) }
}

// A product is at its lowest and its highest at two of its four corners.
pub fn Bracket.multiply(self, other: Bracket) -> Bracket {
  claim every x: Fraction, y: Fraction {
    if @holds(x) and other.holds(y) { result.holds(x.multiply(y)) }
  } by {
    fraction.product_is_held(x, @ends(), y, other.ends(), result.ends())
  }

  from_low = Bracket.between(@low.multiply(other.low), @low.multiply(other.high))
  from_high = Bracket.between(@high.multiply(other.low), @high.multiply(other.high))
  from_low.joined(from_high)
}

fn Bracket.between(take a: Ratio, take b: Ratio) -> Bracket {
  claim result.holds(a.fraction()), result.holds(b.fraction())

  if a.is_at_most(b) { Bracket { low: a, high: b } } else { Bracket { low: b, high: a } }
}

// The narrowest bracket that holds both.
fn Bracket.joined(self, other: Bracket) -> Bracket {
  claim every x: Fraction {
    if @holds(x) or other.holds(x) { result.holds(x) }
  } by {
    // The result reaches at least as far as each.
    fraction.wider_ends_hold(x, @ends(), result.ends())
    fraction.wider_ends_hold(x, other.ends(), result.ends())
  }

  Bracket {
    low: if @low.is_at_most(other.low) { @low } else { other.low },
    high: if @high.is_at_most(other.high) { other.high } else { @high },
  }
}

// Returns none if the bracket has zero in it.
pub fn Bracket.reciprocal(self) -> Bracket? {
  claim every x: Fraction {
    if @holds(x) and result is some(flipped) { x.top != 0 and flipped.holds(x.reciprocal()) }
  }

  if @has_zero() { return none }
  Bracket { low: @high.reciprocal(), high: @low.reciprocal() }
}

// An odd power rises with its base, and an even one with its base's size.
pub fn Bracket.power(self, exponent: Exponent) -> Bracket {
  claim every x: Fraction {
    if @holds(x) { result.holds(x.power(exponent)) }
  } by {
    // An even power is that of the size, which isn't negative.
    if exponent % 2 == 0 {
      fraction.even_power_has_no_sign(x, exponent)
      fraction.power_is_held(x.abs(), @abs().ends(), exponent)
    } else {
      fraction.power_is_held(x, @ends(), exponent)
    }
  }

  base = if exponent % 2 == 0 { @abs() } else { self }
  Bracket { low: base.low.power(exponent), high: base.high.power(exponent) }
}
