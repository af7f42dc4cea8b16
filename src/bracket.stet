// The interval rules in exact fractions. They round nothing, so if each measurement appears once,
// they give the very ends of the result.
import ./interval { Exponent }
import ./ratio { Ratio }

// The fractions from low to high, including both.
pub data Bracket { low: Ratio, high: Ratio }

// How many bits the longer end takes.
pub fn Bracket.size(self) -> Int { max(@low.size(), @high.size()) }

pub fn Bracket.has_zero(self) -> Bool { @low.sign() <= 0 and @high.sign() >= 0 }

pub fn Bracket.negate(self) -> Bracket { Bracket { low: @high.negate(), high: @low.negate() } }

pub fn Bracket.abs(self) -> Bracket {
  if @low.sign() >= 0 { return self }
  if @high.sign() <= 0 { return @negate() }
  Bracket { low: Ratio.zero(), high: larger(@low.negate(), @high) }
}

pub fn Bracket.add(self, other: Bracket) -> Bracket {
  Bracket { low: @low.add(other.low), high: @high.add(other.high) }
}

// A product is at its lowest and its highest at two of its four corners.
pub fn Bracket.multiply(self, other: Bracket) -> Bracket {
  (a, b) = (@low.multiply(other.low), @low.multiply(other.high))
  (c, d) = (@high.multiply(other.low), @high.multiply(other.high))
  Bracket { low: smaller(smaller(a, b), smaller(c, d)), high: larger(larger(a, b), larger(c, d)) }
}

// Returns none if the bracket has zero in it.
pub fn Bracket.reciprocal(self) -> Bracket? {
  if @has_zero() { return none }
  Bracket { low: @high.reciprocal(), high: @low.reciprocal() }
}

// An odd power rises with its base, and an even one with its base's size.
pub fn Bracket.power(self, exponent: Exponent) -> Bracket {
  base = if exponent % 2 == 0 { @abs() } else { self }
  Bracket { low: base.low.power(exponent), high: base.high.power(exponent) }
}

fn smaller(take a: Ratio, take b: Ratio) -> Ratio {
  if a.is_at_most(b) { a } else { b }
}

fn larger(take a: Ratio, take b: Ratio) -> Ratio {
  if a.is_at_most(b) { b } else { a }
}
