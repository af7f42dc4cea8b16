// The interval rules. Each gives a range that holds the operation's exact result for any operands
// in the given ranges. Each has a claim about that true result, which relies on the C code, and one
// about the result in ordinary floats, which holds whatever the C code returns. range.stet says how
// an Interval differs from the other kinds of range.
part proofs/interval

import big
import ./exact { Exact, float_fraction, float_units, is_near_zero, of_units }
import ./fraction { Ends, Fraction }
import ./range { Range }
import ./rounding { BadPair, Pair, has_refused_a_pair, has_rounded_outward }

pub data Interval { low: F64, high: F64 } where low.is_finite() and high.is_finite() and low <= high

pub spec fn Interval.includes(self, number: F64) -> Bool { @low <= number <= @high }

pub spec fn Interval.ends(self) -> Ends {
  Ends { low: float_fraction(@low), high: float_fraction(@high) }
}

// Like `includes`, but for a number that needn't be a float.
pub spec fn Interval.holds(self, number: Fraction) -> Bool { @ends().holds(number) }

// Whether the ends are at or outside those of an exact range.
pub spec fn Interval.encloses(self, low: Exact, high: Exact) -> Bool {
  float_units(@low) <= low.value() and high.value() <= float_units(@high)
}

pub fn Interval.at(number: F64) -> Interval { Interval { low: number, high: number } }

// Returns the narrowest interval that holds all of an exact range, or none if it's too large.
pub fn Interval.around(range: Range) -> Interval? {
  claim if result is some(interval) { interval.encloses(range.low, range.high) }

  Interval { low: try range.low.float_below(), high: try range.high.float_above() }
}

pub fn Interval.to_range(self) -> Range {
  Range { low: Exact.of_float(@low), high: Exact.of_float(@high) }
}

pub fn Interval.has_zero(self) -> Bool { @low <= 0.0 <= @high }

// Half of the width, which unlike the whole can't overflow. It's only an estimate.
pub fn Interval.radius(self) -> F64 { @high / 2.0 - @low / 2.0 }

// Returns none if there's no float between the ends.
fn Interval.middle(self) -> F64? {
  middle = @low / 2.0 + @high / 2.0
  if @low < middle < @high { middle } else { none }
}

// Narrows the interval to its middle, if it has one.
pub fn Interval.pinned(self) -> Interval {
  middle = @middle() else return self
  Interval { low: middle, high: middle }
}

// Cuts at zero where it can, since a product is bounded best when its operands' signs are known.
pub fn Interval.halves(self) -> (Interval, Interval)? {
  // The halves share an end, so not even a number that falls between two floats is lost.
  claim if result is some((lower, upper)) {
    lower.low == @low and lower.high == upper.low and upper.high == @high
  }

  claim if result is some((lower, upper)) {
    every x: Fraction {
      if @holds(x) { lower.holds(x) or upper.holds(x) }
    }
  }

  cut = if @low < 0.0 < @high { 0.0 } else { try @middle() }
  (Interval { low: @low, high: cut }, Interval { low: cut, high: @high })
}

pub fn Interval.negate(self) -> Interval {
  claim every x: F64 {
    if @includes(x) { result.includes(-x) }
  }

  claim every x: Fraction {
    if @holds(x) { result.holds(x.negate()) }
  }

  // Neither end is rounded.
  proof exact.negating_is_exact(@low)
  proof exact.negating_is_exact(@high)

  Interval { low: -@high, high: -@low }
}

pub fn Interval.abs(self) -> Interval {
  claim every x: F64 {
    if @includes(x) { result.includes(x.abs()) }
  }

  claim every x: Fraction {
    if @holds(x) { result.holds(x.abs()) }
  } by {
    size_is_held(x, self, result)
  }

  if @low >= 0.0 { return self }
  if @high <= 0.0 { return @negate() }
  Interval { low: 0.0, high: max(-@low, @high) }
}

pub fn Interval.add(self, other: Interval) -> Interval {
  claim if succeeds {
    every x: F64, y: F64 {
      if @includes(x) and other.includes(y) { result.includes(x + y) }
    }
  }

  claim every x: Fraction, y: Fraction {
    if succeeds and has_rounded_outward() and @holds(x) and other.holds(y) {
      result.holds(x.add(y))
    }
  } by {
    fraction.sum_is_held(x, @ends(), y, other.ends(), result.ends())
  }

  prove every x: F64, y: F64 {
    if @includes(x) and other.includes(y) { @low + other.low <= x + y <= @high + other.high }
  } by {
    prove @low + other.low <= x + other.low <= x + y <= x + other.high <= @high + other.high
  }

  Interval { low: rounding.add(@low, other.low).down, high: rounding.add(@high, other.high).up }
}

pub fn Interval.subtract(self, other: Interval) -> Interval {
  claim if succeeds {
    every x: F64, y: F64 {
      if @includes(x) and other.includes(y) { result.includes(x - y) }
    }
  }

  claim every x: Fraction, y: Fraction {
    if succeeds and has_rounded_outward() and @holds(x) and other.holds(y) {
      result.holds(x.subtract(y))
    }
  } by {
    fraction.difference_is_held(x, @ends(), y, other.ends(), result.ends())
  }

  prove every x: F64, y: F64 {
    if @includes(x) and other.includes(y) { @low - other.high <= x - y <= @high - other.low }
  } by {
    prove @low - other.high <= x - other.high <= x - y <= x - other.low <= @high - other.low
  }

  Interval {
    low: rounding.subtract(@low, other.high).down,
    high: rounding.subtract(@high, other.low).up,
  }
}

pub fn Interval.multiply(self, other: Interval) -> Interval {
  claim if succeeds {
    every x: F64, y: F64 {
      if @includes(x) and other.includes(y) { result.includes(x * y) }
    }
  }

  claim every x: Fraction, y: Fraction {
    if succeeds and has_rounded_outward() and @holds(x) and other.holds(y) {
      result.holds(x.multiply(y))
    }
  } by {
    fraction.product_is_held(x, @ends(), y, other.ends(), result.ends())
  }

  prove every x: F64, y: F64 {
    if @includes(x) and other.includes(y) {
      is_between(x * y, x * other.low, x * other.high)
        and is_between(x * other.low, @low * other.low, @high * other.low)
        and is_between(x * other.high, @low * other.high, @high * other.high)
    }
  }

  spanning(
    rounding.multiply(@low, other.low),
    rounding.multiply(@low, other.high),
    rounding.multiply(@high, other.low),
    rounding.multiply(@high, other.high),
  )
}

pub fn Interval.divide(self, divisor: Interval) -> Interval {
  proved require not divisor.includes(0.0)
  claim if succeeds {
    every x: F64, y: F64 {
      if @includes(x) and divisor.includes(y) { result.includes(x / y) }
    }
  }

  claim every x: Fraction, y: Fraction {
    if succeeds and has_rounded_outward() and @holds(x) and divisor.holds(y) {
      not is_near_zero(y) and result.holds(x.divide(y))
    }
  } by {
    exact.sign_is_kept(divisor.low)
    exact.sign_is_kept(divisor.high)
    stays_off_zero(y, divisor)
    fraction.quotient_is_held(x, @ends(), y, divisor.ends(), result.ends())
  }

  prove every x: F64, y: F64 {
    if @includes(x) and divisor.includes(y) {
      is_between(x / y, x / divisor.low, x / divisor.high)
        and is_between(x / divisor.low, @low / divisor.low, @high / divisor.low)
        and is_between(x / divisor.high, @low / divisor.high, @high / divisor.high)
    }
  }

  spanning(
    rounding.divide(@low, divisor.low),
    rounding.divide(@low, divisor.high),
    rounding.divide(@high, divisor.low),
    rounding.divide(@high, divisor.high),
  )
}

spec fn is_between(x: F64, a: F64, b: F64) -> Bool { a <= x <= b or b <= x <= a }

// A product or a quotient is at its lowest and its highest at two of its four corners.
fn spanning(a: Pair, b: Pair, c: Pair, d: Pair) -> Interval {
  proved require a.is_finite(), b.is_finite(), c.is_finite(), d.is_finite()
  claim every x: Fraction {
    if a.holds(x) or b.holds(x) or c.holds(x) or d.holds(x) { result.holds(x) }
  } by {
    // The result reaches at least as far as each corner.
    pair_is_held(x, a, result)
    pair_is_held(x, b, result)
    pair_is_held(x, c, result)
    pair_is_held(x, d, result)
  }

  Interval {
    low: min(min(a.down, b.down), min(c.down, d.down)),
    high: max(max(a.up, b.up), max(c.up, d.up)),
  }
}

// How far a true square root is worked out: to 1,074 decimal places, and any number more.
pub spec data Places { extra: Int }

pub spec fn Places.root_of(self, x: Fraction) -> Fraction {
  require x.top >= 0

  x.square_root(of_units(1).bottom * big.power(10, @extra))
}

pub fn Interval.square_root(self) -> Interval {
  proved require @low >= 0.0
  claim if succeeds {
    every x: F64 {
      if @includes(x) { result.includes(x.sqrt()) }
    }
  }

  claim every x: Fraction, places: Places {
    if succeeds and has_rounded_outward() and @holds(x) {
      x.top >= 0 and result.holds(places.root_of(x))
    }
  } by {
    root_is_held(x, places, self, result)
  }

  Interval { low: rounding.square_root(@low).down, high: rounding.square_root(@high).up }
}

pub type Exponent = Int where it >= 1

pub spec fn float_power(x: F64, exponent: Int) -> F64 {
  if exponent <= 1 { return x }
  half = float_power(x, exponent / 2).abs()
  if exponent % 2 == 0 { half * half } else { half * half * x }
}

pub fn Interval.power(self, exponent: Exponent) -> Interval {
  claim if succeeds {
    every x: F64 {
      if @includes(x) { result.includes(float_power(x, exponent)) }
    }
  }

  claim every x: Fraction {
    if succeeds and has_rounded_outward() and @holds(x) { result.holds(x.power(exponent)) }
  }

  claim if has_refused_a_pair() { fails BadPair }

  if exponent % 2 == 0 or not (@low < 0.0 < @high) { return @power_by_squares(exponent) }

  (negative, positive) = @halves() else panic("it's cut at zero")
  negative.power_by_squares(exponent).joined(positive.power_by_squares(exponent))
}

// The narrowest interval that holds both.
fn Interval.joined(self, other: Interval) -> Interval {
  claim every x: Fraction {
    if @holds(x) or other.holds(x) { result.holds(x) }
  } by {
    // The result reaches at least as far as each.
    wider_interval_holds(x, self, result)
    wider_interval_holds(x, other, result)
  }

  Interval { low: min(@low, other.low), high: max(@high, other.high) }
}

// This is too wide for an odd power of a base that has both signs, since it multiplies the square
// of one end by the other end.
fn Interval.power_by_squares(self, exponent: Exponent) -> Interval {
  claim if succeeds {
    every x: F64 {
      if @includes(x) { result.includes(float_power(x, exponent)) }
    }
  }

  claim every x: Fraction {
    if succeeds and has_rounded_outward() and @holds(x) { result.holds(x.power(exponent)) }
  } by {
    fraction.square_has_no_sign(x.power(exponent / 2))
  }

  claim if has_refused_a_pair() { fails BadPair }

  if exponent == 1 { return self }

  // Without its sign, a square can't come out negative.
  half = @power_by_squares(exponent / 2).abs()
  square = half.multiply(half)
  if exponent % 2 == 0 { square } else { square.multiply(self) }
}
