// Rough interval rules, for steering a search. They round to the nearest float, so they can't be
// trusted with a bound. But they're far quicker than a call to the C code, and they never fail,
// since an end may be infinite, as the slope of a square root is at zero. range.stet compares a
// Span with the other kinds of range.
import ./interval { Exponent, Interval }

pub data Span { low: F64, high: F64 }

const everything = Span { low: -F64.infinity(), high: F64.infinity() }

pub fn Span.at(number: F64) -> Span { Span { low: number, high: number } }

pub fn Span.over(interval: Interval) -> Span { Span { low: interval.low, high: interval.high } }

// How far it goes from zero.
pub fn Span.magnitude(self) -> F64 { max(-@low, @high) }

// Makes up for one rounding to the nearest float.
pub fn Span.widened(self) -> Span {
  Span { low: @low.nextafter(-F64.infinity()), high: @high.nextafter(F64.infinity()) }
}

pub fn Span.negate(self) -> Span { Span { low: -@high, high: -@low } }

pub fn Span.abs(self) -> Span {
  Span { low: max(0.0, max(@low, -@high)), high: @magnitude() }
}

pub fn Span.add(self, other: Span) -> Span { between(@low + other.low, @high + other.high) }

pub fn Span.multiply(self, other: Span) -> Span {
  // An infinite end stands for a number of any size, and zero times that is still zero.
  over_corners(self, other, (x, y) => if x == 0.0 or y == 0.0 { 0.0 } else { x * y })
}

pub fn Span.divide(self, divisor: Span) -> Span {
  if divisor.low <= 0.0 <= divisor.high { return everything }
  over_corners(self, divisor, (x, y) => x / y)
}

// Leaves out the negative part, which has no roots.
pub fn Span.square_root(self) -> Span {
  Span { low: max(@low, 0.0).sqrt(), high: max(@high, 0.0).sqrt() }
}

pub fn Span.power(self, exponent: Exponent) -> Span {
  base = if exponent % 2 == 0 { @abs() } else { self }
  Span { low: base.low.powi(exponent), high: base.high.powi(exponent) }
}

fn over_corners(left: Span, right: Span, operation: fn(F64, F64) -> F64) -> Span {
  (a, b) = (operation(left.low, right.low), operation(left.low, right.high))
  (c, d) = (operation(left.high, right.low), operation(left.high, right.high))
  between(min(min(a, b), min(c, d)), max(max(a, b), max(c, d)))
}

// The difference or the quotient of two infinite ends could be anything.
fn between(low: F64, high: F64) -> Span {
  if low.is_nan() or high.is_nan() { everything } else { Span { low, high } }
}
