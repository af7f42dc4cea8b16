// Span's rules, either as they are or widened to make up for their rounding. The safe ones hold the
// true result. They keep its sign too, so a slope that starts at zero is still seen not to fall.
import ./interval { Exponent }
import ./span { Span }

pub type Rules = rough | safe

// Allows for one rounding of each end. An end that's zero has to be exact, as it is in a sum.
pub fn Rules.rounded(self, span: Span) -> Span {
  if self == :rough { span } else { widened_within_signs(span, span.low < 0.0, span.high > 0.0) }
}

// An exact sum isn't widened, so the slopes of terms that cancel come to zero.
pub fn Rules.add(self, x: Span, y: Span) -> Span {
  sum = x.add(y)
  if self == :rough { return sum }
  if is_exact_sum(x.low, y.low) and is_exact_sum(x.high, y.high) { sum } else { @rounded(sum) }
}

// Taking the larger term from the sum never rounds, so it shows whether the sum did.
fn is_exact_sum(x: F64, y: F64) -> Bool { x + y - x == y and x + y - y == x }

pub fn Rules.subtract(self, x: Span, y: Span) -> Span { @add(x, y.negate()) }

pub fn Rules.multiply(self, x: Span, y: Span) -> Span { @rounded_product(x.multiply(y), x, y) }

pub fn Rules.divide(self, x: Span, y: Span) -> Span { @rounded_product(x.divide(y), x, y) }

pub fn Rules.square_root(self, x: Span) -> Span { @rounded(x.square_root()) }

pub fn Rules.power(self, x: Span, exponent: Exponent) -> Span {
  if self == :rough { return x.power(exponent) }
  base = if exponent % 2 == 0 { x.abs() } else { x }
  Span { low: safe_power(base.low, exponent).low, high: safe_power(base.high, exponent).high }
}

// Span's own power may be off by many floats.
fn safe_power(base: F64, exponent: Exponent) -> Span {
  if exponent == 1 { return Span.at(base) }
  half = safe_power(base, exponent / 2)
  square = Rules.safe.multiply(half, half)
  if exponent % 2 == 0 { square } else { Rules.safe.multiply(square, Span.at(base)) }
}

// A tiny product or quotient is rounded to zero, so its signs have to come from its operands.
fn Rules.rounded_product(self, product: Span, x: Span, y: Span) -> Span {
  if self == :rough { return product }
  may_be_negative = (x.low < 0.0 and y.high > 0.0) or (x.high > 0.0 and y.low < 0.0)
  may_be_positive = (x.low < 0.0 and y.low < 0.0) or (x.high > 0.0 and y.high > 0.0)
  widened_within_signs(product, may_be_negative, may_be_positive)
}

fn widened_within_signs(span: Span, may_be_negative: Bool, may_be_positive: Bool) -> Span {
  wider = span.widened()
  Span {
    low: if may_be_negative { wider.low } else { max(wider.low, 0.0) },
    high: if may_be_positive { wider.high } else { min(wider.high, 0.0) },
  }
}
