// A range of exact decimals, which is what the user types and is shown.
//
// Four types hold a low and a high end, since no one kind of number is both exact and quick. Only
// the first three can be trusted with a bound.
// - `Range` has exact decimals. Verdicts compare these, but it has no rules for a formula's steps.
// - `Interval` (interval.stet) has floats, which the C code rounds outward. Its rules are proved to
//   hold the true result if the C code is right, and they give the bounds.
// - `Bracket` (bracket.stet) has exact fractions. Its rules are proved too, and round nothing, but
//   they're slow and have no square root. They settle a result that ends on a limit.
// - `Span` (span.stet) has floats that are rounded to the nearest, and may be infinite. Its rules
//   are quick and never fail, but can miss the true result. `Rules.safe` widens them so that they
//   don't, which is only tested. So a Span serves only the advice, and which trouble is named.
//
// Claims speak of the first three through `Ends` (fraction.stet), which never runs.
import ./exact { Exact }
import ./fraction { Ends, Fraction }

// The numbers from low to high, including both.
pub data Range { low: Exact, high: Exact } where low.is_at_most(high)

pub Range is Shown {
  fn text(self) -> Text { "{@low} to {@high}" }
}

pub spec fn Range.includes(self, number: Exact) -> Bool {
  @low.value() <= number.value() <= @high.value()
}

pub spec fn Range.ends(self) -> Ends { Ends { low: @low.fraction(), high: @high.fraction() } }

// Like `includes`, but for a number that needn't be a decimal.
pub spec fn Range.holds(self, number: Fraction) -> Bool {
  number.is_within(@low.fraction(), @high.fraction())
}

pub spec fn Range.is_all_within(self, tolerance: Range) -> Bool {
  tolerance.low.value() <= @low.value() and @high.value() <= tolerance.high.value()
}

pub spec fn Range.is_all_outside(self, tolerance: Range) -> Bool {
  @high.value() < tolerance.low.value() or tolerance.high.value() < @low.value()
}

pub spec fn Range.has_end(self, number: Exact) -> Bool {
  number.value() == @low.value() or number.value() == @high.value()
}

pub fn Range.between(take one: Exact, take other: Exact) -> Range {
  if other.is_at_most(one) {
    Range { low: other, high: one }
  } else {
    Range { low: one, high: other }
  }
}

pub fn Range.negate(self) -> Range { Range { low: @high.negate(), high: @low.negate() } }

pub fn Range.width(self) -> Exact { @high.subtract(@low) }

// The size of the end that's further from zero.
pub fn Range.magnitude(self) -> Exact {
  if @low.abs().is_at_most(@high.abs()) { @high.abs() } else { @low.abs() }
}

// The number in the range that's nearest to this one.
pub fn Range.nearest(self, take number: Exact) -> Exact {
  if number.is_at_most(@low) { @low } else if @high.is_at_most(number) { @high } else { number }
}
