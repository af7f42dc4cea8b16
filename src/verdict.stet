// Compares a result's range with the tolerance. Both are exact, so no rounding can tip a verdict.
part proofs/verdict

import ./exact { Exact }
import ./fraction { Ends, Fraction }

// The numbers from low to high, including both.
pub data Range { low: Exact, high: Exact } where low.is_at_most(high)

pub Range is Shown {
  fn text(self) -> Text { "{@low} to {@high}" }
}

pub spec fn Range.includes(self, number: Exact) -> Bool {
  @low.value() <= number.value() <= @high.value()
}

pub spec fn Range.ends(self) -> Ends { Ends { low: @low.fraction(), high: @high.fraction() } }

// Like `includes`, but for a number that needn't be a decimal.
pub spec fn Range.holds(self, number: Fraction) -> Bool {
  number.is_within(@low.fraction(), @high.fraction())
}

pub spec fn Range.is_all_within(self, tolerance: Range) -> Bool {
  tolerance.low.value() <= @low.value() and @high.value() <= tolerance.high.value()
}

pub spec fn Range.is_all_outside(self, tolerance: Range) -> Bool {
  @high.value() < tolerance.low.value() or tolerance.high.value() < @low.value()
}

pub spec fn Range.has_end(self, number: Exact) -> Bool {
  number.value() == @low.value() or number.value() == @high.value()
}

pub fn Range.between(take one: Exact, take other: Exact) -> Range {
  if other.is_at_most(one) {
    Range { low: other, high: one }
  } else {
    Range { low: one, high: other }
  }
}

fn Range.negate(self) -> Range { Range { low: @high.negate(), high: @low.negate() } }

pub fn Range.size(self) -> Exact { @high.subtract(@low) }

// The size of the end that's further from zero.
pub fn Range.magnitude(self) -> Exact {
  if @low.abs().is_at_most(@high.abs()) { @high.abs() } else { @low.abs() }
}

// The number in the range that's nearest to this one.
pub fn Range.nearest(self, take number: Exact) -> Exact {
  if number.is_at_most(@low) { @low } else if @high.is_at_most(number) { @high } else { number }
}

pub table Verdict | title: Str {
  pass            | "PASS"
  failed          | "FAIL"
  too_close       | "TOO CLOSE TO CALL"
}

pub fn judge(range: Range, tolerance: Range) -> Verdict {
  // It says pass exactly when the whole range is within tolerance, and fail exactly when all of it
  // is outside.
  claim (result == :pass) == every number: Exact {
    if range.includes(number) { tolerance.includes(number) }
  }

  claim (result == :failed) == every number: Exact {
    if range.includes(number) { not tolerance.includes(number) }
  }

  // That goes for the numbers between the decimals too.
  claim every x: Fraction {
    if range.holds(x) {
      (if result == :pass { tolerance.holds(x) })
        and (if result == :failed { not tolerance.holds(x) })
    }
  } by {
    verdict_covers_fractions(x, range, tolerance)
  }

  if tolerance.low.is_at_most(range.low) and range.high.is_at_most(tolerance.high) { return :pass }
  overlaps = tolerance.low.is_at_most(range.high) and range.low.is_at_most(tolerance.high)
  if overlaps { :too_close } else { :failed }
}

// A range is shown with enough digits to give its width to 5, but no more than a float has.
const width_digits = 5
const float_digits = 17

// How many of the last digits go, unless the verdict needs them.
fn Range.spare_digits(self) -> Int {
  longest = max(@low.digit_count(), @high.digit_count())
  max(@size().digit_count() - width_digits, longest - float_digits)
}

// Rounds a range outward so that it's easy to read, but keeps any digits that the verdict rests on.
pub fn shortened(range: Range, tolerance: Range) -> Range {
  claim every number: Exact {
    if range.includes(number) { result.includes(number) }
  }

  claim judge(result, tolerance) == judge(range, tolerance)

  for dropped in reverse 1..=range.spare_digits() {
    rounded = Range { low: range.low.rounded_down(dropped), high: range.high.rounded_up(dropped) }
    if judge(rounded, tolerance) == judge(range, tolerance) { return rounded }
  }

  range
}

// What's shown of a result whose exact ends are within tolerance, though its bounds aren't.
pub fn shortened_to_pass(ends: Range, bounds: Range, tolerance: Range) -> Range {
  proved require ends.is_all_within(tolerance)
  claim ends.is_all_within(result), result.is_all_within(tolerance)
  claim if tolerance.has_end(ends.low) { result.low.value() == ends.low.value() }
  claim if tolerance.has_end(ends.high) { result.high.value() == ends.high.value() }

  spare = bounds.spare_digits()
  Range {
    low: passing_low(ends.low, bounds.low, tolerance, spare),
    high: passing_low(ends.high.negate(), bounds.high.negate(), tolerance.negate(), spare).negate(),
  }
}

// An end that's on a limit is shown as that limit. Any other is shown as its bound would be, or
// from its own digits if the bound is past the limit.
fn passing_low(end: Exact, bound: Exact, tolerance: Range, spare_digits: Int) -> Exact {
  proved require tolerance.includes(end)
  claim tolerance.low.value() <= result.value() <= end.value()
  claim if tolerance.has_end(end) { result.value() == end.value() }

  if end.is_at_most(tolerance.low) or tolerance.high.is_at_most(end) { return end }

  low = if tolerance.low.is_at_most(bound) and bound.is_at_most(end) { bound } else { end }
  for dropped in reverse 1..=spare_digits {
    rounded = low.rounded_down(dropped)
    if tolerance.low.is_at_most(rounded) { return rounded }
  }

  low
}
