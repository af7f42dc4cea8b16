// Compares a result's range with the tolerance. Both are exact, so no rounding can tip a verdict.
part proofs/verdict

import ./exact { Exact }
import ./fraction { Fraction }
import ./range { Range }

pub table Verdict | title: Str {
  pass            | "PASS"
  failed          | "FAIL"
  too_close       | "TOO CLOSE TO CALL"
}

pub fn judge(range: Range, tolerance: Range) -> Verdict {
  // It says pass exactly when the whole range is within tolerance, and fail exactly when all of it
  // is outside.
  claim (result == :pass) == every number: Exact {
    if range.includes(number) { tolerance.includes(number) }
  }

  claim (result == :failed) == every number: Exact {
    if range.includes(number) { not tolerance.includes(number) }
  }

  // That goes for the numbers between the decimals too.
  claim every x: Fraction {
    if range.holds(x) {
      (if result == :pass { tolerance.holds(x) })
        and (if result == :failed { not tolerance.holds(x) })
    }
  } by {
    verdict_covers_fractions(x, range, tolerance)
  }

  if tolerance.low.is_at_most(range.low) and range.high.is_at_most(tolerance.high) { return :pass }
  overlaps = tolerance.low.is_at_most(range.high) and range.low.is_at_most(tolerance.high)
  if overlaps { :too_close } else { :failed }
}

// A range is shown with enough digits to give its width to 5, but no more than a float has.
const width_digits = 5
const float_digits = 17

// How many of the last digits go, unless the verdict needs them.
fn spare_digits(range: Range) -> Int {
  longest = max(range.low.digit_count(), range.high.digit_count())
  max(range.width().digit_count() - width_digits, longest - float_digits)
}

// Rounds a range outward so that it's easy to read, but keeps any digits that the verdict rests on.
pub fn shortened(range: Range, tolerance: Range) -> Range {
  claim every number: Exact {
    if range.includes(number) { result.includes(number) }
  }

  claim judge(result, tolerance) == judge(range, tolerance)

  for dropped in reverse 1..=spare_digits(range) {
    rounded = Range { low: range.low.rounded_down(dropped), high: range.high.rounded_up(dropped) }
    if judge(rounded, tolerance) == judge(range, tolerance) { return rounded }
  }

  range
}

// What's shown of a result whose exact ends are within tolerance, though its bounds aren't.
pub fn shortened_to_pass(ends: Range, bounds: Range, tolerance: Range) -> Range {
  proved require ends.is_all_within(tolerance)
  claim ends.is_all_within(result), result.is_all_within(tolerance)
  claim if tolerance.has_end(ends.low) { result.low.value() == ends.low.value() }
  claim if tolerance.has_end(ends.high) { result.high.value() == ends.high.value() }

  spare = spare_digits(bounds)
  Range {
    low: shown_low_end(ends.low, bounds.low, tolerance, spare),
    high: shown_high_end(ends.high, bounds.high, tolerance, spare),
  }
}

// An end that's on a limit is shown as that limit. Any other is shown as its bound would be, or
// from its own digits if the bound is past the limit.
fn shown_low_end(end: Exact, bound: Exact, tolerance: Range, spare: Int) -> Exact {
  proved require tolerance.includes(end)
  claim tolerance.low.value() <= result.value() <= end.value()
  claim if tolerance.has_end(end) { result.value() == end.value() }

  if end.is_at_most(tolerance.low) or tolerance.high.is_at_most(end) { return end }

  low = if tolerance.low.is_at_most(bound) and bound.is_at_most(end) { bound } else { end }
  for dropped in reverse 1..=spare {
    rounded = low.rounded_down(dropped)
    if tolerance.low.is_at_most(rounded) { return rounded }
  }

  low
}

// The same rule, in a mirror.
fn shown_high_end(end: Exact, bound: Exact, tolerance: Range, spare: Int) -> Exact {
  proved require tolerance.includes(end)
  claim end.value() <= result.value() <= tolerance.high.value()
  claim if tolerance.has_end(end) { result.value() == end.value() }

  shown_low_end(end.negate(), bound.negate(), tolerance.negate(), spare).negate()
}
