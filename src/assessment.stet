// Takes a calibration to its verdict.
import ./advice { Advice, Retake, worth_retaking }
import ./calibration { Calibration }
import ./exact { Exact, float_units }
import ./exact_range { exact_range }
import ./formula { Truth, Undefined, is_inside }
import ./fraction
import ./interval { Interval }
import ./range { Range }
import ./rounding { BadPair, Overflow, has_rounded_outward }
import ./samples { check_samples }
import ./search { Bounds, tighten }
import ./verdict { Verdict, judge, shortened, shortened_to_pass }

pub type Assessment {
  pub readonly range: Range,
  pub readonly tolerance: Range,
  pub readonly verdict: Verdict,
  bounds: Bounds,
  retake: Retake,
  unused_names: List<Text>,
}
  // The verdict is about the very range that's shown.
  claim @verdict == judge(@range, @tolerance)

pub fn assess(calibration: Calibration) -> Assessment {
  claim if succeeds { result.tolerance == calibration.tolerance.exact }

  // Wherever the measurements are in the ranges that were typed, there's a true answer, and it's in
  // the range that's shown.
  claim every truth: Truth {
    if succeeds and has_rounded_outward() and calibration.allows(truth) {
      calibration.formula.true_value(truth) is some(answer) and result.range.holds(answer)
    }
  }

  // It never passes if the true answer is out of tolerance, and never fails if that's within it.
  claim every truth: Truth {
    if succeeds and has_rounded_outward() and calibration.allows(truth) {
      calibration.formula.true_value(truth) is some(answer)
        and result.verdict
          != if calibration.tolerance.exact.holds(answer) { :failed } else { :pass }
    }
  }

  // If the formula has no answer for some of the values, it says why and gives no verdict.
  claim every truth: Truth {
    if has_rounded_outward()
        and calibration.allows(truth)
        and calibration.formula.true_value(truth) is none {
      fails Undefined or fails Overflow or fails BadPair
    }
  }

  // What it calls a divisor is one of this formula's, and likewise a square root's operand.
  claim if fails Undefined { risk, operand, .. } { calibration.formula.runs_risk(risk, operand) }

  // The bounds hold the formula's result in floats, wherever the measurements are in their ranges.
  claim if succeeds {
    every values: List<F64> {
      if is_inside(values, calibration.inputs()) {
        result.bounds.range.includes(calibration.formula.float_value(values))
      }
    }
  }

  // The range that's shown is the bounds, shortened, unless a result that they can't call passes.
  claim if succeeds {
    bounds = result.bounds.range.to_range()
    if judge(bounds, result.tolerance) != :too_close or result.verdict != :pass {
      result.range == shortened(bounds, result.tolerance)
        and result.range.includes(bounds.low)
        and result.range.includes(bounds.high)
    }
  }

  // Such a result passes if its exact ends are within tolerance, and one that's on a limit is shown
  // as that limit.
  claim if succeeds and judge(result.bounds.range.to_range(), result.tolerance) == :too_close {
    passes_by_its_ends(calibration, result.range)
  }

  // If it may be too close to call only because the bounds are loose, it says that it stopped
  // early.
  claim if succeeds and result.verdict == :too_close {
    if result.bounds.may_hide_a_verdict(calibration.tolerance.floats) { result.has_stopped_early() }
  }

  // There's no verdict unless this calibration's samples were checked against these very bounds.
  claim if succeeds {
    any check_samples(sampled, held_to) returned _ {
      identical(sampled, calibration)
        and held_to.low.value() == float_units(result.bounds.range.low)
        and held_to.high.value() == float_units(result.bounds.range.high)
    }
  }

  // Nor is there one if any sample strayed, even among those that the advice takes.
  claim if succeeds { samples.checked_sample never failed }

  // A pair that's refused ends the run as an error, whichever stage asked for it.
  claim if rounding.has_refused_a_pair() { fails BadPair }

  bounds = tighten(calibration.formula, calibration.inputs(), calibration.tolerance.floats)
  check_samples(calibration, bounds.range.to_range())

  tolerance = calibration.tolerance.exact
  range = shown_range(calibration, bounds.range)
  retake = worth_retaking(calibration, bounds)
  Assessment {
    range,
    tolerance,
    verdict: judge(range, tolerance),
    bounds,
    retake,
    unused_names: calibration.unused_names,
  }
}

// Rounding can take the bounds past a limit that the result only reaches, so its exact ends get the
// last word on a pass.
fn shown_range(calibration: Calibration, floats: Interval) -> Range {
  claim every truth: Truth {
    if calibration.allows(truth)
        and calibration.formula.true_value(truth) is some(answer)
        and floats.holds(answer) {
      result.holds(answer)
    }
  } by {
    if calibration.formula.true_value(truth) is some(answer) {
      // What's shown holds either the bounds or the exact ends, and each of those holds the answer.
      if floats.to_range().is_all_within(result) {
        interval.shown_range_holds(answer, floats, result)
      } else if exact_range(calibration) is some(ends) {
        fraction.wider_ends_hold(answer, ends.ends(), result.ends())
      }
    }
  }

  (bounds, tolerance) = (floats.to_range(), calibration.tolerance.exact)
  if judge(bounds, tolerance) == :too_close
      and exact_range(calibration) is some(ends)
      and judge(ends, tolerance) == :pass {
    return shortened_to_pass(ends, bounds, tolerance)
  }

  shortened(bounds, tolerance)
}

spec fn passes_by_its_ends(calibration: Calibration, shown: Range) -> Bool {
  tolerance = calibration.tolerance.exact
  if exact_range(calibration) is some(ends) and ends.is_all_within(tolerance) {
    shown.is_all_within(tolerance)
      and (if tolerance.has_end(ends.low) { shown.low.value() == ends.low.value() })
      and (if tolerance.has_end(ends.high) { shown.high.value() == ends.high.value() })
  }
}

// Even tight bounds may be all that stands in the way of a pass or a fail.
fn Assessment.has_stopped_early(self) -> Bool {
  not @bounds.is_tight or (@verdict == :too_close and not @bounds.is_settled)
}

const best_guess = "that advice is a best guess, since its search wasn't complete"
const stopped_early = ", and stopped early: the true range may be narrower"

pub fn Assessment.report(self) -> Text {
  claim result.starts_with(
    "{title_for(@range, @tolerance)}\n"
      + "Result:     {@range.low} to {@range.high}\n"
      + "Tolerance:  {@tolerance.low} to {@tolerance.high}\n"
  )

  // The caution comes directly after the advice, exactly when that isn't sure. The splits are next,
  // and their line says whether it stopped early.
  claim result.starts_with(
    "{@verdict.title}\nResult:     {@range}\nTolerance:  {@tolerance}\n"
      + "Retake:     {describe(@retake.advice)}\n"
      + (if @retake.is_sure { "" } else { "Caution:    {best_guess}\n" })
      + "Splits:     {@bounds.splits}{if @has_stopped_early() { stopped_early } else { "" }}\n"
  )

  caution = if @retake.is_sure { "" } else { "\nCaution:    {best_guess}" }
  caveat = if @has_stopped_early() { stopped_early } else { "" }
  unused = if @unused_names.is_empty() { "" } else { "Not used:   {@unused_names.join(", ")}\n" }
  """
    {@verdict.title}
    Result:     {@range}
    Tolerance:  {@tolerance}
    Retake:     {describe(@retake.advice)}{caution}
    Splits:     {@bounds.splits}{caveat}
    {unused}
    """
}

spec fn title_for(range: Range, tolerance: Range) -> Str {
  if range.is_all_within(tolerance) { return "PASS" }
  if range.is_all_outside(tolerance) { "FAIL" } else { "TOO CLOSE TO CALL" }
}

fn describe(advice: Advice?) -> Text {
  chosen = advice else return "nothing, since no one measurement would narrow the result"
  percent = chosen.percent().to_fixed(0)
  "{chosen.name} (knowing it exactly would narrow the result by about {percent}%)"
}
