// Measures how wide a result's true range is, for the advice. It searches for the lowest and the
// highest result, and can then confirm that it hasn't missed much.
import ./calibration { Calibration }
import ./climb { furthest_result }
import ./confirm { never_goes_beyond }
import ./exact { Exact }
import ./formula { Formula }
import ./interval { Interval }
import ./peak { Values, blur_at, highest_peak }
import ./range { Range }
import ./rounding { BadPair, has_refused_a_pair }
import ./samples { checked_sample }
import ./search { Bounds }
import ./what_if { WhatIf }

// Floats are too coarse to steer the searches by if rounding could hide more than this share of a
// width, which is a tenth of a percentage point.
pub const most_blur = 0.001

// A width runs between real results, so it can only be too small. It keeps what it was measured
// on, so it can't be confirmed against anything else.
pub type Width {
  what_if: WhatIf,
  bounds: read Bounds,
  found: Range,            // from the lowest result that was found to the highest
  pub readonly blur: F64,  // how much more rounding may have hidden
  is_coarse: Bool,         // whether the search went on without floats
  spare_work: Size,        // what the search left, which may go on confirming it
}

// The width with every measurement's whole range.
pub fn Width.of(calibration: Calibration, bounds: Bounds, work: Size) -> Width {
  claim if succeeds { checked_sample never failed }
  claim if has_refused_a_pair() { fails BadPair }

  formula = calibration.formula
  what_if = WhatIf.unchanged(calibration)
  survey = Survey.of(what_if, bounds, work)
  rounding = rounding_at(formula, survey.highest) + rounding_at(formula, survey.lowest)
  blur = survey.blur + rounding

  sampled = survey.sampled()
  is_coarse = blur > most_blur * as_float(sampled.width())
  found = if is_coarse { survey.climbed(work) } else { sampled }
  Width { what_if, bounds, found, blur, is_coarse, spare_work: survey.spare_work }
}

// What remains when one measurement is pinned to its middle. The others' ranges are all searched
// again, since the extremes may then be somewhere else. It doesn't ask again whether floats are too
// coarse, since that takes calls to the C code.
pub fn Width.with_pinned(self, index: Size, work: Size) -> Width {
  claim if succeeds { checked_sample never failed }

  what_if = WhatIf.pinned(@what_if.calibration, index)
  survey = Survey.of(what_if, @bounds, work)
  found = if @is_coarse { survey.climbed(work) } else { survey.sampled() }
  Width {
    what_if,
    bounds: @bounds,
    found,
    blur: survey.blur,
    is_coarse: @is_coarse,
    spare_work: survey.spare_work,
  }
}

pub fn Width.exact(self) -> Exact { @found.width() }

pub fn Width.rough(self) -> F64 { as_float(@exact()) }

fn as_float(width: Exact) -> F64 { width.float_below() else F64.max_value() }

// Whether the true width is confirmed to be no more than `widest`.
pub fn Width.is_surely_within(self, widest: Exact) -> Bool {
  claim if succeeds { checked_sample never failed }

  if not @what_if.ranges().any(range => range.can_narrow()) { return true }
  limits = @bounds.range.to_range()
  leeway = widest.subtract(@exact()).multiply(Exact.of_float(0.5))
  never_goes_beyond(@what_if, limits, :upper, @found.high.add(leeway), @spare_work / 2)
    and never_goes_beyond(@what_if, limits, :lower, @found.low.subtract(leeway), @spare_work / 2)
}

// Whether it's confirmed that no more than a share of the true width goes, if this much remains.
pub fn Width.surely_loses_at_most(self, share: F64, remaining: Width) -> Bool {
  if share >= 1.0 { return true }
  @is_surely_within(remaining.exact().multiply(Exact.of_float(1.0 / (1.0 - share))))
}

// Where a search in floats puts the lowest and the highest result.
type Survey {
  what_if: read WhatIf,
  limits: Range,  // the bounds, which every sample is checked against
  lowest: Values,
  highest: Values,
  blur: F64,
  spare_work: Size,
}

fn Survey.of(what_if: WhatIf, bounds: Bounds, work: Size) -> Survey {
  formula = what_if.calibration.formula
  inputs = what_if.inputs()
  radius = bounds.seen.range().radius()
  peak = highest_peak(formula, inputs, radius, work / 2)
  valley = highest_peak(:negate(formula), inputs, radius, work / 2)
  blur = blur_at(formula, inputs, peak.values) + blur_at(formula, inputs, valley.values)
  Survey {
    what_if,
    limits: bounds.range.to_range(),
    lowest: valley.values,
    highest: peak.values,
    blur,
    spare_work: peak.spare_work + valley.spare_work,
  }
}

// The two results there, worked out without floats.
fn Survey.sampled(self) -> Range {
  Range.between(
    checked_sample(@what_if.calibration, @what_if.as_typed(@highest), @limits),
    checked_sample(@what_if.calibration, @what_if.as_typed(@lowest), @limits),
  )
}

// The two furthest results that a search without floats finds, starting from there.
fn Survey.climbed(self, work: Size) -> Range {
  high = furthest_result(@what_if, @limits, :upper, @what_if.as_typed(@highest), work / 2)
  low = furthest_result(@what_if, @limits, :lower, @what_if.as_typed(@lowest), work / 2)
  Range.between(low, high)
}

// How much the rounding inside the formula could move its result at these values.
fn rounding_at(formula: Formula, values: Values) -> F64 {
  range = formula.range_over(values.map(Interval.at))
  range.high - range.low
}
