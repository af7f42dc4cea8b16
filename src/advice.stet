// Picks the measurement that's most worth taking again. This is an estimate, and has no part in the
// bounds or the verdict.
import ./calibration { Calibration }
import ./climb { furthest_result }
import ./confirm { never_goes_beyond }
import ./exact { Exact }
import ./formula { Formula }
import ./interval { Interval }
import ./peak { Values, blur_at, highest_peak }
import ./range { Range }
import ./rounding { BadPair, has_refused_a_pair }
import ./samples { checked_sample }
import ./search { Bounds }
import ./what_if { WhatIf }

// `gain` is the share of the result's range that would go if the measurement were known exactly.
pub data Advice { name: Text, gain: F64 }

// The percentage that's shown.
pub fn Advice.percent(self) -> F64 { (100.0 * @gain).round() }

// There's no advice if no measurement narrows the result. Unless it `is_sure`, either is a guess.
pub data Retake { advice: Advice?, is_sure: Bool }

// How far from the truth a sure gain may be, which is one percentage point.
const max_error = 0.01

const smallest_float = 5e-324

// Gains are a tie if rounding could account for their difference, which is taken to be within these
// limits. The widest is a tenth of a percentage point.
const least_noise = 1e-9
const most_noise = 0.001

// How many steps of the formula all of the searches together may spend on splits. What a
// search leaves may go on confirming it.
const default_work = 8_000_000

// Pins each measurement to its middle in turn, and searches all of the others' ranges again, since
// the extremes may then be somewhere else.
pub fn worth_retaking(
  calibration: Calibration,
  bounds: Bounds,
  work: Size = default_work,
) -> Retake {
  claim if succeeds { checked_sample never failed }
  claim if has_refused_a_pair() { fails BadPair }

  // Every gain depends on the whole width, so that gets a quarter of the work.
  unchanged = WhatIf.unchanged(calibration)
  whole = width(unchanged, bounds, work / 4)

  // A width that's below every float may be just the rounding of the last decimal places.
  whole_size = rough_size(whole.size())
  if whole_size == 0.0 {
    is_sure = whole.is_surely_within(Exact.of_float(smallest_float), unchanged, bounds)
    return Retake { advice: none, is_sure }
  }

  measurements = calibration.measurements
  positions = List.filled_by(measurements.size, index => index)
  candidates = positions.filter(index => measurements[index].range.can_narrow())

  var widths = List<Width>(), blur = whole.blur
  for index in candidates {
    retaken = WhatIf.pinned(calibration, index)
    remaining = width(retaken, bounds, work / 4 * 3 / candidates.size, whole.is_coarse)
    blur = max(blur, remaining.blur)
    widths.push(remaining)
  }

  gains = widths.map(left => 1.0 - (left.size().share_of(whole.size()) else F64.max_value()))
  top = gains.find_max_by(gain => gain) else panic("only a measurement can give the result a width")

  // Each width is between real results, so it can only be too small. That makes a gain more than it
  // seems only if the whole is wider, and less only if what remains is.
  best = first_best(gains, noise: (blur / whole_size).clamp(least_noise, most_noise)) else {
    is_sure = whole.surely_loses_at_most(max_error, widths[top], unchanged, bounds)
    return Retake { advice: none, is_sure }
  }

  named = measurements[candidates[best]]
  advice = Advice { name: named.name, gain: gains[best] }
  retaken = WhatIf.pinned(calibration, candidates[best])

  // Its true gain has to be near the percentage that's shown, and not far below any other's.
  shown = advice.percent() / 100.0
  least_gain = max(shown, gains[top]) - max_error
  most_remaining = whole.size().multiply(Exact.of_float(1.0 - least_gain))
  is_sure = whole.surely_loses_at_most(shown + max_error, widths[best], unchanged, bounds)
    and widths[best].is_surely_within(most_remaining, retaken, bounds)
  Retake { advice, is_sure }
}

// The first gain that ties with the largest, of those that are more than noise.
fn first_best(gains: [F64], noise: F64) -> Size? {
  most = try gains.max()
  gains.find_where(gain => gain > noise and gain + noise >= most)
}

// From the lowest result that was found to the highest. Rounding may have hidden `blur` more.
// If that's too much for floats to steer the searches by, it `is_coarse`.
type Width { found: Range, blur: F64, is_coarse: Bool, spare_work: Size }

fn Width.size(self) -> Exact { @found.width() }

// Whether the calibration's true width is confirmed to be no more than `widest`.
fn Width.is_surely_within(self, widest: Exact, what_if: WhatIf, bounds: Bounds) -> Bool {
  if not what_if.ranges().any(range => range.can_narrow()) { return true }
  limits = bounds.range.to_range()
  leeway = widest.subtract(@size()).multiply(Exact.of_float(0.5))
  never_goes_beyond(what_if, limits, :upper, @found.high.add(leeway), @spare_work / 2)
    and never_goes_beyond(what_if, limits, :lower, @found.low.subtract(leeway), @spare_work / 2)
}

// Whether it's confirmed that no more than a share of the true width goes, if this much remains.
fn Width.surely_loses_at_most(
  self,
  share: F64,
  remaining: Width,
  what_if: WhatIf,
  bounds: Bounds,
) -> Bool {
  if share >= 1.0 { return true }
  widest = remaining.size().multiply(Exact.of_float(1.0 / (1.0 - share)))
  @is_surely_within(widest, what_if, bounds)
}

// Finds out whether floats are too coarse, unless it's told, since that takes calls to the C code.
fn width(what_if: WhatIf, bounds: Bounds, work: Size, is_coarse: Bool? = none) -> Width {
  formula = what_if.calibration.formula
  inputs = what_if.inputs()
  radius = bounds.seen.range().radius()
  peak = highest_peak(formula, inputs, radius, work / 2)
  valley = highest_peak(:negate(formula), inputs, radius, work / 2)
  (highest, lowest) = (peak.values, valley.values)
  spare_work = peak.spare_work + valley.spare_work
  var blur = blur_at(formula, inputs, highest) + blur_at(formula, inputs, lowest)
  if is_coarse is none {
    blur += rounding_at(formula, highest) + rounding_at(formula, lowest)
  }

  limits = bounds.range.to_range()
  (top, bottom) = (what_if.as_typed(highest), what_if.as_typed(lowest))
  found = Range.between(
    checked_sample(what_if.calibration, top, limits),
    checked_sample(what_if.calibration, bottom, limits),
  )

  if not (is_coarse else (blur > most_noise * rough_size(found.width()))) {
    return Width { found, blur, is_coarse: false, spare_work }
  }

  high = furthest_result(what_if, limits, :upper, top, work / 2)
  low = furthest_result(what_if, limits, :lower, bottom, work / 2)
  Width { found: Range.between(low, high), blur, is_coarse: true, spare_work }
}

// How much the rounding inside the formula could move its result at these values.
fn rounding_at(formula: Formula, values: Values) -> F64 {
  range = formula.range_over(values.map(Interval.at))
  range.high - range.low
}

fn rough_size(size: Exact) -> F64 { size.float_below() else F64.max_value() }
