// Picks the measurement that's most worth taking again. This is an estimate, and has no part in the
// bounds or the verdict.
import ./calibration { Calibration }
import ./climb { furthest_result }
import ./exact { Exact }
import ./formula { Formula }
import ./interval { Interval }
import ./peak { Point, blur_at, highest_point }
import ./rounding { BadPair, has_refused_a_pair }
import ./samples { checked_sample }
import ./search { Bounds }

// `gain` is the share of the result's range that would go if the measurement were known exactly.
pub data Advice { name: Text, gain: F64 }

// Gains are a tie if rounding could account for their difference, which is taken to be within these
// limits. The widest is a tenth of a percentage point.
const least_noise = 1e-9
const most_noise = 0.001

// How many steps of the formula all of the searches together may spend on splits.
const default_work = 8_000_000

// Pins each measurement to its middle in turn, and searches all of the others' ranges again, since
// the extremes may then be somewhere else. Returns none if no measurement narrows the result.
pub fn worth_retaking(
  calibration: Calibration,
  bounds: Bounds,
  work: Size = default_work,
) -> Advice? {
  claim if succeeds { checked_sample never failed }
  claim if has_refused_a_pair() { fails BadPair }

  // Every gain depends on the whole width, so that gets a quarter of the work.
  whole = width(calibration, bounds, work / 4)

  // A width that's below every float may be just the rounding of the last decimal places.
  whole_size = rough_size(whole.size)
  if whole_size == 0.0 { return none }

  measurements = calibration.measurements
  positions = List.filled_by(measurements.size, index => index)
  candidates = positions.filter(index => measurements[index].range.can_narrow())

  var gains = List<F64>(), blur = whole.blur, retaken = copy calibration
  for index in candidates {
    retaken.measurements[index].range = measurements[index].range.pinned()
    remaining = width(retaken, bounds, work / 4 * 3 / candidates.size, whole.is_coarse)
    retaken.measurements[index].range = measurements[index].range

    gains.push(1.0 - (remaining.size.share_of(whole.size) else F64.max_value()))
    blur = max(blur, remaining.blur)
  }

  best = try first_best(gains, noise: (blur / whole_size).clamp(least_noise, most_noise))
  Advice { name: measurements[candidates[best]].name, gain: gains[best] }
}

// The first gain that ties with the largest, of those that are more than noise.
fn first_best(gains: [F64], noise: F64) -> Size? {
  most = try gains.max()
  gains.find_where(gain => gain > noise and gain + noise >= most)
}

// From the lowest result that was found to the highest. Rounding may have hidden `blur` more.
// If that's too much for floats to steer the searches by, it `is_coarse`.
type Width { size: Exact, blur: F64, is_coarse: Bool }

// Finds out whether floats are too coarse, unless it's told, since that takes calls to the C code.
fn width(calibration: Calibration, bounds: Bounds, work: Size, is_coarse: Bool? = none) -> Width {
  formula = calibration.formula
  inputs = calibration.inputs()
  radius = bounds.seen.range().radius()
  highest = highest_point(formula, inputs, radius, work / 2)
  lowest = highest_point(:negate(formula), inputs, radius, work / 2)
  var blur = blur_at(formula, inputs, highest) + blur_at(formula, inputs, lowest)
  if is_coarse is none {
    blur += rounding_at(formula, highest) + rounding_at(formula, lowest)
  }

  limits = bounds.range.to_range()
  (top, bottom) = (calibration.as_typed(highest), calibration.as_typed(lowest))
  size = checked_sample(calibration, top, limits)
    .subtract(checked_sample(calibration, bottom, limits))
    .abs()
  if not (is_coarse else (blur > most_noise * rough_size(size))) {
    return Width { size, blur, is_coarse: false }
  }

  high = furthest_result(calibration, limits, :upper, top, work / 2)
  low = furthest_result(calibration, limits, :lower, bottom, work / 2)
  Width { size: high.subtract(low).abs(), blur, is_coarse: true }
}

// How much the rounding inside the formula could move its result at one point.
fn rounding_at(formula: Formula, point: Point) -> F64 {
  range = formula.range_over(point.map(Interval.at))
  range.high - range.low
}

fn rough_size(size: Exact) -> F64 { size.float_below() else F64.max_value() }
