// Picks the measurement that's most worth taking again. This is an estimate, and has no part in the
// bounds or the verdict.
import ./calibration { Calibration }
import ./exact { Exact }
import ./peak { Point, blur_at, highest_point }
import ./samples { checked_sample }
import ./search { Bounds }

// `gain` is the share of the result's range that would go if the measurement were known exactly.
pub data Advice { name: Text, gain: F64 }

// Gains are a tie if rounding could account for their difference, which is taken to be within these
// limits. The widest is a tenth of a percentage point.
const least_noise = 1e-9
const most_noise = 0.001

// How many steps of the formula all of the searches together may spend on splits.
const default_work = 8_000_000

// Pins each measurement to its middle in turn, and searches all of the others' ranges again, since
// the extremes may then be somewhere else. Returns none if no measurement narrows the result.
pub fn worth_retaking(
  calibration: Calibration,
  bounds: Bounds,
  work: Size = default_work,
) -> Advice? {
  // Every gain depends on the whole width, so that gets a quarter of the work.
  whole = width(calibration, bounds, work / 4)

  // A width that's below every float may be just the rounding of the last decimal places.
  whole_size = whole.size.float_below() else F64.max_value()
  if whole_size == 0.0 { return none }

  measurements = calibration.measurements
  used = calibration.formula.census().uses.keys().sorted()
  candidates = used.filter(index => measurements[index].range.can_narrow())

  var gains = List<F64>(), blur = whole.blur, retaken = copy calibration
  for index in candidates {
    retaken.measurements[index].range = measurements[index].range.pinned()
    remaining = width(retaken, bounds, work / 4 * 3 / candidates.size)
    retaken.measurements[index].range = measurements[index].range

    gains.push(1.0 - (remaining.size.share_of(whole.size) else F64.max_value()))
    blur = max(blur, remaining.blur)
  }

  best = try first_best(gains, noise: (blur / whole_size).clamp(least_noise, most_noise))
  Advice { name: measurements[candidates[best]].name, gain: gains[best] }
}

// The first gain that ties with the largest, of those that are more than noise.
fn first_best(gains: [F64], noise: F64) -> Size? {
  most = try gains.max()
  gains.find_where(gain => gain > noise and gain + noise >= most)
}

// From the lowest result that was found to the highest. Rounding may have hidden `blur` more.
type Width { size: Exact, blur: F64 }

fn width(calibration: Calibration, bounds: Bounds, work: Size) -> Width {
  formula = calibration.formula
  inputs = calibration.inputs()
  radius = bounds.seen.range().radius()
  highest = highest_point(formula, inputs, radius, work / 2)
  lowest = highest_point(:negate(formula), inputs, radius, work / 2)
  Width {
    size: result_at(highest, calibration, bounds)
      .subtract(result_at(lowest, calibration, bounds))
      .abs(),
    blur: blur_at(formula, inputs, highest) + blur_at(formula, inputs, lowest),
  }
}

// Works out a result without floats, and with a typed end or middle in place of a float beside it.
fn result_at(point: Point, calibration: Calibration, bounds: Bounds) -> Exact {
  typed = List.filled_by(point.size, i => {
    calibration.measurements[i].range.exact.nearest(Exact.of_float(point[i]))
  })

  checked_sample(calibration, typed, bounds.range.to_range())
}
