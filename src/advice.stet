// Picks the measurement that's most worth taking again. This is an estimate, and has no part in the
// bounds or the verdict.
import ./calibration { Calibration }
import ./exact { Exact }
import ./extremes { Side }
import ./formula { Formula }
import ./peak { highest_point }
import ./samples { checked_sample }
import ./search { Bounds }

// `gain` is the share of the result's range that would go if the measurement were known exactly.
pub data Advice { name: Text, gain: F64 }

// Gains that differ by less than this are a tie, which goes to the measurement that's listed first.
const rounding_noise = 1e-9

// How many steps of the formula all of the searches together may spend on splits.
const default_work = 8_000_000

// Pins each measurement to its middle in turn, and searches all of the others' ranges again, since
// the extremes may then be somewhere else. Returns none if no measurement narrows the result.
pub fn worth_retaking(
  calibration: Calibration,
  bounds: Bounds,
  work: Size = default_work,
) -> Advice? {
  // Every gain depends on the whole width, so that gets a quarter of the work.
  whole = width(calibration, bounds, work / 4)

  // A width that's below every float may be just the rounding of the last decimal places.
  if whole.float_below() == 0.0 { return none }

  used = calibration.formula.census().uses.keys().sorted()
  var best: Advice? = none, retaken = copy calibration
  for index in used {
    measurement = calibration.measurements[index]
    retaken.measurements[index].range = measurement.range.pinned()
    remaining = width(retaken, bounds, work / 4 * 3 / used.size)
    retaken.measurements[index].range = measurement.range
    if whole.is_at_most(remaining) { continue }

    gain = 1.0 - (remaining.share_of(whole) else panic("it's less than the whole"))
    if gain > (best?.gain else 0.0) + rounding_noise {
      best = Advice { name: measurement.name, gain }
    }
  }

  best
}

fn width(calibration: Calibration, bounds: Bounds, work: Size) -> Exact {
  highest = extreme(calibration, :upper, bounds, work / 2)
  highest.subtract(extreme(calibration, :lower, bounds, work / 2)).abs()
}

// The furthest result that can be found on one side. Floats find where it is, but it's worked out
// from the typed ranges, so that rounding can't break a tie or pass for a gain.
fn extreme(calibration: Calibration, side: Side, bounds: Bounds, work: Size) -> Exact {
  goal: Formula = match side {
    :lower => :negate(calibration.formula)
    :upper => calibration.formula
  }

  floats = highest_point(goal, calibration.inputs(), bounds.seen.range().radius(), work)
  point = List.filled_by(floats.size, i => {
    calibration.measurements[i].range.exact.nearest(Exact.of_float(floats[i]))
  })

  checked_sample(calibration, point, bounds.range.to_range())
}
