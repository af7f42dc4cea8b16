// Picks the measurement that's most worth taking again. This is an estimate, and has no part in the
// bounds or the verdict.
import ./calibration { Calibration }
import ./extremes { Extremes }
import ./pieces { Piece, hull, with_input }

// `gain` is the share of the result's range that would go if the measurement were known exactly.
pub data Advice { name: Text, gain: F64 }

// Gains that differ by less than this are a tie, which goes to the measurement that's listed first.
const rounding_noise = 1e-9

// Pins each measurement to its middle in turn, and sees how far the extremes move in. Returns none
// if no measurement moves them.
pub fn worth_retaking(calibration: Calibration, seen: Extremes) -> Advice? {
  radius = seen.range().radius()
  if radius == 0.0 { return none }

  var best: Advice? = none
  for index, measurement in calibration.measurements {
    pinned = measurement.range.floats.pinned()
    lowest = Piece.new(calibration.formula, with_input(seen.lowest.inputs, index, pinned))
    highest = Piece.new(calibration.formula, with_input(seen.highest.inputs, index, pinned))
    gain = 1.0 - hull([lowest, highest]).radius() / radius
    if gain > (best?.gain else 0.0) + rounding_noise {
      best = Advice { name: measurement.name, gain }
    }
  }

  best
}
