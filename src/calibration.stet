// A calibration as every stage works on it, once lines.stet has read it and plan.stet has put it
// together.
import ./exact { Exact, NumberError }
import ./formula { Formula, Truth }
import ./interval { Interval }
import ./range { Range }

// A range as it was typed, and the floats around it.
pub type Given { pub readonly exact: Range, pub readonly floats: Interval }
  claim @floats.encloses(@exact.low, @exact.high)

// Returns none if an end is too large for a float.
pub fn Given.new(take exact: Range) -> Given? {
  claim if result is some(given) { identical(given.exact, exact) }

  floats = try Interval.around(exact)
  Given { exact, floats }
}

// Narrows the range to its exact middle.
pub fn Given.pinned(self) -> Given {
  middle = @exact.low.add(@exact.high).multiply(Exact.of_float(0.5))
  Given.new(Range { low: middle, high: middle }) else panic("both ends are within the floats")
}

pub fn Given.can_narrow(self) -> Bool { @exact.low != @exact.high }

// Moves both ends outward. The amount is none if it had too many decimal places.
pub fn Given.widened(self, amount: Exact?) -> Given {
  claim if succeeds {
    amount is some(margin)
      and result.exact.low.value() == @exact.low.value() - margin.value()
      and result.exact.high.value() == @exact.high.value() + margin.value()
  }

  margin = amount else fail NumberError.too_fine
  exact = Range { low: @exact.low.subtract(margin), high: @exact.high.add(margin) }
  Given.new(exact) else fail NumberError.too_large
}

pub data Measurement { name: Text, range: Given }

pub data Calibration {
  formula: Formula,
  tolerance: Given,
  measurements: List<Measurement>,  // those that the formula uses, in the order of the file
  unused_names: List<Text>,         // those that nothing uses, which may be a sign of a slip
}

pub data TestPoint { label: Text, calibration: Calibration }

// Whether each measurement is in its range, exactly as that was typed.
pub spec fn Calibration.allows(self, truth: Truth) -> Bool {
  truth.values.size == @measurements.size
    and every i, measurement in @measurements { measurement.range.exact.holds(truth.values[i]) }
}

pub fn Calibration.inputs(self) -> List<Interval> {
  claim every truth: Truth {
    if @allows(truth) { truth.is_in(result) }
  } by {
    prove every i, measurement in @measurements {
      measurement.range.floats.holds(truth.values[i])
    } by {
      given = measurement.range
      interval.range_is_held(truth.values[i], given.exact.low, given.exact.high, given.floats)
    }
  }

  @measurements.map(measurement => measurement.range.floats)
}
