// Checks the bounds against results that are worked out with neither floats nor the C code.
//
// Each step of a sample is rounded to 1074 decimal places. Every float is exact at that precision,
// so this rounding can't cross a correct bound, and the check needs no allowance for error.
import random
import ./calibration { Calibration }
import ./exact { Exact }
import ./formula { Formula }
import ./interval { Exponent }
import ./range { Range }

const sample_count = 128

// A step of the formula without floats counts as this many steps of work.
pub const exact_step_cost = 50

// The formula has no result within the bounds for these values of the measurements.
pub data StraySample { values: Text }

pub fn check_samples(calibration: Calibration, bounds: Range) {
  // It returns only if 128 samples of this calibration were all within these bounds.
  claim if succeeds {
    checked_sample.calls.size == 128 and checked_sample never failed
  }

  claim before checked_sample(sampled, _, held_to) {
    identical(sampled, calibration) and held_to == bounds
  }

  var rng = random.new(1)
  for number in 0..sample_count {
    // Half of the samples are at corners, where the extremes usually are.
    values = calibration.measurements.map(measurement => {
      range = measurement.range.exact
      share = if number % 2 == 0 { F64(rng.below(2)) } else { rng.float() }
      range.low.add(range.high.subtract(range.low).multiply(Exact.of_float(share)))
    })

    _ = checked_sample(calibration, values, bounds)
  }
}

// Returns the result for one value of each measurement, or fails if it isn't within the bounds.
pub fn checked_sample(calibration: Calibration, values: [Exact], bounds: Range) -> Exact {
  claim if exact_value(calibration.formula, values) returns sample {
    succeeds == (sample is some(value) and bounds.includes(value))
  }

  if exact_value(calibration.formula, values) is some(value)
      and bounds.low.is_at_most(value)
      and value.is_at_most(bounds.high) {
    return value
  }

  fail StraySample { values: describe(calibration, values) }
}

fn describe(calibration: Calibration, values: [Exact]) -> Text {
  List.filled_by(values.size, i => "{calibration.measurements[i].name} = {values[i]}").join(", ")
}

// Returns none if a divisor is zero, or a square root's operand is negative.
fn exact_value(formula: Formula, values: [Exact]) -> Exact? {
  match formula {
    :number(number) => number.exact
    :measurement(index) => values[index]
    :negate(inner) => (try exact_value(inner, values)).negate()
    :abs(inner) => (try exact_value(inner, values)).abs()
    :square_root(operand) => (try exact_value(operand.formula, values)).square_root()
    :power(base, exponent) => exact_power(try exact_value(base, values), exponent)
    :add(a, b) => (try exact_value(a, values)).add(try exact_value(b, values))
    :subtract(a, b) => (try exact_value(a, values)).subtract(try exact_value(b, values))
    :multiply(a, b) => (try exact_value(a, values)).multiply(try exact_value(b, values))
    :divide(a, b) => (try exact_value(a, values)).divide(try exact_value(b.formula, values))
  }
}

fn exact_power(base: Exact, exponent: Exponent) -> Exact {
  if exponent == 1 { return copy base }
  half = exact_power(base, exponent / 2)
  square = half.multiply(half)
  if exponent % 2 == 0 { square } else { square.multiply(base) }
}
