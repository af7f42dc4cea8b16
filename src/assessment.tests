import ./helpers { calibration_in }
import ./rounding { BadPair, Operation, Pair, Rounding }

// The real C code, except that one call's pair comes back out of order.
type OneBadPair { bad_call: Int = -1, calls_made: Int = 0 }

fn OneBadPair.pass_on(edit self, pair: Pair) -> Pair {
  @calls_made += 1
  if @calls_made == @bad_call { Pair { down: pair.up + 1.0, up: pair.down } } else { pair }
}

OneBadPair is Rounding {
  fn calculate(edit self, operation: Operation, left: F64, right: F64) -> Pair {
    @pass_on(Rounding.calculate(operation, left, right))
  }

  fn square_root(edit self, operand: F64) -> Pair { @pass_on(Rounding.square_root(operand)) }
}

// Spoils each of the calls that assessing this formula makes, in turn.
fn expect_every_bad_pair_is_caught(formula: Str) {
  read = calibration_in("formula: {formula}\ntolerance: 0 to 1e9\nx = 0 to 1\ny = 0 to 1e5")
  var sound = OneBadPair {}
  with Rounding = edit sound {
    _ = assess(read) catch _ {}
  }

  expect sound.calls_made > 0
  for bad_call in 1..=sound.calls_made {
    with Rounding = OneBadPair { bad_call } { expect assess(read) fails BadPair { .. } }
  }
}

test "a pair that's out of order is an error, whichever stage asked for it" {
  // This has a divisor to clear, extremes to look for and bounds to tighten.
  expect_every_bad_pair_is_caught("sqrt(y) + 1 / (x * x - x + 1)")
}

test "a pair that's out of order is an error, even while it looks for a divisor to name" {
  expect_every_bad_pair_is_caught("sqrt(x - 1) + 1 / (x * x - x + 1)")
}

fn shown(formula: Str, x: Str, tolerance: Str) -> Text {
  made = assess(calibration_in("formula: {formula}\ntolerance: {tolerance}\nx = {x}"))
  "{made.verdict.name}: {made.range}"
}

test shown {
  // An end on a limit has all of that limit's digits.
  "x", "0.1234567890123456789012", "0 to 0.1234567890123456789012" =>
    "pass: 0.1234567890123456789012 to 0.1234567890123456789012"
  "x", "0.1", "0.1"                                      => "pass: 0.1 to 0.1"
  "x^3", "-0.1 to 0.3", "-0.001 to 0.027"                => "pass: -0.001 to 0.027"

  // The other end gets more digits only if it needs them.
  "x", "0.03 to 0.05", "0.029999 to 0.05"                => "pass: 0.029999 to 0.05"
  "x", "0.03 to 0.05", "0.0299995 to 0.05"               => "pass: 0.0299999 to 0.05"
  "-x", "0.03 to 0.05", "-0.05 to -0.0299995"            => "pass: -0.05 to -0.0299999"
  "1 / x", "3 to 10", "0.1 to 0.33333333333333333333334" => "pass: 0.1 to 0.33333333333333333333334"

  // These are inside or outside by less than floats can tell.
  "x", "0.1 to 0.3", "0.09999999999999999999999 to 1"    => "pass: 0.1 to 0.30001"
  "x + 1e20 - 1e20", "0.1 to 0.3", "0.05 to 0.3"         => "pass: 0.1 to 0.3"
  "x", "0.1 to 0.3", "0.10000000000000000000001 to 1"    => "too_close: 0.09999 to 0.30001"
  "1 / x", "3 to 10", "0.1 to 0.33333333333333333333333" => "too_close: 0.09999 to 0.33334"

  // These go by their bounds alone.
  "x * x", "0.1 to 0.3", "0.01 to 0.09"                  => "too_close: 0.009999 to 0.090001"
  "sqrt(x)", "0.01 to 0.09", "0.1 to 0.3"                => "too_close: 0.09999 to 0.30001"
  "x^1000000000 + 0.1", "0 to 0.5", "0.1 to 1"           => "too_close: 0.09999999999999999 to 0.10000000000000002"
}
