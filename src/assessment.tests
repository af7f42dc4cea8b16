import ./helpers { calibration_in }
import ./rounding { BadPair, Operation, Pair, Rounding }

// The real C code, except that one call's pair comes back out of order.
type OneBadPair { bad_call: Int = -1, calls_made: Int = 0 }

fn OneBadPair.pass_on(edit self, pair: Pair) -> Pair {
  @calls_made += 1
  if @calls_made == @bad_call { Pair { down: pair.up + 1.0, up: pair.down } } else { pair }
}

OneBadPair is Rounding {
  fn calculate(edit self, operation: Operation, left: F64, right: F64) -> Pair {
    @pass_on(Rounding.calculate(operation, left, right))
  }

  fn square_root(edit self, operand: F64) -> Pair { @pass_on(Rounding.square_root(operand)) }
}

// Spoils each of the calls that assessing this formula makes, in turn.
fn expect_every_bad_pair_is_caught(formula: Str) {
  read = calibration_in("formula: {formula}\ntolerance: 0 to 1e9\nx = 0 to 1\ny = 0 to 1e5")
  var sound = OneBadPair {}
  with Rounding = edit sound {
    _ = assess(read) catch _ {}
  }

  expect sound.calls_made > 0
  for bad_call in 1..=sound.calls_made {
    with Rounding = OneBadPair { bad_call } { expect assess(read) fails BadPair { .. } }
  }
}

test "a pair that's out of order is an error, whichever stage asked for it" {
  // This has a divisor to clear, extremes to look for and bounds to tighten.
  expect_every_bad_pair_is_caught("sqrt(y) + 1 / (x * x - x + 1)")
}

test "a pair that's out of order is an error, even while it looks for a divisor to name" {
  expect_every_bad_pair_is_caught("sqrt(x - 1) + 1 / (x * x - x + 1)")
}
