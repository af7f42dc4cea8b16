// These tests call the real C code, except where `answer_next` sets its result.
import random

test "a result that the machine can't hold is rounded both ways" {
  expect add(1.0, 1e-30) == Pair { down: 1.0, up: 1.0000000000000002 }
  expect subtract(1.0, 1e-30) == Pair { down: 0.9999999999999999, up: 1.0 }
  expect multiply(0.1, 3.0) == Pair { down: 0.3, up: 0.30000000000000004 }
  expect divide(1.0, 3.0) == Pair { down: 0.3333333333333333, up: 0.33333333333333337 }
  expect divide(-1.0, 3.0) == Pair { down: -0.33333333333333337, up: -0.3333333333333333 }
  expect square_root(2.0) == Pair { down: 1.414213562373095, up: 1.4142135623730951 }
}

test "a result that it can hold isn't widened" {
  expect add(0.5, 0.25) == Pair { down: 0.75, up: 0.75 }
  expect divide(3.0, 4.0) == Pair { down: 0.75, up: 0.75 }
  expect square_root(9.0) == Pair { down: 3.0, up: 3.0 }
}

test "a result that's too small isn't taken for zero" {
  expect multiply(1e-300, 1e-300) == Pair { down: 0.0, up: F64.from_bits(1) }
}

test "a result that's too large is an overflow" {
  expect multiply(1e300, each(1e300, -1e300)) fails Overflow {}
  expect add(F64.max_value(), 1.0) fails Overflow {}
}

test "a pair that's out of order, or that misses the result, is refused" {
  Rounding.calculate.answer_next(
    each(
      Pair { down: 3.1, up: 2.9 },
      Pair { down: 4.0, up: 5.0 },
      Pair { down: F64.nan(), up: 3.0 },
    )
  )

  expect add(1.0, 2.0) fails BadPair { .. }

  Rounding.square_root.answer_next(Pair { down: 2.1, up: 1.9 })
  expect square_root(4.0) fails BadPair { .. }
}

// This runs the very condition that the claims use, so they can't be resting on one that's false.
fn try_each_operation(left: F64, right: F64) {
  tested claim has_rounded_outward()

  for operation in Operation.all {
    if operation != :divide or right != 0.0 { _ = Rounding.calculate(operation, left, right) }
  }

  _ = Rounding.square_root(left.abs())
}

test "the C code keeps to what the proofs assume, on floats of any size" (seed: u64) {
  set_time_limit(120s)
  var rng = random.new(seed)
  left = (2.0 * rng.float() - 1.0).ldexp(rng.below(2100) - 1076)
  far = (2.0 * rng.float() - 1.0).ldexp(rng.below(2100) - 1076)
  near = left * (2.0 * rng.float() - 1.0)
  for right in [far, near] { expect try_each_operation(left, right) succeeds }
}

const edges = [0.0, F64.from_bits(1), 2.2250738585072014e-308, 0.1, 1.0, 3.0, F64.max_value()]

test "the C code keeps to what the proofs assume, at the edges of the floats" {
  set_time_limit(120s)
  expect try_each_operation(each(edges) * each(1.0, -1.0), each(edges) * each(1.0, -1.0)) succeeds
}
