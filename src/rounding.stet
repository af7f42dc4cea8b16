// Arithmetic that's rounded down and up. rounding.c answers the port, and nothing is proved about
// it, so the rest of the program gets its answers only after they've been checked here.
import ./exact { float_fraction }
import ./fraction { Fraction }

pub type Operation = add | subtract | multiply | divide

// The exact result of an operation, rounded each way.
pub data Pair { down: F64, up: F64 }

pub port Rounding {
  calculate(operation: Operation, left: F64, right: F64) readonly -> Pair
  square_root(operand: F64) readonly -> Pair
}

// The C code returned a pair that can't be right.
pub data BadPair { pair: Pair, nearest: F64 }

// A result is beyond the largest float.
pub data Overflow {}

pub spec fn Pair.is_finite(self) -> Bool { @down.is_finite() and @up.is_finite() }

pub spec fn Pair.surrounds(self, nearest: F64) -> Bool { @is_finite() and @down <= nearest <= @up }

// All that the claims about true results assume: no pair that the C code has returned misses the
// true result of its operation. rounding.tests tries that on the real code.
pub spec fn has_rounded_outward() -> Bool {
  (every Rounding.calculate(operation, left, right) returned pair {
    if pair.is_finite() { pair.holds_result(operation, left, right) }
  })
    and (every Rounding.square_root(operand) returned pair {
      if pair.is_finite() { pair.holds_root(operand) }
    })
}

pub spec fn Pair.holds(self, number: Fraction) -> Bool {
  number.is_within(float_fraction(@down), float_fraction(@up))
}

pub spec fn Pair.holds_result(self, operation: Operation, left: F64, right: F64) -> Bool {
  (x, y) = (float_fraction(left), float_fraction(right))
  match operation {
    :add => @holds(x.add(y))
    :subtract => @holds(x.subtract(y))
    :multiply => @holds(x.multiply(y))
    :divide => y.top != 0 and @holds(x.divide(y))
  }
}

pub spec fn Pair.holds_root(self, operand: F64) -> Bool {
  (down, up) = (float_fraction(@down), float_fraction(@up))
  @down >= 0.0 and float_fraction(operand).is_within(down.multiply(down), up.multiply(up))
}

// Rounding to the nearest float gives one of the two results, so a true pair has it in between.
fn checked(pair: Pair, nearest: F64) -> Pair {
  claim succeeds == pair.surrounds(nearest)
  claim if succeeds { identical(result, pair) }
  claim if not (pair.down <= pair.up) { fails BadPair }

  if not (pair.down <= nearest <= pair.up) { fail BadPair { pair, nearest } }
  if not (pair.down.is_finite() and pair.up.is_finite()) { fail Overflow {} }
  pair
}

// Whether any pair so far has failed that check. No stage may carry on after one.
pub spec fn has_refused_a_pair() -> Bool { checked failed BadPair { .. } }

pub fn add(left: F64, right: F64) -> Pair {
  checked(Rounding.calculate(:add, left, right), left + right)
}

pub fn subtract(left: F64, right: F64) -> Pair {
  checked(Rounding.calculate(:subtract, left, right), left - right)
}

pub fn multiply(left: F64, right: F64) -> Pair {
  checked(Rounding.calculate(:multiply, left, right), left * right)
}

pub fn divide(left: F64, right: F64) -> Pair {
  require right != 0.0

  checked(Rounding.calculate(:divide, left, right), left / right)
}

pub fn square_root(operand: F64) -> Pair {
  require operand >= 0.0

  checked(Rounding.square_root(operand), operand.sqrt())
}
