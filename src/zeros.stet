// Looks for a zero of a formula that the interval rules give up on, because of a root that might be
// negative or a value that might be too large. This only decides which trouble is named.
import ./formula { Formula }
import ./inputs { Inputs, halved, next_in_turn }
import ./interval { Interval }
import ./pieces { splittable }
import ./rules { Rules }
import ./span { Span }

pub type Finding = cleared | reaches_zero | ran_out_of_work

pub fn look_for_zero(formula: Formula, inputs: [Interval], max_splits: Int) -> Finding {
  claim if formula.has_each_name_once() { result != :ran_out_of_work }

  var waiting: List<Inputs> = [inputs], splits = 0
  while waiting.pop() is some(next) {
    range = range_where_defined(formula, next) else continue
    if not (range.low <= 0.0 <= range.high) { continue }

    // The range may be infinite, so there's no telling which input widens it most.
    index = next_in_turn(splittable(formula, next), next, inputs) else return :reaches_zero
    if splits >= max_splits { return :ran_out_of_work }

    (lower, upper) = halved(next, index)
    waiting.push(lower)
    waiting.push(upper)
    splits += 1
  }

  :cleared
}

// Holds every value that the formula has. Returns none if it can tell that there aren't any.
//
// It allows for rounding by widening every step by one float, even a step that's exact. So a
// divisor that comes within a few floats of zero counts as reaching it. `Rules.safe` keeps exact
// sums and signs, and would clear some of those, which changes the trouble that's named.
fn range_where_defined(formula: Formula, inputs: [Interval]) -> Span? {
  range = match formula {
    :number(number) => Span.over(number.floats)
    :measurement(index) => Span.over(inputs[index])
    :negate(inner) => (try range_where_defined(inner, inputs)).negate()
    :abs(inner) => (try range_where_defined(inner, inputs)).abs()
    :square_root(operand) => {
      square = try range_where_defined(operand.formula, inputs)
      if square.high < 0.0 { return none }
      square.square_root()
    }
    // A power is rounded many times, which the one float below wouldn't make up for.
    :power(base, exponent) => Rules.safe.power(try range_where_defined(base, inputs), exponent)
    :add(a, b) => (try range_where_defined(a, inputs)).add(try range_where_defined(b, inputs))
    :subtract(a, b) =>
      (try range_where_defined(a, inputs)).add((try range_where_defined(b, inputs)).negate())
    :multiply(a, b) =>
      (try range_where_defined(a, inputs)).multiply(try range_where_defined(b, inputs))
    :divide(a, b) =>
      (try range_where_defined(a, inputs)).divide(try range_where_defined(b.formula, inputs))
  }

  // Rounding could hide a zero at the end of the range.
  range.widened()
}
