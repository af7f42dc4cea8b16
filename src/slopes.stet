// Estimates a formula's range, and how steeply it rises or falls with each measurement.
import ./formula { Formula }
import ./interval { Exponent, Interval }
import ./span { Span }

pub fn rough_range(formula: Formula, inputs: [Interval]) -> Span {
  var operands = Operands {}
  operands.evaluate(formula, inputs)
}

// For each measurement, how far the result could move as that one rises by half of its range. This
// is the formula's slope, anywhere in the inputs, times the measurement's radius.
pub fn swings(formula: Formula, inputs: [Interval]) -> List<Span> {
  var operands = Operands {}, slopes = List.filled(inputs.size, Span.at(0.0))
  magnitude = operands.evaluate(formula, inputs).magnitude()

  // Slopes are kept relative to the result, or that of 1 / x at 1e200 would be too small to hold.
  unit = Span.at(if 0.0 < magnitude < F64.infinity() { magnitude } else { 1.0 })
  operands.pass_down(formula, Span.at(1.0).divide(unit), edit slopes)
  List.filled_by(inputs.size, i => slopes[i].multiply(Span.at(inputs[i].radius())).multiply(unit))
}

// The ranges of the operands that a slope depends on. `evaluate` stacks them from left to right,
// and `pass_down` takes them back from right to left.
type Operands { stack: List<Span> = [] }

fn Operands.evaluate(edit self, formula: Formula, inputs: [Interval]) -> Span {
  match formula {
    :number(number) => Span.over(number.floats)
    :measurement(index) => Span.over(inputs[index])
    :negate(inner) => @evaluate(inner, inputs).negate()
    :abs(inner) => @keep(@evaluate(inner, inputs)).abs()
    :square_root(operand) => @keep(@evaluate(operand.formula, inputs)).square_root()
    :power(base, exponent) => @keep(@evaluate(base, inputs)).power(exponent)
    :add(left, right) => @evaluate(left, inputs).add(@evaluate(right, inputs))
    :subtract(left, right) => @evaluate(left, inputs).add(@evaluate(right, inputs).negate())
    :multiply(left, right) => {
      (x, y) = (@evaluate(left, inputs), @evaluate(right, inputs))
      @keep(x).multiply(@keep(y))
    }
    :divide(left, divisor) => {
      (x, y) = (@evaluate(left, inputs), @evaluate(divisor.formula, inputs))
      @keep(x).divide(@keep(y))
    }
  }
}

// The chain rule. Given the result's slope against this part of the formula, adds to its slope
// against each measurement in the part.
fn Operands.pass_down(edit self, part: Formula, slope: Span, edit slopes: [Span]) {
  match part {
    :number(_) => {}
    :measurement(index) => slopes[index] = slopes[index].add(slope)
    :negate(inner) => @pass_down(inner, slope.negate(), edit slopes)
    :abs(inner) => @pass_down(inner, slope.multiply(slope_of_abs(@pop())), edit slopes)
    :square_root(operand) =>
      @pass_down(operand.formula, slope.multiply(slope_of_root(@pop())), edit slopes)
    :power(base, exponent) =>
      @pass_down(base, slope.multiply(slope_of_power(@pop(), exponent)), edit slopes)
    :add(left, right) => {
      @pass_down(right, slope, edit slopes)
      @pass_down(left, slope, edit slopes)
    }
    :subtract(left, right) => {
      @pass_down(right, slope.negate(), edit slopes)
      @pass_down(left, slope, edit slopes)
    }
    :multiply(left, right) => {
      (y, x) = (@pop(), @pop())
      @pass_down(right, slope.multiply(x), edit slopes)
      @pass_down(left, slope.multiply(y), edit slopes)
    }
    :divide(left, divisor) => {
      (y, x) = (@pop(), @pop())
      @pass_down(divisor.formula, slope.multiply(x.divide(y)).divide(y).negate(), edit slopes)
      @pass_down(left, slope.divide(y), edit slopes)
    }
  }
}

fn Operands.keep(edit self, operand: Span) -> Span {
  @stack.push(operand)
  operand
}

fn Operands.pop(edit self) -> Span { @stack.pop() else panic("evaluate kept this operand") }

fn slope_of_abs(x: Span) -> Span {
  if x.low >= 0.0 { return Span.at(1.0) }
  Span { low: -1.0, high: if x.high <= 0.0 { -1.0 } else { 1.0 } }
}

fn slope_of_root(x: Span) -> Span {
  root = x.square_root()
  Span { low: 0.5 / root.high, high: 0.5 / root.low }
}

fn slope_of_power(x: Span, exponent: Exponent) -> Span {
  if exponent == 1 { Span.at(1.0) } else { x.power(exponent - 1).multiply(Span.at(F64(exponent))) }
}
