// Estimates a formula's range, and how steeply it rises or falls with each measurement.
import ./formula { Formula }
import ./interval { Exponent, Interval }
import ./rules { Rules }
import ./span { Span }

pub fn rough_range(formula: Formula, inputs: [Interval]) -> Span {
  var operands = Operands { rules: :rough }
  operands.evaluate(formula, inputs)
}

// For each measurement, how far the result could move as that one rises by half of its range. This
// is the formula's slope, anywhere in the inputs, times the measurement's radius.
pub fn swings(formula: Formula, inputs: [Interval]) -> List<Span> {
  var operands = Operands { rules: :rough }, slopes = List.filled(inputs.size, Span.at(0.0))
  magnitude = operands.evaluate(formula, inputs).magnitude()

  // Slopes are kept relative to the result, or that of 1 / x at 1e200 would be too small to hold.
  unit = Span.at(if 0.0 < magnitude < F64.infinity() { magnitude } else { 1.0 })
  operands.pass_down(formula, Span.at(1.0).divide(unit), edit slopes)
  List.filled_by(inputs.size, i => slopes[i].multiply(Span.at(inputs[i].radius())).multiply(unit))
}

// Holds every true result, whatever the rounding.
pub fn safe_range(formula: Formula, inputs: [Interval]) -> Span {
  var operands = Operands { rules: :safe }
  operands.evaluate(formula, inputs)
}

// Holds the formula's true slope against each measurement, anywhere in the inputs.
pub fn safe_slopes(formula: Formula, inputs: [Interval]) -> List<Span> {
  var operands = Operands { rules: :safe }, slopes = List.filled(inputs.size, Span.at(0.0))
  _ = operands.evaluate(formula, inputs)
  operands.pass_down(formula, Span.at(1.0), edit slopes)
  slopes
}

// Whether a square root's operand might be above zero by less than any float.
pub fn has_root_near_zero(formula: Formula, inputs: [Interval]) -> Bool {
  var operands = Operands { rules: :safe }
  _ = operands.evaluate(formula, inputs)
  operands.has_root_near_zero
}

// The ranges of the operands that a slope depends on. `evaluate` stacks them from left to right,
// and `pass_down` takes them back from right to left.
type Operands { rules: Rules, stack: List<Span> = [], has_root_near_zero: Bool = false }

fn Operands.evaluate(edit self, formula: Formula, inputs: [Interval]) -> Span {
  rules = @rules
  match formula {
    :number(number) => Span.over(number.floats)
    :measurement(index) => Span.over(inputs[index])
    :negate(inner) => @evaluate(inner, inputs).negate()
    :abs(inner) => @keep(@evaluate(inner, inputs)).abs()
    :square_root(operand) => {
      square = @evaluate(operand.formula, inputs)
      if square.low <= 0.0 < square.high { @has_root_near_zero = true }
      rules.square_root(@keep(square))
    }
    :power(base, exponent) => rules.power(@keep(@evaluate(base, inputs)), exponent)
    :add(left, right) => rules.add(@evaluate(left, inputs), @evaluate(right, inputs))
    :subtract(left, right) => rules.subtract(@evaluate(left, inputs), @evaluate(right, inputs))
    :multiply(left, right) => {
      (x, y) = (@evaluate(left, inputs), @evaluate(right, inputs))
      rules.multiply(@keep(x), @keep(y))
    }
    :divide(left, divisor) => {
      (x, y) = (@evaluate(left, inputs), @evaluate(divisor.formula, inputs))
      rules.divide(@keep(x), @keep(y))
    }
  }
}

// The chain rule. Given the result's slope against this part of the formula, adds to its slope
// against each measurement in the part.
fn Operands.pass_down(edit self, part: Formula, slope: Span, edit slopes: [Span]) {
  rules = @rules
  match part {
    :number(_) => {}
    :measurement(index) => slopes[index] = rules.add(slopes[index], slope)
    :negate(inner) => @pass_down(inner, slope.negate(), edit slopes)
    :abs(inner) => @pass_down(inner, rules.multiply(slope, slope_of_abs(@pop())), edit slopes)
    :square_root(operand) =>
      @pass_down(operand.formula, rules.multiply(slope, slope_of_root(rules, @pop())), edit slopes)
    :power(base, exponent) =>
      @pass_down(base, rules.multiply(slope, slope_of_power(rules, @pop(), exponent)), edit slopes)
    :add(left, right) => {
      @pass_down(right, slope, edit slopes)
      @pass_down(left, slope, edit slopes)
    }
    :subtract(left, right) => {
      @pass_down(right, slope.negate(), edit slopes)
      @pass_down(left, slope, edit slopes)
    }
    :multiply(left, right) => {
      (y, x) = (@pop(), @pop())
      @pass_down(right, rules.multiply(slope, x), edit slopes)
      @pass_down(left, rules.multiply(slope, y), edit slopes)
    }
    :divide(left, divisor) => {
      (y, x) = (@pop(), @pop())
      fall = rules.divide(rules.multiply(slope, rules.divide(x, y)), y)
      @pass_down(divisor.formula, fall.negate(), edit slopes)
      @pass_down(left, rules.divide(slope, y), edit slopes)
    }
  }
}

fn Operands.keep(edit self, operand: Span) -> Span {
  @stack.push(operand)
  operand
}

fn Operands.pop(edit self) -> Span { @stack.pop() else panic("evaluate kept this operand") }

fn slope_of_abs(x: Span) -> Span {
  if x.low >= 0.0 { return Span.at(1.0) }
  Span { low: -1.0, high: if x.high <= 0.0 { -1.0 } else { 1.0 } }
}

fn slope_of_root(rules: Rules, x: Span) -> Span {
  root = rules.square_root(x)
  rules.rounded(Span { low: 0.5 / root.high, high: 0.5 / root.low })
}

fn slope_of_power(rules: Rules, x: Span, exponent: Exponent) -> Span {
  if exponent == 1 { return Span.at(1.0) }
  rules.multiply(rules.power(x, exponent - 1), rules.rounded(Span.at(F64(exponent))))
}
