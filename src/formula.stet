// A formula, and its range when each measurement is an interval.
import ./exact { Exact }
import ./interval { Exponent, Interval, float_power }
import ./verdict { Range }

pub type Formula =
  | number(Number)
  | measurement(Size)  // a position in the list of measurements
  | negate(Formula)
  | abs(Formula)
  | square_root(Operand)
  | power(Formula, Exponent)
  | add(Formula, Formula)
  | subtract(Formula, Formula)
  | multiply(Formula, Formula)
  | divide(Formula, Operand)

// A number as it was typed, and the floats around it.
pub type Number { pub readonly exact: Exact, pub readonly floats: Interval }
  claim @floats.encloses(@exact, @exact)

// Returns none if the number is too large.
pub fn Number.new(exact: Exact) -> Number? {
  claim if result is some(number) { number.exact == exact }

  // allow(slow-guard): it's one comparison for each number in the formula.
  Number { exact, floats: try Interval.around(Range { low: exact, high: exact }) }
}

// A part of a formula that keeps its text, since the user may have to be told about it.
pub data Operand { formula: Formula, text: Text }

pub type Risk = zero_divisor | negative_root

// The formula might have no value, because of this operand.
pub data Undefined { risk: Risk, operand: Operand }

// The formula's result in ordinary floats, for one value of each measurement.
pub spec fn Formula.float_value(self, point: [F64]) -> F64 {
  match self {
    :number(number) => number.floats.low
    :measurement(index) => point.get(index) else F64.nan()
    :negate(inner) => -inner.float_value(point)
    :abs(inner) => inner.float_value(point).abs()
    :square_root(operand) => operand.formula.float_value(point).sqrt()
    :power(base, exponent) => float_power(base.float_value(point), exponent)
    :add(left, right) => left.float_value(point) + right.float_value(point)
    :subtract(left, right) => left.float_value(point) - right.float_value(point)
    :multiply(left, right) => left.float_value(point) * right.float_value(point)
    :divide(left, divisor) => left.float_value(point) / divisor.formula.float_value(point)
  }
}

// Whether each of the point's values is in its measurement's interval.
pub spec fn is_inside(point: [F64], inputs: [Interval]) -> Bool {
  point.size == inputs.size and every i in 0..inputs.size { inputs[i].includes(point[i]) }
}

// Applies the interval rules. The range may be too wide if a measurement is used more than once,
// since the rules treat each use as if it could have a different value.
pub fn Formula.range_over(self, inputs: [Interval]) -> Interval {
  claim if succeeds {
    every point: List<F64> {
      if is_inside(point, inputs) { result.includes(@float_value(point)) }
    }
  }

  match self {
    :number(number) => number.floats
    :measurement(index) => inputs[index]
    :negate(inner) => inner.range_over(inputs).negate()
    :abs(inner) => inner.range_over(inputs).abs()
    :square_root(operand) => {
      range = operand.formula.range_over(inputs)
      if range.low < 0.0 { fail Undefined { risk: :negative_root, operand } }
      range.square_root()
    }
    :power(base, exponent) => base.range_over(inputs).power(exponent)
    :add(left, right) => left.range_over(inputs).add(right.range_over(inputs))
    :subtract(left, right) => left.range_over(inputs).subtract(right.range_over(inputs))
    :multiply(left, right) => left.range_over(inputs).multiply(right.range_over(inputs))
    :divide(left, divisor) => {
      range = divisor.formula.range_over(inputs)
      if range.has_zero() { fail Undefined { risk: :zero_divisor, operand: divisor } }
      left.range_over(inputs).divide(range)
    }
  }
}

// How many steps a formula takes, and how often the interval rules read each measurement.
pub data Census { steps: Int = 0, uses: Map<Size, Int> = Map() }

pub fn Formula.census(self) -> Census {
  var census = Census {}
  census.count(self, 1)
  census
}

fn Census.count(edit self, formula: Formula, uses: Int) {
  @steps += 1
  match formula {
    :number(_) => {}
    :measurement(index) => @uses.get_or_insert(index, 0) += uses
    :negate(inner) | :abs(inner) => @count(inner, uses)
    :square_root(operand) => @count(operand.formula, uses)
    :power(base, exponent) => {
      // A power takes a square for each bit of its exponent. An odd one also reads the base again.
      @steps += exponent.to_radix(2).size
      @count(base, if exponent % 2 == 1 { 2 } else { uses })
    }
    :add(left, right) | :subtract(left, right) | :multiply(left, right) => {
      @count(left, uses)
      @count(right, uses)
    }
    :divide(left, divisor) => {
      @count(left, uses)
      @count(divisor.formula, uses)
    }
  }
}

// The measurements that are worth splitting. The rules lose nothing over one that they read once.
pub fn Census.repeated(self) -> List<Size> {
  @uses.filter_map((index, uses) => if uses > 1 { index } else { none })
}
