// A formula, and its range when each measurement is an interval.
import ./exact { Exact, is_near_zero }
import ./fraction { Fraction }
import ./interval { Exponent, Interval, Places, float_power }
import ./range { Range }
import ./rounding { BadPair, has_refused_a_pair, has_rounded_outward }

pub type Formula =
  | number(Number)
  | measurement(Size)  // a position in the list of measurements
  | negate(Formula)
  | abs(Formula)
  | square_root(Operand)
  | power(Formula, Exponent)
  | add(Formula, Formula)
  | subtract(Formula, Formula)
  | multiply(Formula, Formula)
  | divide(Formula, Operand)

// A number as it was typed, and the floats around it.
pub type Number { pub readonly exact: Exact, pub readonly floats: Interval }
  claim @floats.encloses(@exact, @exact)

// Returns none if the number is too large.
pub fn Number.new(exact: Exact) -> Number? {
  claim if result is some(number) { number.exact == exact }

  // allow(slow-guard): it's one comparison for each number in the formula.
  Number { exact, floats: try Interval.around(Range { low: exact, high: exact }) }
}

// A part of a formula that keeps its text, since the user may have to be told about it.
pub data Operand { formula: Formula, text: Text }

pub type Risk = zero_divisor | negative_root

// The formula might have no value, because of this operand. If the work ran out, more splitting
// might still have cleared it.
pub data Undefined { risk: Risk, operand: Operand, ran_out_of_work: Bool = false }

// The formula's result in ordinary floats, for one value of each measurement.
pub spec fn Formula.float_value(self, values: [F64]) -> F64 {
  match self {
    :number(number) => number.floats.low
    :measurement(index) => values.get(index) else F64.nan()
    :negate(inner) => -inner.float_value(values)
    :abs(inner) => inner.float_value(values).abs()
    :square_root(operand) => operand.formula.float_value(values).sqrt()
    :power(base, exponent) => float_power(base.float_value(values), exponent)
    :add(left, right) => left.float_value(values) + right.float_value(values)
    :subtract(left, right) => left.float_value(values) - right.float_value(values)
    :multiply(left, right) => left.float_value(values) * right.float_value(values)
    :divide(left, divisor) => left.float_value(values) / divisor.formula.float_value(values)
  }
}

// Whether each of the values is in its measurement's interval.
pub spec fn is_inside(values: [F64], inputs: [Interval]) -> Bool {
  values.size == inputs.size and every i in 0..inputs.size { inputs[i].includes(values[i]) }
}

// What the measurements really are, and how far square roots are worked out. Claims are about every
// Truth, and a range includes its ends, so they cover the numbers that fractions only approach too.
pub spec data Truth { values: List<Fraction>, places: Places }

pub spec fn Truth.is_in(self, inputs: [Interval]) -> Bool {
  opaque

  @values.size == inputs.size and every i in 0..inputs.size { inputs[i].holds(@values[i]) }
}

// The true answer, from the numbers as they were typed. It's none if a divisor is zero, or a square
// root's operand is negative.
pub spec fn Formula.true_value(self, truth: Truth) -> Fraction? {
  match self {
    :number(number) => number.exact.fraction()
    :measurement(index) => truth.values.get(index)
    :negate(inner) => (try inner.true_value(truth)).negate()
    :abs(inner) => (try inner.true_value(truth)).abs()
    :square_root(operand) => {
      value = try operand.formula.true_value(truth)
      if value.top < 0 { none } else { truth.places.root_of(value) }
    }
    :power(base, exponent) => (try base.true_value(truth)).power(exponent)
    :add(a, b) => (try a.true_value(truth)).add(try b.true_value(truth))
    :subtract(a, b) => (try a.true_value(truth)).subtract(try b.true_value(truth))
    :multiply(a, b) => (try a.true_value(truth)).multiply(try b.true_value(truth))
    :divide(a, b) => {
      divisor = try b.formula.true_value(truth)
      if is_near_zero(divisor) { none } else { (try a.true_value(truth)).divide(divisor) }
    }
  }
}

// Whether there's a true answer, and it's in the range.
pub spec fn Formula.has_answer_in(self, range: Interval, truth: Truth) -> Bool {
  opaque

  @true_value(truth) is some(answer) and range.holds(answer)
}

// Whether the operand is one of the formula's divisors, or is under one of its roots, as the risk
// says.
pub spec fn Formula.runs_risk(self, risk: Risk, named: Operand) -> Bool {
  match self {
    :number(_) | :measurement(_) => false
    :negate(inner) | :abs(inner) | :power(inner, _) => inner.runs_risk(risk, named)
    :square_root(operand) => (risk == :negative_root and identical(operand, named))
      or operand.formula.runs_risk(risk, named)
    :add(left, right) | :subtract(left, right) | :multiply(left, right) =>
      left.runs_risk(risk, named) or right.runs_risk(risk, named)
    :divide(left, divisor) => (risk == :zero_divisor and identical(divisor, named))
      or left.runs_risk(risk, named)
      or divisor.formula.runs_risk(risk, named)
  }
}

// A divisor or a root that's inside one of the formula's operands is the formula's too.
pub proof fn Formula.risks_include_those_of(self, risk: Risk, outer: Operand) {
  claim every inner_risk: Risk, inner: Operand {
    if @runs_risk(risk, outer) and outer.formula.runs_risk(inner_risk, inner) {
      @runs_risk(inner_risk, inner)
    }
  }
}

// Applies the interval rules. The range may be too wide if a measurement is used more than once,
// since the rules treat each use as if it could have a different value.
pub fn Formula.range_over(self, inputs: [Interval]) -> Interval {
  claim if succeeds {
    every values: List<F64> {
      if is_inside(values, inputs) { result.includes(@float_value(values)) }
    }
  }

  claim if succeeds and has_rounded_outward() {
    every truth: Truth {
      if truth.is_in(inputs) { @has_answer_in(result, truth) }
    }
  }

  claim if fails Undefined { risk, operand, ran_out_of_work } {
    @runs_risk(risk, operand) and not ran_out_of_work
  }

  claim if has_refused_a_pair() { fails BadPair }

  match self {
    :number(number) => {
      proof interval.range_is_held(
        number.exact.fraction(),
        number.exact,
        number.exact,
        number.floats,
      )
      number.floats
    }
    :measurement(index) => inputs[index]
    :negate(inner) => inner.range_over(inputs).negate()
    :abs(inner) => inner.range_over(inputs).abs()
    :square_root(operand) => {
      range = operand.formula.range_over(inputs)
      if range.low < 0.0 { fail Undefined { risk: :negative_root, operand } }
      range.square_root()
    }
    :power(base, exponent) => base.range_over(inputs).power(exponent)
    :add(left, right) => left.range_over(inputs).add(right.range_over(inputs))
    :subtract(left, right) => left.range_over(inputs).subtract(right.range_over(inputs))
    :multiply(left, right) => left.range_over(inputs).multiply(right.range_over(inputs))
    :divide(left, divisor) => {
      range = divisor.formula.range_over(inputs)
      check_divisor(divisor, range)
      left.range_over(inputs).divide(range)
    }
  }
}

fn check_divisor(divisor: Operand, range: Interval) {
  claim if range.includes(0.0) {
    fails Undefined { risk: :zero_divisor, operand, .. } and identical(operand, divisor)
  } else {
    succeeds
  }

  if range.has_zero() { fail Undefined { risk: :zero_divisor, operand: divisor } }
}

// How many times a measurement's name is written in the formula.
pub spec fn Formula.appearances(self, index: Size) -> Int {
  claim result >= 0

  match self {
    :number(_) => 0
    :measurement(named) => if named == index { 1 } else { 0 }
    :negate(inner) | :abs(inner) | :power(inner, _) => inner.appearances(index)
    :square_root(operand) => operand.formula.appearances(index)
    :add(left, right) | :subtract(left, right) | :multiply(left, right) =>
      left.appearances(index) + right.appearances(index)
    :divide(left, divisor) => left.appearances(index) + divisor.formula.appearances(index)
  }
}

pub spec fn Formula.has_each_name_once(self) -> Bool {
  every index: Size { @appearances(index) <= 1 }
}

// A divisor or a root's operand has no name more often than the whole formula does.
pub proof fn Formula.has_the_names_of(self, risk: Risk, part: Operand) {
  claim every index: Size {
    if @runs_risk(risk, part) { part.formula.appearances(index) <= @appearances(index) }
  }
}

// How many steps a formula takes, and how often each measurement appears in it.
pub data Census { steps: Int = 0, uses: Map<Size, Int> = Map() }

pub spec fn Census.uses_of(self, index: Size) -> Int { @uses.get(index) else 0 }

pub fn Formula.census(self) -> Census {
  claim every index: Size { result.uses_of(index) == @appearances(index) }

  var census = Census {}
  census.count(self)
  census
}

fn Census.count(edit self, formula: Formula) {
  claim every index: Size {
    @uses_of(index) == (old self).uses_of(index) + formula.appearances(index)
  }

  @steps += 1
  match formula {
    :number(_) => {}
    :measurement(index) => @uses.get_or_insert(index, 0) += 1
    :negate(inner) | :abs(inner) => @count(inner)
    :square_root(operand) => @count(operand.formula)
    :power(base, exponent) => {
      // A power takes a square for each bit of its exponent.
      @steps += exponent.to_radix(2).size
      @count(base)
    }
    :add(left, right) | :subtract(left, right) | :multiply(left, right) => {
      @count(left)
      @count(right)
    }
    :divide(left, divisor) => {
      @count(left)
      @count(divisor.formula)
    }
  }
}

// The measurements that are worth splitting. The rules lose nothing over one that appears once.
pub fn Census.repeated(self) -> List<Size> {
  claim every index in result { @uses_of(index) > 1 }

  @uses.filter_map((index, uses) => if uses > 1 { index } else { none })
}
