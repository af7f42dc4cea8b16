// Works out just where a result ends. Floats can't, since 0.1 and 1 / 3 fall between two of them.
import ./bracket { Bracket }
import ./calibration { Calibration }
import ./exact { Exact }
import ./fraction { Fraction }
import ./formula { Formula, Truth }
import ./range { Range }

// Multiplying two numbers counts as the product of their sizes in bits. This is about a second's
// work, and is the same on every machine.
const default_work = 4_000_000_000_000

// The result's lowest and highest values, rounded outward only at the last decimal place. Returns
// none if the formula has a square root, repeats a measurement that has a range, might divide by
// zero or takes too much work.
pub fn exact_range(calibration: Calibration, work: Size = default_work) -> Range? {
  claim every truth: Truth {
    if result is some(range)
        and calibration.allows(truth)
        and calibration.formula.true_value(truth) is some(answer) {
      range.holds(answer)
    }
  }

  var walk = Walk { work }
  in_decimals(try walk.bracket(calibration.formula, calibration))
}

fn in_decimals(bracket: Bracket) -> Range {
  claim every x: Fraction {
    if bracket.holds(x) { result.holds(x) }
  } by {
    fraction.wider_ends_hold(x, bracket.ends(), result.ends())
  }

  Range { low: Exact.below(bracket.low), high: Exact.above(bracket.high) }
}

fn in_ratios(range: Range) -> Bracket {
  claim every x: Fraction {
    if range.holds(x) { result.holds(x) }
  }

  Bracket { low: range.low.to_ratio(), high: range.high.to_ratio() }
}

// One pass over a formula: the work that's left, and the measurements with a range that it has met.
type Walk { work: Int, ranged: Set<Size> = Set() }

fn Walk.bracket(edit self, formula: Formula, calibration: Calibration) -> Bracket? {
  claim every truth: Truth {
    if result is some(bracket)
        and calibration.allows(truth)
        and formula.true_value(truth) is some(answer) {
      bracket.holds(answer)
    }
  }

  match formula {
    :number(number) => in_ratios(Range.between(number.exact, number.exact))
    :measurement(index) => {
      given = calibration.measurements[index].range
      if @ranged.has(index) { return none }
      if given.can_narrow() { @ranged.add(index) }
      in_ratios(given.exact)
    }
    :negate(inner) => (try @bracket(inner, calibration)).negate()
    :abs(inner) => {
      x = try @bracket(inner, calibration)
      if @spend(x.bit_count(), x.bit_count()) { x.abs() } else { none }
    }
    :square_root(_) => none
    :power(base, exponent) => {
      x = try @bracket(base, calibration)
      bits = try x.bit_count().checked_mul(exponent)
      if @spend(bits, bits) { x.power(exponent) } else { none }
    }
    :add(a, b) => @sum(try @bracket(a, calibration), try @bracket(b, calibration))
    :subtract(a, b) => @sum(try @bracket(a, calibration), (try @bracket(b, calibration)).negate())
    :multiply(a, b) => @product(try @bracket(a, calibration), try @bracket(b, calibration))
    :divide(a, b) => {
      divisor = try @bracket(b.formula, calibration)
      @product(try @bracket(a, calibration), try divisor.reciprocal())
    }
  }
}

fn Walk.sum(edit self, x: Bracket, y: Bracket) -> Bracket? {
  if @spend(x.bit_count(), y.bit_count()) { x.add(y) } else { none }
}

// Most of the work is in comparing the corners, each of which is as long as both operands.
fn Walk.product(edit self, x: Bracket, y: Bracket) -> Bracket? {
  bits = x.bit_count() + y.bit_count()
  if @spend(bits, bits) { x.multiply(y) } else { none }
}

// Returns false if there isn't enough work left to multiply numbers with this many bits.
fn Walk.spend(edit self, bits: Int, other_bits: Int) -> Bool {
  if i128(bits) * other_bits > @work { return false }
  @work -= bits * other_bits
  true
}
