// Works out just where a result ends. Floats can't, since 0.1 and 1 / 3 fall between two of them.
import ./bracket { Bracket }
import ./calibration { Calibration, Measurement }
import ./exact { Exact }
import ./formula { Formula }
import ./verdict { Range }

// Multiplying two numbers counts as the product of their sizes in bits. This is about a second's
// work, and is the same on every machine.
const default_work = 4_000_000_000_000

// The result's lowest and highest values, rounded outward only at the last decimal place. Returns
// none if the formula has a square root, repeats a measurement that has a range, might divide by
// zero or takes too much work.
pub fn exact_range(calibration: Calibration, work: Size = default_work) -> Range? {
  var walk = Walk { work }
  ends = try walk.bracket(calibration.formula, calibration.measurements)
  Range { low: Exact.below(ends.low), high: Exact.above(ends.high) }
}

// One pass over a formula: the work that's left, and the measurements with a range that it has met.
type Walk { work: Int, ranged: Set<Size> = Set() }

fn Walk.bracket(edit self, formula: Formula, measurements: [Measurement]) -> Bracket? {
  match formula {
    :number(number) => Bracket { low: number.exact.to_ratio(), high: number.exact.to_ratio() }
    :measurement(index) => {
      given = measurements[index].range
      if @ranged.has(index) { return none }
      if given.can_narrow() { @ranged.add(index) }
      Bracket { low: given.exact.low.to_ratio(), high: given.exact.high.to_ratio() }
    }
    :negate(inner) => (try @bracket(inner, measurements)).negate()
    :abs(inner) => {
      x = try @bracket(inner, measurements)
      if @spend(x.size(), x.size()) { x.abs() } else { none }
    }
    :square_root(_) => none
    :power(base, exponent) => {
      x = try @bracket(base, measurements)
      size = try x.size().checked_mul(exponent)
      if @spend(size, size) { x.power(exponent) } else { none }
    }
    :add(a, b) => @sum(try @bracket(a, measurements), try @bracket(b, measurements))
    :subtract(a, b) => @sum(try @bracket(a, measurements), (try @bracket(b, measurements)).negate())
    :multiply(a, b) => @product(try @bracket(a, measurements), try @bracket(b, measurements))
    :divide(a, b) => {
      divisor = try @bracket(b.formula, measurements)
      @product(try @bracket(a, measurements), try divisor.reciprocal())
    }
  }
}

fn Walk.sum(edit self, x: Bracket, y: Bracket) -> Bracket? {
  if @spend(x.size(), y.size()) { x.add(y) } else { none }
}

// Most of the work is in comparing the corners, each of which is as long as both operands.
fn Walk.product(edit self, x: Bracket, y: Bracket) -> Bracket? {
  size = x.size() + y.size()
  if @spend(size, size) { x.multiply(y) } else { none }
}

// Returns false if there isn't enough work left to multiply numbers of these sizes.
fn Walk.spend(edit self, size: Int, other_size: Int) -> Bool {
  if i128(size) * other_size > @work { return false }
  @work -= size * other_size
  true
}
