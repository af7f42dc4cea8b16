import ./interval { Interval }
import ./rounding { BadPair, Overflow }

type Finite = F64 where it.is_finite()
type SmallExponent = Int where 1 <= it <= 40

fn between(ends: (Finite, Finite)) -> Interval {
  Interval { low: min(ends.0, ends.1), high: max(ends.0, ends.1) }
}

fn expect_holds(span: Span, proved: fn() -> Interval fails BadPair | Overflow) {
  interval = proved() catch Overflow(_) { return }
  expect span.low <= interval.low and interval.high <= span.high
}

test "the safe rules hold all that the proved ones do" (a: (Finite, Finite), b: (Finite, Finite)) {
  (left, right) = (between(a), between(b))
  (x, y) = (Span.over(left), Span.over(right))
  expect_holds(Rules.safe.add(x, y), () => left.add(right))
  expect_holds(Rules.safe.subtract(x, y), () => left.subtract(right))
  expect_holds(Rules.safe.multiply(x, y), () => left.multiply(right))
  expect_holds(Rules.safe.square_root(x.abs()), () => left.abs().square_root())
  if not right.has_zero() {
    expect_holds(Rules.safe.divide(x, y), () => left.divide(right))
  }
}

test "a safe power holds that of each end" (ends: (Finite, Finite), exponent: SmallExponent) {
  power = Rules.safe.power(Span.over(between(ends)), exponent)
  for end in [ends.0, ends.1] { expect_holds(power, () => Interval.at(end).power(exponent)) }
}

test "a result keeps its sign, and isn't lost if it's too small for a float" {
  tiny = Span { low: 0.0, high: 1e-200 }
  expect Rules.safe.add(tiny, tiny).low == 0.0
  expect Rules.safe.multiply(tiny, tiny) == Span { low: 0.0, high: 5e-324 }
  expect Rules.safe.divide(tiny, Span.at(-1e200)) == Span { low: -5e-324, high: 0.0 }
}
