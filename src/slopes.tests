import ./helpers { formula_in }

fn swing(formula: Str, low: F64, high: F64) -> (F64, F64) {
  found = swings(formula_in(formula), [Interval { low, high }])[0]
  (found.low, found.high)
}

test "a swing is the slope times the radius, and may have no limit" {
  expect swing("x - x", 0.0, 2.0) == (0.0, 0.0)
  expect swing("x * x", 0.0, 4.0) == (0.0, 16.0)
  expect swing("abs(x)", -2.0, 2.0) == (-2.0, 2.0)
  expect swing("x^3", -2.0, 2.0) == (0.0, 24.0)
  expect swing("sqrt(x)", 0.0, 4.0) == (0.5, F64.infinity())
  expect swing("0 * sqrt(x)", 0.0, 4.0) == (0.0, 0.0)
  expect swing("x / (x - x + 1)", 0.0, 4.0) == (-F64.infinity(), F64.infinity())
}

test "a slope that's too small for a float isn't lost" {
  expect swing("1 / x", 1e200, 2e200).1 < -1e-201
}

// Two values of a measurement, in sixteenths.
data Move { start: i8, end: i8 }

test "the range and the swings hold the change between any two points" (moves: [Move; 3]) {
  starts = moves.map(move => F64(move.start) / 16.0)
  ends = moves.map(move => F64(move.end) / 16.0)
  inputs =
    List.filled_by(3, i => Interval { low: min(starts[i], ends[i]), high: max(starts[i], ends[i]) })
  for text in [
    "x * y - abs(y - z) * z^1",
    "sqrt(abs(x)) / (9 + y) + -z^3",
    "(x - y)^2 / (z * x + 65)",
  ] {
    formula = formula_in(text)
    before = formula.range_over(starts.map(Interval.at)).low
    after = formula.range_over(ends.map(Interval.at)).low

    range = rough_range(formula, inputs)
    expect range.low - 1e-9 <= before <= range.high + 1e-9

    var change = Span.at(0.0)
    for i, half in swings(formula, inputs) {
      change = change.add(half.multiply(Span.at(F64(2).copysign(ends[i] - starts[i]))))
    }

    expect change.low - 1e-9 <= after - before <= change.high + 1e-9
  }
}

test "a safe range or slope isn't lost to rounding" {
  formula = formula_in("abs((1 + 1e-20 * x) - 1) * y")
  inputs = [Interval { low: -1.0, high: 2.0 }, Interval.at(1.0)]
  expect safe_range(formula, inputs).high >= 2e-20

  slopes = safe_slopes(formula, inputs)
  expect slopes[0].low <= -1e-20 and slopes[0].high >= 1e-20 and slopes[1].high >= 2e-20
}

test "a safe slope allows for the rounding in the sum of its parts" {
  expect safe_slopes(formula_in("x - x + 1e-20 * x - x + x"), [Interval.at(1.0)])[0].high >= 1e-20
}
