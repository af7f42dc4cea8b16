import ./helpers { calibration_in, formula_in, interval }
import ./rounding { Operation, Pair, Rounding }

const far_away = Interval { low: 1e9, high: 2e9 }

test "a formula that reads each measurement once isn't split" {
  bounds = tighten(
    formula_in("x * y - z"),
    [interval(1.0, 2.0), interval(3.0, 4.0), interval(0.0, 1.0)],
    far_away,
  )
  expect bounds.range == interval(2.0, 8.0) and bounds.splits == 0 and bounds.is_tight
}

test "extremes at the corners are closed in on" {
  // The interval rules alone give 0.16 to 1, and the true range is 0.25 to 2/3.
  bounds = tighten(formula_in("x / (x + y)"), [interval(1.0, 2.0), interval(1.0, 3.0)], far_away)
  expect 0.2495 < bounds.range.low <= 0.25 and 2.0 / 3.0 < bounds.range.high < 0.6671
  expect bounds.is_tight
}

test "a peak inside the range is closed in on" {
  bounds = tighten(formula_in("x * (1 - x)"), [interval(0.0, 0.875)], far_away)
  expect bounds.range.low == 0.0 and 0.25 <= bounds.range.high < 0.25026 and bounds.is_tight
}

test "splitting goes on while the verdict could change" {
  formula = formula_in("x / (x + y)")
  inputs = [interval(1.0, 2.0), interval(1.0, 3.0)]
  expect tighten(formula, inputs, interval(0.2499999, 1.0)).range.low > 0.2499999
  expect tighten(formula, inputs, interval(0.0, 0.2499999)).range.low > 0.2499999
  expect tighten(formula, inputs, interval(0.0, 0.6666667)).range.high < 0.6666667
  expect tighten(formula, inputs, interval(0.6666667, 1.0)).range.high < 0.6666667
}

test "when the work runs out, the bounds are loose but still hold" {
  inputs = [interval(0.0, 1.0)]
  bounds = tighten(formula_in("x - x"), inputs, far_away, work: 12 * 7)
  expect bounds.range == interval(-0.125, 0.125) and bounds.splits == 14 and not bounds.is_tight
  expect tighten(formula_in("x - x"), inputs, far_away, work: 0).range == interval(-1.0, 1.0)
}

test "tight bounds aren't settled if the work runs out with a limit in the gap" {
  // The result's size is 0.25 to 0.75, and its outer bound gets no nearer than 0.75003.
  sign = each("abs", "-")
  (inner, outer, is_settled) = each(
    (0.0, 0.75, false),
    (0.0, 0.7500000000000001, false),
    (0.7500001, 1.0, false),
    (0.5, 0.7500001, false),
    (0.0, 0.7499999, true),
    (0.0, 0.7501, true),
  )

  tolerance = if sign == "-" { interval(-outer, -inner) } else { interval(inner, outer) }
  inputs = [interval(1.0, 3.0), interval(1.0, 3.0)]
  bounds = tighten(formula_in("{sign}(x / (x + y))"), inputs, tolerance, work: 840)
  expect bounds.is_tight and bounds.is_settled == is_settled
}

test "the widest ranges don't overflow the search" {
  bounds = tighten(formula_in("x - x / 4 / 1e300"), [interval(-1e308, 1e308)], far_away, work: 1000)
  expect bounds.range.low <= -1e308 and bounds.range.high >= 1e308
}

// The real C code, with a count of its calls.
type Counted { calls_made: Int = 0 }

Counted is Rounding {
  forward square_root

  fn calculate(edit self, operation: Operation, left: F64, right: F64) -> Pair {
    @calls_made += 1
    Rounding.calculate(operation, left, right)
  }
}

test "every stage keeps to the limit on work, however many measurements there are" {
  names = List.filled_by(each(1, 10, 100), index => "m{index}")
  term = each("X", "X + X", "X - X")
  sum = names.map(name => term.replace("X", name)).join(" + ")
  formula = each(sum, "1 / ({sum} + 1e-9)", "sqrt(-m0) + 1 / ({sum} + 1e-9)")
  lines = names.map(name => "{name} = 1 to 2").join("\n")
  read = calibration_in("formula: {formula}\ntolerance: 0\n{lines}")

  work = 1000
  var counted = Counted {}
  with Rounding = edit counted {
    _ = tighten(read.formula, read.inputs(), far_away, work) catch Undefined(_) {}
  }

  // A step of a sum averages one call. Each of five stages has its work, and one pass to start
  // with.
  expect counted.calls_made <= 5 * (work + read.formula.census().steps)
}
