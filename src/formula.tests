import ./helpers { formula_in, interval }

test "a formula's range covers its measurements' ranges" {
  inputs = [interval(1.0, 2.0), interval(-3.0, 4.0)]
  expect formula_in("2 * x - y").range_over(inputs) == interval(-2.0, 7.0)
  expect formula_in("sqrt(y^2) / x").range_over(inputs) == interval(0.0, 4.0)
  expect formula_in("-abs(y) + 1").range_over(inputs) == interval(-3.0, 1.0)
}

test "a decimal in a formula is rounded both ways" {
  expect formula_in("0.1").range_over([]) == interval(0.09999999999999999, 0.1)
}

test "a divisor that might be zero is named" {
  inputs = [each(interval(0.0, 2.0), interval(1.0, 2.0), interval(0.0, 1.0), interval(1.0, 1.0))]
  expect formula_in("3 + 0 / (x - 1) * 2").range_over(inputs) fails Undefined {
    risk: :zero_divisor,
    operand: Operand { text: "(x - 1)", .. },
    ..,
  }
}

test "a divisor that's zero only in exact arithmetic is still caught" {
  expect formula_in("1 / (0.1 + 0.2 - 0.3)").range_over([]) fails Undefined {
    risk: :zero_divisor,
    ..,
  }
}

test "a square root's operand may be zero, but not negative" {
  expect formula_in("sqrt(x - 1)").range_over([interval(1.0, 5.0)]) == interval(0.0, 2.0)
  expect formula_in("sqrt( x - 1 )").range_over([interval(0.5, 5.0)]) fails Undefined {
    risk: :negative_root,
    operand: Operand { text: "x - 1", .. },
    ..,
  }
}
