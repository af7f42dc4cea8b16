import ./helpers { parse, span }

test "a formula's range covers its measurements' ranges" {
  inputs = [span(1.0, 2.0), span(-3.0, 4.0)]
  expect parse("2 * x - y").range_over(inputs) == span(-2.0, 7.0)
  expect parse("sqrt(y^2) / x").range_over(inputs) == span(0.0, 4.0)
  expect parse("-abs(y) + 1").range_over(inputs) == span(-3.0, 1.0)
}

test "a decimal in a formula is rounded both ways" {
  expect parse("0.1").range_over([]) == span(0.09999999999999999, 0.1)
}

test "a divisor that might be zero is named" {
  inputs = [each(span(0.0, 2.0), span(1.0, 2.0), span(0.0, 1.0), span(1.0, 1.0))]
  expect parse("3 + 0 / (x - 1) * 2").range_over(inputs) fails Undefined {
    risk: :zero_divisor,
    operand: Operand { text: "(x - 1)", .. },
    ..,
  }
}

test "a divisor that's zero only in exact arithmetic is still caught" {
  expect parse("1 / (0.1 + 0.2 - 0.3)").range_over([]) fails Undefined { risk: :zero_divisor, .. }
}

test "a square root's operand may be zero, but not negative" {
  expect parse("sqrt(x - 1)").range_over([span(1.0, 5.0)]) == span(0.0, 2.0)
  expect parse("sqrt( x - 1 )").range_over([span(0.5, 5.0)]) fails Undefined {
    risk: :negative_root,
    operand: Operand { text: "x - 1", .. },
    ..,
  }
}
