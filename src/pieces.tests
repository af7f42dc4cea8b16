import ./formula { Operand }
import ./helpers { formula_in, interval }

test "the input that widens the result most is split, and not the widest one" {
  (lower, upper) = split(formula_in("x * x / 1000 + y * y"), [
    interval(0.0, 10.0),
    interval(1.0, 3.0),
  ]) else panic("both can be split")

  expect lower == [interval(0.0, 10.0), interval(1.0, 2.0)]
    and upper == [interval(0.0, 10.0), interval(2.0, 3.0)]
}

test "a range that has both signs is split at zero" {
  expect split(formula_in("x * x * x"), [interval(-1.0, 5.0)])
    == ([interval(-1.0, 0.0)], [interval(0.0, 5.0)])
}

test "nothing is split if that can't help" {
  expect split(formula_in(each("x^2 * y", "x^3 * y")), [interval(-1.0, 5.0), interval(1.0, 2.0)])
    is none
  expect split(formula_in("x - x"), [interval(0.09999999999999999, 0.1)]) is none
}

test "splitting clears an operand that only looked unsafe" {
  reciprocal = hull(defined_pieces(formula_in("1 / (x * x - x + 1)"), [interval(0.0, 2.0)], 100))
  expect reciprocal.low <= 0.3333333333333333 and reciprocal.high >= 1.3333333333333335

  length = defined_pieces(
    formula_in("sqrt(x * x + y * y)"),
    [interval(-1.0, 3.0), interval(-4.0, 2.0)],
    100,
  )
  expect hull(length) == interval(0.0, 5.0)
}

test "a divisor that reaches zero is still reported" {
  expect defined_pieces(
    formula_in(each("1 / (x * x - 2)", "1 / (x * x)")),
    [interval(0.0, 2.0)],
    2000,
  ) fails Undefined { risk: :zero_divisor, .. }
}

test "a divisor that isn't cleared in time is reported" {
  expect defined_pieces(
    formula_in("1 / (x - x + 0.001)"),
    [interval(0.0, 1.0)],
    10,
  ) fails Undefined { operand: Operand { text: "(x - x + 0.001)", .. }, .. }
}

test "a piece that overflows isn't left out" {
  expect defined_pieces(
    formula_in("1 / (x * x - x + 1) + x^2000"),
    [interval(0.0, 2.0)],
    100,
  ) fails Overflow {}
}
