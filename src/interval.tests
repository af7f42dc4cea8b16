import ./helpers { span }
import ./rounding { Overflow }

test "each rule takes the right ends" {
  expect span(1.0, 2.0).add(span(10.0, 20.0)) == span(11.0, 22.0)
  expect span(1.0, 2.0).subtract(span(10.0, 20.0)) == span(-19.0, -8.0)
  expect span(-1.0, 2.0).multiply(span(-5.0, 3.0)) == span(-10.0, 6.0)
  expect span(-2.0, -1.0).multiply(span(-5.0, -3.0)) == span(3.0, 10.0)
  expect span(-1.0, 2.0).divide(span(-4.0, -2.0)) == span(-1.0, 0.5)
  expect span(0.0, 9.0).square_root() == span(0.0, 3.0)
  expect span(-3.0, 2.0).power(2) == span(0.0, 9.0)
  expect span(-3.0, -2.0).power(2) == span(4.0, 9.0)
  expect span(-3.0, -2.0).power(5) == span(-243.0, -32.0)
  expect span(-3.0, 2.0).power(3) == span(-27.0, 8.0)
  expect span(-1.0, 2.0).power(7) == span(-1.0, 128.0)
  expect span(-3.0, 2.0).abs() == span(0.0, 3.0)
  expect span(-3.0, 2.0).negate() == span(-2.0, 3.0)
}

test "each rule rounds outward" {
  one = span(1.0, 1.0)
  expect one.add(span(-1e-30, 1e-30)) == span(0.9999999999999999, 1.0000000000000002)
  expect one.subtract(span(-1e-30, 1e-30)) == span(0.9999999999999999, 1.0000000000000002)
  expect span(0.1, 0.1).multiply(span(3.0, 3.0)) == span(0.3, 0.30000000000000004)
  expect one.divide(span(3.0, 3.0)) == span(0.3333333333333333, 0.33333333333333337)
  expect span(2.0, 2.0).square_root() == span(1.414213562373095, 1.4142135623730951)
  expect span(0.1, 0.1).power(2) == span(0.01, 0.010000000000000002)
}

test "a typed range is widened to the floats outside it" {
  range = Range { low: Exact.parse("0.1"), high: Exact.parse("0.3") }
  expect Interval.around(range) == span(0.09999999999999999, 0.30000000000000004)
}

test "an end that's too large is an overflow" {
  expect span(1.0, 1e308).add(span(1.0, 1e308)) fails Overflow {}
}
