import ./helpers { interval }
import ./rounding { Overflow }

test "each rule takes the right ends" {
  expect interval(1.0, 2.0).add(interval(10.0, 20.0)) == interval(11.0, 22.0)
  expect interval(1.0, 2.0).subtract(interval(10.0, 20.0)) == interval(-19.0, -8.0)
  expect interval(-1.0, 2.0).multiply(interval(-5.0, 3.0)) == interval(-10.0, 6.0)
  expect interval(-2.0, -1.0).multiply(interval(-5.0, -3.0)) == interval(3.0, 10.0)
  expect interval(-1.0, 2.0).divide(interval(-4.0, -2.0)) == interval(-1.0, 0.5)
  expect interval(0.0, 9.0).square_root() == interval(0.0, 3.0)
  expect interval(-3.0, 2.0).power(2) == interval(0.0, 9.0)
  expect interval(-3.0, -2.0).power(2) == interval(4.0, 9.0)
  expect interval(-3.0, -2.0).power(5) == interval(-243.0, -32.0)
  expect interval(-3.0, 2.0).power(3) == interval(-27.0, 8.0)
  expect interval(-1.0, 2.0).power(7) == interval(-1.0, 128.0)
  expect interval(-3.0, 2.0).abs() == interval(0.0, 3.0)
  expect interval(-3.0, 2.0).negate() == interval(-2.0, 3.0)
}

test "each rule rounds outward" {
  one = interval(1.0, 1.0)
  expect one.add(interval(-1e-30, 1e-30)) == interval(0.9999999999999999, 1.0000000000000002)
  expect one.subtract(interval(-1e-30, 1e-30)) == interval(0.9999999999999999, 1.0000000000000002)
  expect interval(0.1, 0.1).multiply(interval(3.0, 3.0)) == interval(0.3, 0.30000000000000004)
  expect one.divide(interval(3.0, 3.0)) == interval(0.3333333333333333, 0.33333333333333337)
  expect interval(2.0, 2.0).square_root() == interval(1.414213562373095, 1.4142135623730951)
  expect interval(0.1, 0.1).power(2) == interval(0.01, 0.010000000000000002)
}

test "a typed range is widened to the floats outside it" {
  range = Range { low: Exact.parse("0.1"), high: Exact.parse("0.3") }
  expect Interval.around(range) == interval(0.09999999999999999, 0.30000000000000004)
}

test "an end that's too large is an overflow" {
  expect interval(1.0, 1e308).add(interval(1.0, 1e308)) fails Overflow {}
}
