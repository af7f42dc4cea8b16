import ./exact { Exact }

fn ratio(top: Int, bottom: Int) -> Ratio {
  Ratio { top: Integer.from_int(top), bottom: Integer.from_int(bottom) }
}

test "arithmetic on ratios is exact" {
  expect ratio(1, 3).add(ratio(-1, 2)).reduced() == ratio(-1, 6)
  expect ratio(2, 3).multiply(ratio(-3, 4)).reduced() == ratio(-1, 2)
  expect ratio(-2, 3).reciprocal() == ratio(-3, 2)
  expect ratio(-2, 3).power(5) == ratio(-32, 243)
  expect ratio(-2, 3).power(6) == ratio(64, 729)
}

test "ratios are compared by their values" {
  expect ratio(2, 6).is_at_most(ratio(1, 3)) and ratio(1, 3).is_at_most(ratio(2, 6))
  expect ratio(-1, 2).is_at_most(ratio(-1, 3)) and not ratio(-1, 3).is_at_most(ratio(-1, 2))
}

test "a decimal becomes a ratio in its lowest terms" {
  expect Exact.parse("1.25").negate().to_ratio() == ratio(-5, 4)
  expect Exact.zero().to_ratio() == Ratio.zero()
}

test "a decimal comes back from its ratio unchanged" {
  number = Exact.parse(each("0", "1.003", "1e-1074", "9e307"))
  expect Exact.below(number.to_ratio()) == number and Exact.above(number.to_ratio()) == number
}

test "any other ratio is between two decimals that are one unit apart" {
  third = ratio(each(1, -1), 3)
  (below, above) = (Exact.below(third), Exact.above(third))
  expect below.to_ratio().is_at_most(third) and third.is_at_most(above.to_ratio())
  expect above.subtract(below) == Exact.parse("1e-1074")
}
