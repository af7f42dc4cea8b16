import ./helpers { formula_in, interval }

// With x from -1 to 3.
fn finding(formula: Str) -> Finding {
  look_for_zero(formula_in(formula), [interval(-1.0, 3.0)], 300)
}

test finding {
  "sqrt(x) - 0.5"              => :reaches_zero
  "sqrt(x) + x * x - x + 1"    => :cleared
  "1 + x^2000"                 => :cleared
  "0 * sqrt(x) + x - x + 1e-9" => :ran_out_of_work
}

test "there's no zero where the formula has no value" {
  expect finding(each("sqrt(x) + x + 0.5", "sqrt(x - 4)")) == :cleared
}

test "rounding doesn't hide a zero at the end of a range" {
  expect finding("sqrt(x)^2 - 3") == :reaches_zero
}

test "a value within a few floats of zero counts as one, even if every step is exact" {
  inputs = [interval(1.0000000000000002, 2.0)]
  expect look_for_zero(formula_in("x - 1"), inputs, 300) == :reaches_zero
}
