import ./helpers { formula_in, interval }

fn peak(formula: Str, inputs: [Interval], work: Size = 100_000) -> Text {
  highest_peak(formula_in(formula), inputs, 1.0, work).values
    .map(value => value.to_fixed(3))
    .join(" ")
}

test "a formula that only rises or falls with each measurement needs no splitting" {
  expect peak("x / (x + y)", [interval(1.0, 2.0), interval(1.0, 3.0)], work: 0) == "2.000 1.000"
}

test "a peak inside the ranges is found, whether it's smooth or sharp" {
  inputs = [interval(0.0, 0.9), interval(0.0, 0.7)]
  expect peak("x * y * (1 - x - y)", inputs) == "0.333 0.333"
  expect peak("-abs(x - 2 * y) - sqrt(abs(x + y - 0.9))", inputs) == "0.600 0.300"
}

test "the highest peak is found, and not the nearest" {
  expect peak("x + 2 / (1 + 1e6 * (x - 0.1)^2)", [interval(0.0, 1.0)]) == "0.100"
}

test "a slope that has no limit doesn't hold up the other measurements" {
  expect peak("y * (1 - y) + x / 2 - sqrt(x)", [interval(0.0, 1.0), interval(0.0, 0.9)], 5000)
    == "0.000 0.500"
}

test "a divisor or a root that only looks unsafe doesn't stop the search" {
  expect peak(each("1 / (x * x - x + 1)", "-sqrt(x * x - x + 1)"), [interval(0.0, 3.0)]) == "0.500"
}

test "a search that can't be settled ends when its work does, with the best that it found" {
  inputs = [interval(1.0, 2.0), interval(1.0, 2.0), interval(0.0, 0.9)]
  expect peak("x * y / (y * x) + z * (1 - z)", inputs, work: 10_000).ends_with(" 0.500")
}
