import ./helpers { calibration_in, formula_in }

fn value(text: Str) -> Text {
  result =
    exact_value(formula_in(text), [Exact.parse("0.1"), Exact.parse("0.2")]) else return "none"
  "{result}".first_bytes(32)
}

test value {
  "x + y - 0.3"     => "0"
  "abs(-x) * y^3"   => "0.0008"
  "x / (x + y)"     => "0.333333333333333333333333333333"
  "sqrt(y / x)"     => "1.414213562373095048801688724209"
  "1 / (2 * x - y)" => "none"
  "sqrt(x - y)"     => "none"
}

fn check_difference(low: Str, high: Str) {
  difference = calibration_in("formula: a - b\ntolerance: 0\na = 0.5 to 0.7\nb = 0.1 to 0.2")
  check_samples(difference, Range { low: Exact.parse(low), high: Exact.parse(high) })
}

test "bounds that are too narrow by any amount are caught" {
  expect check_difference("0.3", "0.6") succeeds
  expect check_difference("0.3000000000000000000000001", "0.6") fails StraySample {
    values: "a = 0.5, b = 0.2",
  }

  expect check_difference("0.3", "0.5999999999999999999999999") fails StraySample {
    values: "a = 0.7, b = 0.1",
  }
}

test "a peak between the corners is sampled" {
  peak = calibration_in("formula: a * (1 - a)\ntolerance: 0\na = 0 to 1")
  expect check_samples(peak, Range {
    low: Exact.zero(),
    high: Exact.parse("0.24"),
  }) fails StraySample { .. }
}
