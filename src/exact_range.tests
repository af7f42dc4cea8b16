import ./helpers { calibration_in }

fn with_formula(formula: Str) -> Calibration {
  calibration_in("formula: {formula}\ntolerance: 0\nx = 0.1 to 0.3\ny = -0.2 to 0.1\nref = 3")
}

fn ends_of(formula: Str) -> Text {
  if exact_range(with_formula(formula)) is some(range) { "{range}" } else { "none" }
}

test ends_of {
  "0.1 + 0.2"                 => "0.3 to 0.3"
  "x - y"                     => "0 to 0.5"
  "-x * y"                    => "-0.03 to 0.06"
  "y / -0.4"                  => "-0.25 to 0.5"
  "abs(y) + x"                => "0.1 to 0.5"
  "y^2"                       => "0 to 0.04"
  "y^3"                       => "-0.008 to 0.001"
  "x / ref * ref"             => "0.1 to 0.3"
  "ref / x"                   => "10 to 30"
  "x^1000 / 0.3^1000 * 0 + 1" => "1 to 1"
  "sqrt(4)"                   => "none"
  "x * x"                     => "none"
  "1 / y"                     => "none"
  "1 / (x - 0.1)"             => "none"
  "x^1000000000"              => "none"
  "x^9223372036854775807"     => "none"
}

test "an end that no decimal holds is rounded outward" {
  range = exact_range(with_formula(each("1 / ref", "-1 / ref"))) else panic("it has a range")
  expect range.width() == Exact.parse("1e-1074")
}

test "every kind of step counts toward the work" {
  calibration = with_formula(each("x + y", "x - y", "x * y", "y / x", "x^2", "abs(y)"))
  expect exact_range(calibration, work: 10) is none
  expect exact_range(calibration, work: 1000) is not none
}

test "the steps share the work" {
  expect exact_range(with_formula("ref + ref"), work: 9) is not none
  expect exact_range(with_formula("ref + ref + ref"), work: 20) is none
}
