// Ranges and their margins, as they come out of a whole file.
import ./helpers { calibration_in, complaint }

fn tolerance(text: Str) -> Text {
  calibration = calibration_in("formula: 1\ntolerance: {text}") catch mistake {
    return mistake.message
  }

  "{calibration.tolerance.exact}"
}

test tolerance {
  "0.1"                           => "0.1 to 0.1"
  "-0.3 to +0.1"                  => "-0.3 to 0.1"
  "0.3 +/- 0.1"                   => "0.2 to 0.4"
  "-5±1e-3"                       => "-5.001 to -4.999"
  "-200 +/- 0.05%"                => "-200.1 to -199.9"
  "2 to 1"                        => "line 2, column 12: the low value is above the high one"
  "0.10000000000000000001 to 0.1" => "line 2, column 12: the low value is above the high one"
  "1 +/- -1"                      => "line 2, column 18: expected a number, such as 12.5 or 3e-6"
  "1 to"                          => "line 2, column 16: expected a number, such as 12.5 or 3e-6"
  "1,5"                           => "line 2, column 13: expected a range such as 9.9 to 10.1, 10 +/- 0.1 or 10 +/- 1%"
  "9e307 +/- 200%"                => "line 2, column 12: a number has to be smaller than 1e308"
  "1e-1074 +/- 1%  # why"         => "line 2, column 26: a number can't have more than 1074 decimal places"
  "1e-1074 +/- 1%"                => "line 2, column 26: a number can't have more than 1074 decimal places"
}

test "a margin is the exact sum of its terms" {
  expect tolerance("-200 +/- 50 ppm") == "-200.01 to -199.99"
  expect tolerance("0.5 ± 2% + 400ppm + 1e-3 + 1% + 1e+0") == "-0.5162 to 1.5162"
  expect tolerance("1 +/- 1e-30ppm+1e-40")
    == "0.9999999999999999999999999999999999989999 to 1.0000000000000000000000000000000000010001"
  expect tolerance("1e-1074 +/- 50% + 500000 ppm") == "0 to 2e-1074"
}

test "a margin that's malformed, or can't be held, is refused" {
  no_number = "expected a number, such as 12.5 or 3e-6"
  expect tolerance("1 +/- 1 +") == "line 2, column 21: {no_number}"
  expect tolerance("1 +/- 1 + -1") == "line 2, column 22: {no_number}"
  expect tolerance("1 +/- 1 " + each("- 1", "ppms", "PPM", "2"))
    .starts_with("line 2, column 20: expected a range")
  expect tolerance("1e-1070 +/- 1 + 1 ppm")
    == "line 2, column 33: a number can't have more than 1074 decimal places"
  expect tolerance("0 +/- 9e307 + 9e307")
    == "line 2, column 12: a number has to be smaller than 1e308"
}

test "a tolerance may have shares of the size of a measurement's middle" {
  expect tolerance("0 +/- 0.1% of ref + 0.002\nref = -11 to -9") == "-0.012 to 0.012"
  expect tolerance("-10 +/- 1% of a + 1% + 200ppm of b + 2% of a\na = -1 to 3\nb = 500 +/- 7")
    == "-10.23 to -9.77"
  expect tolerance("0 +/- 1 ppm of ppm + 1% of of\nppm = 1\nof = 1") == "-0.010001 to 0.010001"
  expect tolerance("0 +/- 200% of x\nx = 0 to 1e-1074") == "-1e-1074 to 1e-1074"
}

test "a share of a measurement is refused if it can't be worked out exactly" {
  expect tolerance("0 +/- 1% of reff\nref = 1") == "line 2: no measurement is named reff"
  expect tolerance("0 +/- 1% of 2") == "line 2, column 24: expected a measurement's name"
  expect tolerance("0 +/- 1% ofx\nx = 1").starts_with("line 2, column 21: expected a range")
  expect tolerance("0 +/- 1 of x\nx = 1").starts_with("line 2, column 20: expected a range")
  expect tolerance("0 +/- 100% of x\nx = 0 to 1e-1074")
    == "line 2: a number can't have more than 1074 decimal places"
  expect tolerance("0 +/- 200% of x\nx = 9e307") == "line 2: a number has to be smaller than 1e308"
}

table MarginTerm | text: Str         | is_bare_share: Bool {
  fixed          | "0.002"           | false
  percent        | "0.1%"            | true
  ppm            | "50 ppm"          | true
  no_percent     | "0%"              | true
  percent_of     | "0.1% of ref"     | false
  ppm_of_zero    | "50ppm of offset" | false
}

type MarginTerms = List<MarginTerm> where it.size > 0

test "a tolerance is refused exactly when it has a share of its own zero" (terms: MarginTerms) {
  (middle, is_zero) = each(
    ("0 +/-", true),
    ("-0.0±", true),
    ("+.0e5 +/-", true),
    ("00e-2000 ±", true),
    ("1e-400 +/-", false),
    ("-10 ±", false),
  )

  line = "tolerance: {middle} {terms.map(term => term.text).join(" + ")}"
  shared = "formula: ref\nref = 10\noffset = 0\n"
  outcome = complaint(
    shared
      + each("\n{line}", "point: its own\n{line}", "\n{line}\npoint: replaces it\ntolerance: 1")
  )

  if is_zero and terms.any(term => term.is_bare_share) {
    expect outcome.starts_with("line 5, ") and outcome.contains("a share of zero")
  } else {
    expect outcome == "accepted"
  }
}

test "a misspelt \"of\" is named before a share of zero, and a misplaced one before its name" {
  expect tolerance("0 +/- 1% off ref").starts_with("line 2, column 21: expected a range")
  expect complaint("x = 1 +/- 1% of 2")
    == "line 1, column 14: only a tolerance can have a share of a measurement"
}

fn with_accuracy(typed: Str, accuracy: Str) -> Text {
  calibration = calibration_in(
    "accuracy: {accuracy}\nx = {typed}\nformula: x\ntolerance: 0"
  ) catch mistake {
    return mistake.message
  }

  "{calibration.measurements[0].range.exact}"
}

const accuracy_expected = "expected an accuracy such as ref +/- 50 ppm + 0.0001"

test with_accuracy {
  "-11 to -9", "x +/- 1%"               => "-11.11 to -8.89"
  "9 to 11", "x±1%"                     => "8.89 to 11.11"
  "-3 to 2", "x +/- 10% + 1"            => "-4.3 to 3.3"
  "10 +/- 10%", "x +/- 50 ppm + 0.0001" => "8.99935 to 11.00065"
  "0", "x +/- 1%"                       => "0 to 0"
  "1", "xx +/- 0"                       => "line 1: no measurement is named xx"
  "1e-1074", "x +/- 1%"                 => "line 1: a number can't have more than 1074 decimal places"
  "9e307", "x +/- 100%"                 => "line 1: a number has to be smaller than 1e308"
  "1", "x +/- 1% of x"                  => "line 1, column 20: only a tolerance can have a share of a measurement"
  "1", "+/- 1"                          => "line 1, column 11: {accuracy_expected}"
  "1", "x 1"                            => "line 1, column 13: {accuracy_expected}"
  "1", "x +/- 1 V"                      => "line 1, column 19: {accuracy_expected}"
}

test "a measurement or an accuracy may have a share of zero" {
  expect with_accuracy("0 +/- 1%", "x +/- 50 ppm + 1") == "-1 to 1"
}
