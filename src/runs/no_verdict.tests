// Formulas that might have no value, and safe ones that mustn't be taken for those.
import server/scenarios
import /src/main { expect_no_verdict, expect_report }

fn on_overlapping_readings(formula: Str) -> Text {
  "formula: {formula}\ntolerance: 0 to 1\na = 1 to 2\nb = 1.5"
}

test "a formula that might have no value gets no verdict" with scenarios {
  (formula, reason) = each(
    ("1 / (a - b)", "the divisor (a - b) might be zero"),
    ("sqrt(a - b)", "sqrt(a - b) might be the root of a negative number"),
    ("a^2000", "a value in the formula might be too large to hold"),
  )

  expect_no_verdict(on_overlapping_readings(formula), reason)
}

test "a divisor that might be zero isn't hidden by other trouble" with scenarios {
  formula = each("a^2000", "sqrt(a - b)") + " + 1 / (a - b)"
  expect_no_verdict(on_overlapping_readings(formula), "the divisor (a - b) might be zero")
}

test "a divisor is named before a root of another measurement" with scenarios {
  input = """
    formula: sqrt(x) + 1 / (y - 1)
    tolerance: 0 to 9
    x = -1 to 2
    y = 0 to 2
    """

  expect_no_verdict(input, "the divisor (y - 1) might be zero")
}

const ran_out =
  ", but the work ran out before that was settled: try using each name once, as in a^2 for a*a"

const squares = "a*a + b*b + c*c + d*d + e*e + f*f + g*g + h*h + i*i + j*j"

fn on_ten_readings(formula: Str, tolerance: Str = "0 to 0.005") -> Text {
  var file = "formula: {formula}\ntolerance: {tolerance}\n"
  for name in "abcdefghij".chars { file.add("{name} = 0.001 +/- 0.003\n") }
  file
}

// The squares leave it few splits. test/gave_up.sh has cases that are too slow to simulate.
test "it says so if the work ran out on a square root or a divisor" with scenarios {
  (term, reason) = each(
    ("sqrt(a - a + 1e-9)", "sqrt(a - a + 1e-9) might be the root of a negative number"),
    ("1 / (a - a + 1e-9)", "the divisor (a - a + 1e-9) might be zero"),
  )

  expect_no_verdict(on_ten_readings("{term} + {squares}"), reason + ran_out)
}

test "a divisor that reaches zero isn't put down to the work" with scenarios {
  formula = "sqrt(({squares}) / 10) / (a - b)"
  expect_no_verdict(on_ten_readings(formula), "the divisor (a - b) might be zero")
}

test "an odd power that reaches zero isn't put down to the work" with scenarios {
  var input = "formula: 1/sqrt(a^2+b^2+c^2+d^2+e^2)^3\ntolerance: 0 to 1000\npoint: middle\n"
  for name in "abcde".chars { input.add("{name} = 0 +/- 0.1\n") }

  stdout = """
    NO VERDICT
    Points:     0 pass, 0 fail, 0 too close to call, 1 no verdict

    Point:      middle
    NO VERDICT
    Reason:     the divisor sqrt(a^2+b^2+c^2+d^2+e^2)^3 might be zero

    """

  expect_report(input, 4, stdout)
}

test "a root mean square passes if it uses each name once" with scenarios {
  formula = "sqrt((a^2 + b^2 + c^2 + d^2 + e^2 + f^2 + g^2 + h^2 + i^2 + j^2) / 10)"
  stdout = """
    PASS
    Result:     0 to 0.0040001
    Tolerance:  0 to 0.005
    Retake:     a (knowing it exactly would narrow the result by about 13%)
    Splits:     0

    """

  expect_report(on_ten_readings(formula), 0, stdout)
}

test "an odd power of a long sum needs no splits" with scenarios {
  var input = "formula: 1/((a+b+c+d+e+f+g+h)^3+0.52)\ntolerance: 0 to 125\n"
  for name in "abcdefgh".chars { input.add("{name} = -0.1 to 0.9\n") }

  stdout = """
    PASS
    Result:     0 to 125
    Tolerance:  0 to 125
    Retake:     a (knowing it exactly would narrow the result by about 98%)
    Splits:     0

    """

  expect_report(input, 0, stdout)
}
