import ./calibration { Calibration }
import ./helpers { calibration_in }

fn number(text: Str) -> Exact {
  if text.strip_prefix("-") is some(size) { Exact.parse(size).negate() } else { Exact.parse(text) }
}

fn read(formula: Str, x: Str, y: Str) -> Calibration {
  calibration_in("formula: {formula}\ntolerance: 0\nx = {x}\ny = {y}")
}

fn wide_bounds() -> Range { Range { low: number("-1e300"), high: number("1e300") } }

fn confirms_on(side: Side, calibration: Calibration, limit: Exact, work: Size) -> Bool {
  never_goes_beyond(WhatIf.unchanged(calibration), wide_bounds(), side, limit, work)
}

// Whether it confirms that the formula is at most the limit. Its negative has to get the same
// answer.
fn confirms(
  formula: Str,
  limit: Str,
  x: Str = "0 to 1",
  y: Str = "0 to 1",
  work: Size = 100_000,
) -> Bool {
  upper = confirms_on(:upper, read(formula, x, y), number(limit), work)
  expect confirms_on(:lower, read("-({formula})", x, y), number(limit).negate(), work) == upper
  upper
}

test "a limit just above the peak is confirmed, and one just below isn't" {
  (formula, below, above) = each(
    ("x / (1 + x + y)", "0.499", "0.501"),
    ("x * y * (1 - x - y)", "0.037", "0.0371"),
    ("-abs(x - 2 * y) - sqrt(abs(x + y - 0.9))", "-0.001", "0.001"),
    ("x + 2 / (1 + 1e6 * (x - 0.1)^2)", "2.099", "2.101"),
    ("y * (1 - y) + x / 2 - sqrt(x)", "0.249", "0.251"),
    ("1 / (x * x - x + 1)", "1.333", "1.334"),
    ("(1 + 1e-20 * (x - y)) - 1", "0.999e-20", "1.001e-20"),
    ("(1 + 1e-20 * (y + 2 / (1 + 1e6 * (x - 0.1)^2))) - 1", "2.99e-20", "3.01e-20"),
  )

  expect confirms(formula, above) and not confirms(formula, below)
}

test "it goes by the ends that were typed, and not the floats around them" {
  (x, y) = ("0.1 +/- 1e-20", "0.1 +/- 2e-20")
  expect confirms("x - y", "3e-20", x, y) and not confirms("x - y", "2.999e-20", x, y)
  expect confirms("abs(x - y)", "0", "0.1", "0.1")
}

test "with no work to spend, it confirms only what needs no splitting" {
  expect confirms("x / (1 + y)", "1.001", work: 0)
  expect not confirms("x * (1 - x)", "0.251", work: 0)
}

test "a value that's too small even for a sample isn't taken for zero" {
  expect not confirms("1e300 * sqrt(sqrt(x * 1e-600 * 1e-600)) + y", "1.5")
}

table Term | text: Str {
  product  | "x * y"
  ratio    | "x / (y * y + y + 1)"
  crease   | "abs(x - 2 * y)"
  cusp     | "sqrt(abs(x * y - 0.3))"
  odd      | "(x - y)^3"
  spike    | "1 / (1 + 1e6 * (x - 0.3)^2)"
}

type Tenths = Int where -9 <= it <= 9
type Places = Int where 0 <= it <= 30
data Reading { middle: Tenths, value: Tenths, places: Places }

test "a limit that some result goes beyond is never confirmed" (
  terms: [(Tenths, Term); 2],
  readings: [Reading; 2],
  lost_places: Places,
) {
  sum = terms.map(((factor, term)) => "{factor} * {term.text}").join(" + ")
  ranges = readings.map(reading => "{reading.middle}e-1 +/- 9e-{reading.places + 1}")
  drawn = read("(1e{lost_places} + {sum}) - 1e{lost_places} + 0 * x * y", ranges[0], ranges[1])
  values = readings.map(reading => {
    number("{reading.middle}e-1").add(number("{reading.value}e-{reading.places + 1}"))
  })

  reached = checked_sample(drawn, values, wide_bounds())
  hair = number("1e-200")
  expect not confirms_on(:upper, drawn, reached.subtract(hair), 20_000)
  expect not confirms_on(:lower, drawn, reached.add(hair), 20_000)
}
