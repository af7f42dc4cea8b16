import ./helpers { calibration_in }

// The lowest and highest results that it finds, starting with x and y at 0.
fn found(formula: Str, work: Size = 1_000_000) -> Text {
  read = calibration_in("formula: {formula}\ntolerance: 0\nx = -1 to 2\ny = -3 to 1")
  bounds = Range { low: Exact.parse("99").negate(), high: Exact.parse("99") }
  results = Side.all.map(side => {
    furthest =
      furthest_result(WhatIf.unchanged(read), bounds, side, [Exact.zero(), Exact.zero()], work)
    (furthest.float_below() else panic("it's within the bounds")).to_fixed(2)
  })

  results.join(" to ")
}

test "a corner is found that no one move leads to" { expect found("x * y") == "-6.00 to 3.00" }

test "a peak or a valley inside the ranges is found" {
  expect found("x * (0.6 - x)") == "-2.80 to 0.09"
  expect found("sqrt(abs(x - 0.56))") == "0.00 to 1.25"
}

test "with no work to spend, it stays where it starts" {
  expect found("x + y + 1", work: 0) == "1.00 to 1.00"
}
