import ./calibration
import ./search { tighten }

fn advice(formula: Str, x: Str, y: Str) -> Text {
  read = calibration.parse("formula: {formula}\ntolerance: 1e9\nx = {x}\ny = {y}")
  bounds = tighten(read.formula, read.inputs(), read.tolerance.floats, work: 1000)
  chosen = worth_retaking(read, bounds.seen) else return "none"
  "{chosen.name} {chosen.gain.to_fixed(2)}"
}

test "the measurement that matters most is named, and not the widest" {
  expect advice("x + y", "0 to 3", "0 to 1") == "x 0.75"
  expect advice("x + 9 * y", "0 to 3", "0 to 1") == "y 0.75"
}

test "a measurement that cancels out, or isn't used, isn't named" {
  expect advice("x + y - x", "0 to 100", "0 to 1") == "y 1.00"
  expect advice("y", "0 to 100", "0 to 1") == "y 1.00"
}

test "an effect that peaks inside a range is seen" {
  expect advice("100 * x * (x - 1) * (x + 1) + y", "-1 to 1", "0 to 1") == "x 0.99"
}

test "a tie goes to the first measurement" {
  expect advice("y + x", "0.1 to 0.3", "0.7 to 0.9") == "x 0.50"
  expect advice("x * y", "0 +/- 1", "0 +/- 1") == "x 1.00"
}

test "nothing is named if nothing would help" {
  expect advice("x / y", "0.1", "0.3") == "none"
  expect advice("0 * x", "0 to 1", "0 to 1") == "none"
}
