import ./helpers { calibration_in }
import ./search { tighten }

test "a width is confirmed against the very ranges that it was measured on" {
  read = calibration_in("formula: x + y\ntolerance: 0\nx = 0 to 3\ny = 0 to 1")
  bounds = tighten(read.formula, read.inputs(), read.tolerance.floats)
  whole = Width.of(read, bounds, 10_000)
  remaining = whole.with_pinned(0, 10_000)
  expect whole.rough() == 4.0 and remaining.rough() == 1.0

  widest = Exact.parse("1.01")
  expect remaining.is_surely_within(widest) and not whole.is_surely_within(widest)
  expect whole.surely_loses_at_most(0.76, remaining)
  expect not whole.surely_loses_at_most(0.74, remaining)
}
