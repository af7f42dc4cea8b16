import ./helpers { calibration_in, interval }

test "pinning a measurement narrows that one alone, to its exact middle" {
  read = calibration_in("formula: x + y\ntolerance: 0\nx = 1 to 2\ny = 0 to 0.2")
  pinned = WhatIf.pinned(read, 1)
  expect pinned.inputs() == [interval(1.0, 2.0), interval(0.09999999999999999, 0.1)]
  expect pinned.as_typed([1.5, 0.1]) == [Exact.parse("1.5"), Exact.parse("0.1")]
  expect WhatIf.unchanged(read).inputs() == read.inputs()
}
