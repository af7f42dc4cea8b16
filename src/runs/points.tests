// Files with test points.
import server/scenarios
import /src/main { expect_report, voltmeter }

// The shared lines for a gain, whose divisor might be zero at the lowest point.
const amplifier = """
  formula: out / (high - low)
  tolerance: 100 +/- 1%
  low = 0.001
  accuracy: low +/- 2e-5
  accuracy: high +/- 2e-5
  accuracy: out +/- 0.1%
  """

test "a file with points gets one verdict, and a report on each" with scenarios {
  input = """
    {voltmeter}

    point: 1 V
    ref = 1
    shown = 1.001

    point: 10 V
    ref = 10
    shown = 10.006
    """

  stdout = """
    PASS
    Points:     2 pass, 0 fail, 0 too close to call, 0 no verdict

    Point:      1 V
    PASS
    Result:     0.0003499 to 0.0016501
    Tolerance:  -0.003 to 0.003
    Retake:     shown (knowing it exactly would narrow the result by about 77%)
    Splits:     0

    Point:      10 V
    PASS
    Result:     0.0048999 to 0.0071001
    Tolerance:  -0.012 to 0.012
    Retake:     ref (knowing it exactly would narrow the result by about 55%)
    Splits:     0

    """

  expect_report(input, 0, stdout)
}

test "a point may have its own tolerance and accuracy" with scenarios {
  input = """
    {voltmeter}

    point: 100 V, high range  # a coarser display
    tolerance: 0 +/- 0.2% of ref + 0.02
    accuracy: shown ± 0.005
    ref = 100
    shown = 100.15

    point: -10 V
    ref = -10
    shown = -10.011 +/- 0.001

    point: 0 V
    shown = 0.001
    ref = 0
    """

  stdout = """
    TOO CLOSE TO CALL
    Points:     2 pass, 0 fail, 1 too close to call, 0 no verdict

    Point:      100 V, high range
    PASS
    Result:     0.139899 to 0.160101
    Tolerance:  -0.22 to 0.22
    Retake:     ref (knowing it exactly would narrow the result by about 50%)
    Splits:     0

    Point:      -10 V
    TOO CLOSE TO CALL
    Result:     -0.0131001 to -0.0088999
    Tolerance:  -0.012 to 0.012
    Retake:     shown (knowing it exactly would narrow the result by about 71%)
    Splits:     0

    Point:      0 V
    PASS
    Result:     0.0003999 to 0.0016001
    Tolerance:  -0.002 to 0.002
    Retake:     shown (knowing it exactly would narrow the result by about 83%)
    Splits:     0

    """

  expect_report(input, 3, stdout)
}

test "an accuracy for a name that only the tolerance uses fills in a point" with scenarios {
  input = """
    formula: shown - 10
    tolerance: 0 +/- 1% of span
    shown = 10.25 to 10.5
    span = 100
    point: only the span
    accuracy: span +/- 5
    """

  stdout = """
    PASS
    Points:     1 pass, 0 fail, 0 too close to call, 0 no verdict

    Point:      only the span
    PASS
    Result:     0.25 to 0.5
    Tolerance:  -1 to 1
    Retake:     shown (knowing it exactly would narrow the result by about 100%)
    Splits:     0

    """

  expect_report(input, 0, stdout)
}

test "a replaced measurement keeps its accuracy and its place" with scenarios {
  input = """
    formula: a + b
    tolerance: 0 to 10
    room = 23
    b = 1 +/- 0.5
    accuracy: b +/- 0.5
    point: replaced
    humidity = 40
    a = 2 +/- 1
    b = 3 +/- 0.5
    room = 24
    point: shared
    a = 2 +/- 0.25
    """

  stdout = """
    PASS
    Points:     2 pass, 0 fail, 0 too close to call, 0 no verdict

    Point:      replaced
    PASS
    Result:     3 to 7
    Tolerance:  0 to 10
    Retake:     b (knowing it exactly would narrow the result by about 50%)
    Splits:     0
    Not used:   room, humidity

    Point:      shared
    PASS
    Result:     1.75 to 4.25
    Tolerance:  0 to 10
    Retake:     b (knowing it exactly would narrow the result by about 80%)
    Splits:     0
    Not used:   room

    """

  expect_report(input, 0, stdout)
}

test "a point with no verdict doesn't stop the others" with scenarios {
  input = """
    {amplifier}
    point: 1 mV
    high = 0.00103
    out = 0.003
    point: 11 mV
    high = 0.011
    out = 1.008
    point: 101 mV
    high = 0.101
    out = 10.02
    """

  stdout = """
    NO VERDICT
    Points:     1 pass, 0 fail, 1 too close to call, 1 no verdict

    Point:      1 mV
    NO VERDICT
    Reason:     the divisor (high - low) might be zero

    Point:      11 mV
    TOO CLOSE TO CALL
    Result:     100.298 to 101.3061
    Tolerance:  99 to 101
    Retake:     low (knowing it exactly would narrow the result by about 40%)
    Splits:     0

    Point:      101 mV
    PASS
    Result:     100.05977 to 100.34034
    Tolerance:  99 to 101
    Retake:     out (knowing it exactly would narrow the result by about 71%)
    Splits:     0

    """

  expect_report(input, 4, stdout)
}

test "a root or an overflow at a point is given as its reason" with scenarios {
  input = """
    formula: sqrt(x) * y^400
    tolerance: 0 to 2
    y = 1
    point: negative
    x = -1 to 1
    point: huge
    x = 1
    y = 10
    point: sound
    x = 1 to 4
    """

  stdout = """
    NO VERDICT
    Points:     1 pass, 0 fail, 0 too close to call, 2 no verdict

    Point:      negative
    NO VERDICT
    Reason:     sqrt(x) might be the root of a negative number

    Point:      huge
    NO VERDICT
    Reason:     a value in the formula might be too large to hold

    Point:      sound
    PASS
    Result:     1 to 2
    Tolerance:  0 to 2
    Retake:     x (knowing it exactly would narrow the result by about 100%)
    Splits:     0

    """

  expect_report(input, 4, stdout)
}

test "a point that fails outranks one with no verdict" with scenarios {
  input = """
    {amplifier}
    point: 1 mV
    high = 0.00103
    out = 0.003
    point: 101 mV
    high = 0.101
    out = 9.7
    """

  stdout = """
    FAIL
    Points:     0 pass, 1 fail, 0 too close to call, 1 no verdict

    Point:      1 mV
    NO VERDICT
    Reason:     the divisor (high - low) might be zero

    Point:      101 mV
    FAIL
    Result:     96.86425 to 97.13586
    Tolerance:  99 to 101
    Retake:     out (knowing it exactly would narrow the result by about 71%)
    Splits:     0

    """

  expect_report(input, 1, stdout)
}
