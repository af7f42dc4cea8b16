// How a file is read, from its formula and margins to its line endings.
import server/scenarios
import /src/main { expect_report }

test "margins and accuracies work in a file without points" with scenarios {
  input = """
    tolerance: -10 +/- 1% + 0.5% of span + 200ppm of point + 1e-3
    accuracy: point +/- 1%
    formula: point + ppm
    point = -11 to -9
    ppm = 0.5 +/- 2% + 400 ppm + 1e-3
    span = 300 to 500
    room = 23 +/- 1
    """

  stdout = """
    PASS
    Result:     -10.6213 to -8.3787
    Tolerance:  -12.103 to -7.897
    Retake:     point (knowing it exactly would narrow the result by about 99%)
    Splits:     0
    Not used:   room

    """

  expect_report(input, 0, stdout)
}

test "a carriage return ends a comment" with scenarios {
  input = "formula: shown - ref\ntolerance: 0 +/- 0.003\nref = 1\nshown = 1.003\n"
    + "# note\raccuracy: ref +/- 0.001\n"

  stdout = """
    TOO CLOSE TO CALL
    Result:     0.0019999 to 0.0040001
    Tolerance:  -0.003 to 0.003
    Retake:     ref (knowing it exactly would narrow the result by about 100%)
    Splits:     0

    """

  expect_report(input, 3, stdout)
}

test "a file with points may mix its line endings" with scenarios {
  input = "formula: shown - ref\rtolerance: 0 +/- 0.1% of span + 0.002\r\nspan = 0\r"
    + "ref = 0 +/- 1% + 0.0001\rshown = 0.001 +/- 0.0005\r"
    + "point: own tolerance\rtolerance: 0 +/- 0.1% of ref + 0.0002\r\r"
    + "point: own span  # only the tolerance uses it\rspan = 10\n"
    + "point: own accuracy\raccuracy: ref +/- 50 ppm + 0.0005\r"

  stdout = """
    FAIL
    Points:     1 pass, 1 fail, 1 too close to call, 0 no verdict

    Point:      own tolerance
    FAIL
    Result:     0.0003999 to 0.0016001
    Tolerance:  -0.0002 to 0.0002
    Retake:     shown (knowing it exactly would narrow the result by about 83%)
    Splits:     0
    Not used:   span

    Point:      own span
    PASS
    Result:     0.0003999 to 0.0016001
    Tolerance:  -0.012 to 0.012
    Retake:     shown (knowing it exactly would narrow the result by about 83%)
    Splits:     0

    Point:      own accuracy
    TOO CLOSE TO CALL
    Result:     -0.0001001 to 0.0021001
    Tolerance:  -0.002 to 0.002
    Retake:     ref (knowing it exactly would narrow the result by about 55%)
    Splits:     0

    """

  expect_report(input, 1, stdout)
}

test "a power comes before a sign, and the other operators go from left to right" with scenarios {
  input = """
    formula: -x^2 + 12 / y / 2 - 1 - 1
    tolerance: -10 to 1
    x = -1 to 3
    y = 2 to 4
    """

  stdout = """
    PASS
    Result:     -9.5 to 1
    Tolerance:  -10 to 1
    Retake:     x (knowing it exactly would narrow the result by about 86%)
    Splits:     0

    """

  expect_report(input, 0, stdout)
}
