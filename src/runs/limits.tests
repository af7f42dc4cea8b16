// Results that end on a limit of the tolerance, or just beside one.
import server/scenarios { run_command }
import /src/main { expect_report, with_tool }

test "an exact result on a limit passes" with scenarios {
  input = """
    formula: shown - ref
    tolerance: 0 +/- 0.003
    ref = 1
    shown = 1.003
    """

  stdout = """
    PASS
    Result:     0.003 to 0.003
    Tolerance:  -0.003 to 0.003
    Retake:     nothing, since no one measurement would narrow the result
    Splits:     0

    """

  expect_report(input, 0, stdout)
}

test "the end that isn't on a limit is shown as its bound" with scenarios {
  input = """
    formula: shown - ref
    tolerance: 0 +/- 0.05
    shown = 10.04
    ref = 10 +/- 0.01
    """

  stdout = """
    PASS
    Result:     0.029999 to 0.05
    Tolerance:  -0.05 to 0.05
    Retake:     ref (knowing it exactly would narrow the result by about 100%)
    Splits:     0

    """

  expect_report(input, 0, stdout)
}

test "a result passes with an end on each limit" with scenarios {
  input = """
    formula: gap
    tolerance: 0.1 to 0.3
    gap = 0.2 +/- 0.1
    """

  stdout = """
    PASS
    Result:     0.1 to 0.3
    Tolerance:  0.1 to 0.3
    Retake:     gap (knowing it exactly would narrow the result by about 100%)
    Splits:     0

    """

  expect_report(input, 0, stdout)
}

test "an exact measurement may repeat in a result on a limit" with scenarios {
  input = """
    formula: 100 * (shown - ref) / ref
    tolerance: 0 +/- 0.05
    ref = 10
    shown = 9.996 +/- 0.001
    """

  stdout = """
    PASS
    Result:     -0.05 to -0.029999
    Tolerance:  -0.05 to 0.05
    Retake:     shown (knowing it exactly would narrow the result by about 100%)
    Splits:     0

    """

  expect_report(input, 0, stdout)
}

test "a result on a limit passes though a quotient in it is no decimal" with scenarios {
  input = """
    formula: unknown / known * standard
    tolerance: 100 +/- 0.1%
    unknown = 1.001
    known = 3
    standard = 300
    """

  stdout = """
    PASS
    Result:     100.1 to 100.1
    Tolerance:  99.9 to 100.1
    Retake:     nothing, since no one measurement would narrow the result
    Splits:     0

    """

  expect_report(input, 0, stdout)
}

test "a result on a limit may have a power and a size" with scenarios {
  input = """
    formula: abs(volts^2 / ohms - shown)
    tolerance: 0 to 0.021
    volts = 1 to 1.1
    ohms = 10
    shown = 0.1 to 0.11
    room = 23 +/- 1
    """

  stdout = """
    PASS
    Result:     0 to 0.021
    Tolerance:  0 to 0.021
    Retake:     volts (knowing it exactly would narrow the result by about 52%)
    Splits:     0
    Not used:   room

    """

  expect_report(input, 0, stdout)
}

test "bounds that pass by themselves are shown, though the result is on a limit" with scenarios {
  input = """
    formula: abs(shown - ref)
    tolerance: 0 to 0.003
    shown = 0.1
    ref = 0.1
    """

  stdout = """
    PASS
    Result:     0 to 1.3878e-17
    Tolerance:  0 to 0.003
    Retake:     nothing, since no one measurement would narrow the result
    Splits:     0

    """

  expect_report(input, 0, stdout)
}

test "nothing is said of the work in exact fractions, if that runs out" with scenarios {
  input = """
    formula: x^1000000000 + 0.1
    tolerance: 0.1 to 1
    x = 0 to 0.5
    """

  stdout = """
    TOO CLOSE TO CALL
    Result:     0.09999999999999999 to 0.10000000000000002
    Tolerance:  0.1 to 1
    Retake:     nothing, since no one measurement would narrow the result
    Splits:     0

    """

  expect_report(input, 3, stdout)
}

test "a result that's outside by less than the machine can hold doesn't pass" with scenarios {
  with_tool(() => {
    input = "formula: x\ntolerance: 0 to 1\nx = 1.00000000000000000000000001"
    expect run_command("", input: input).exit_code == 3
  })
}

test "points pass on a limit, with their margins and accuracies" with scenarios {
  input = """
    formula: shown - ref
    tolerance: 0 +/- 0.1% of ref + 0.002
    accuracy: shown +/- 0.001

    point: 1 V
    ref = 1
    shown = 1.001

    point: 10 V
    ref = 10
    shown = 10.011

    point: -10 V
    ref = -10
    shown = -10.011
    """

  stdout = """
    PASS
    Points:     3 pass, 0 fail, 0 too close to call, 0 no verdict

    Point:      1 V
    PASS
    Result:     0 to 0.0020001
    Tolerance:  -0.003 to 0.003
    Retake:     shown (knowing it exactly would narrow the result by about 100%)
    Splits:     0

    Point:      10 V
    PASS
    Result:     0.0099999 to 0.012
    Tolerance:  -0.012 to 0.012
    Retake:     shown (knowing it exactly would narrow the result by about 100%)
    Splits:     0

    Point:      -10 V
    PASS
    Result:     -0.012 to -0.0099999
    Tolerance:  -0.012 to 0.012
    Retake:     shown (knowing it exactly would narrow the result by about 100%)
    Splits:     0

    """

  expect_report(input, 0, stdout)
}

test "a point that's across a limit, or runs outward from it, is still too close" with scenarios {
  input = """
    formula: shown - ref
    tolerance: 0 +/- 0.003
    ref = 1

    point: on the limit
    shown = 0.997

    point: across it
    shown = 1.003 +/- 0.0005

    point: from it outward
    shown = 1.003 to 1.004

    point: one count over
    shown = 1.004 +/- 0.0005
    """

  stdout = """
    FAIL
    Points:     1 pass, 1 fail, 2 too close to call, 0 no verdict

    Point:      on the limit
    PASS
    Result:     -0.003 to -0.003
    Tolerance:  -0.003 to 0.003
    Retake:     nothing, since no one measurement would narrow the result
    Splits:     0

    Point:      across it
    TOO CLOSE TO CALL
    Result:     0.0024999 to 0.0035001
    Tolerance:  -0.003 to 0.003
    Retake:     shown (knowing it exactly would narrow the result by about 100%)
    Splits:     0

    Point:      from it outward
    TOO CLOSE TO CALL
    Result:     0.0029999 to 0.0040001
    Tolerance:  -0.003 to 0.003
    Retake:     shown (knowing it exactly would narrow the result by about 100%)
    Splits:     0

    Point:      one count over
    FAIL
    Result:     0.0034999 to 0.0045001
    Tolerance:  -0.003 to 0.003
    Retake:     shown (knowing it exactly would narrow the result by about 100%)
    Splits:     0

    """

  expect_report(input, 1, stdout)
}
