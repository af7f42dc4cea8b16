// Which measurement the report says to retake, and when it adds the caution.
import server/scenarios
import /src/main { expect_report }

test "the retake is right when each measurement is read once" with scenarios {
  input = """
    formula: 100 * abs(shown / ref - 1)
    tolerance: 0 to 0.06
    shown = 9.998 +/- 0.003
    ref = 10 +/- 0.005
    """

  stdout = """
    TOO CLOSE TO CALL
    Result:     0 to 0.099951
    Tolerance:  0 to 0.06
    Retake:     ref (knowing it exactly would narrow the result by about 50%)
    Splits:     0

    """

  expect_report(input, 3, stdout)
}

test "the retake is right when the bounds needed splitting" with scenarios {
  input = """
    formula: a * c + a + c
    tolerance: -20 to 60
    a = -4 to 6
    c = 1 to 5
    """

  stdout = """
    PASS
    Result:     -19.032 to 41
    Tolerance:  -20 to 60
    Retake:     a (knowing it exactly would narrow the result by about 87%)
    Splits:     15

    """

  expect_report(input, 0, stdout)
}

test "the retake allows for an extreme that moves to another corner" with scenarios {
  input = """
    formula: 100 * abs(shown - ref) / ref
    tolerance: 0 to 0.06
    shown = 9.998 +/- 0.003
    ref = 10 +/- 0.005
    """

  stdout = """
    TOO CLOSE TO CALL
    Result:     0 to 0.10001
    Tolerance:  0 to 0.06
    Retake:     ref (knowing it exactly would narrow the result by about 50%)
    Splits:     1

    """

  expect_report(input, 3, stdout)
}

test "the retake's percentage allows for an extreme that moves" with scenarios {
  set_time_limit(120s)
  input = """
    formula: 200 * abs(a - b) / (a + b)
    tolerance: 0 to 0.05
    a = 9.999 +/- 0.002
    b = 10 +/- 0.007
    """

  stdout = """
    TOO CLOSE TO CALL
    Result:     0 to 0.099981
    Tolerance:  0 to 0.05
    Retake:     b (knowing it exactly would narrow the result by about 70%)
    Splits:     1811

    """

  expect_report(input, 3, stdout)
}

test "the retake allows for a measurement whose effect changes sign" with scenarios {
  input = """
    formula: 100 * (1 + a * dt) / (1 + b * dt)
    tolerance: 100 +/- 0.0001
    a = 11.7e-6 +/- 0.9e-6
    b = 11.1e-6 +/- 0.4e-6
    dt = 0.35 +/- 0.65
    """

  stdout = """
    TOO CLOSE TO CALL
    Result:     99.99992974 to 100.00019022
    Tolerance:  99.9999 to 100.0001
    Retake:     dt (knowing it exactly would narrow the result by about 65%)
    Splits:     142

    """

  expect_report(input, 3, stdout)
}

test "a tie for the retake goes by the order of the file" with scenarios {
  input = """
    formula: (a - b) * (a - b)
    tolerance: -1 to 5
    b = 1 to 3
    a = 1 to 3
    """

  stdout = """
    PASS
    Result:     -0.004 to 4
    Tolerance:  -1 to 5
    Retake:     b (knowing it exactly would narrow the result by about 75%)
    Splits:     93

    """

  expect_report(input, 0, stdout)
}

test "there's nothing to retake when only rounding widens the result" with scenarios {
  input = """
    formula: 100 * abs(shown - ref) / ref
    tolerance: 0 to 0.06
    shown = 9.998
    ref = 10
    room = 23 +/- 1
    """

  stdout = """
    PASS
    Result:     0.019999999999988915 to 0.02000000000000668
    Tolerance:  0 to 0.06
    Retake:     nothing, since no one measurement would narrow the result
    Splits:     0
    Not used:   room

    """

  expect_report(input, 0, stdout)
}

test "advice that may rest on a lesser peak gets a caution" with scenarios {
  input = """
    formula: (1 + 1e-20 * (x + 2 / (1 + 1e6 * (x - 0.1)^2) + 1.5 * y)) - 1
    tolerance: 0 to 1
    x = 0 to 1
    y = 0 to 1
    """

  stdout = """
    PASS
    Result:     0 to 2.2205e-16
    Tolerance:  0 to 1
    Retake:     y (knowing it exactly would narrow the result by about 60%)
    Caution:    that advice is a best guess, since its search wasn't complete
    Splits:     0

    """

  expect_report(input, 0, stdout)
}
