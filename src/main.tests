// These tests run the real main, and the real C code, on a simulated machine. This file has the
// command itself and the helpers, and runs/ has a file for each other subject.
import server/scenarios { CommandResult, run_command }

const shunt = "formula: volts / amps\nvolts = 9.998 to 10.002\namps = 0.1 +/- 0.05%\n"

pub fn with_tool(scene: fn()) {
  scenarios.run(main, autostart: false, files: [("shunt", shunt + "tolerance: 99 to 101")], scene)
}

pub fn stopped(exit_code: u8, message: Str) -> CommandResult {
  CommandResult { exit_code, stderr: "bounds: {message}\n" }
}

pub fn expect_report(input: Str, exit_code: u8, stdout: Str) {
  with_tool(() => {
    expect run_command("", input: input) == CommandResult { exit_code, stdout }
  })
}

pub fn expect_mistake(input: Str, message: Str) {
  with_tool(() => { expect run_command("", input: input) == stopped(2, message) })
}

test "a file gets a report" with scenarios {
  with_tool(() => {
    expect run_command("shunt") == CommandResult {
      stdout: """
        PASS
        Result:     99.93003 to 100.07004
        Tolerance:  99 to 101
        Retake:     amps (knowing it exactly would narrow the result by about 71%)
        Splits:     0

        """,
    }
  })
}

test "the other verdicts have their own exit codes" with scenarios {
  with_tool(() => {
    outside = run_command("", input: shunt + "tolerance: 101 to 102")
    expect outside.exit_code == 1 and outside.stdout.starts_with("FAIL\n")

    astride = run_command("", input: shunt + "tolerance: 100 to 102")
    expect astride.exit_code == 3 and astride.stdout.starts_with("TOO CLOSE TO CALL\n")
  })
}

test "measurements that the formula leaves out are listed" with scenarios {
  with_tool(() => {
    report = run_command("", input: shunt + "tolerance: 100\nleads = 0.01\nroom = 23").stdout
    expect report.ends_with("Splits:     0\nNot used:   leads, room\n")
  })
}

test "bad input is reported" with scenarios {
  with_tool(() => {
    expect run_command("missing") == stopped(2, "\"missing\": no such file or folder")
    expect run_command("", input: "formula: x")
      == stopped(2, "line 1, column 10: no measurement is named x")
    expect run_command("--help").stdout.contains("usage")
  })
}

test "margins and accuracies work in a file without points" with scenarios {
  input = """
    tolerance: -10 +/- 1% + 0.5% of span + 200ppm of point + 1e-3
    accuracy: point +/- 1%
    formula: point + ppm
    point = -11 to -9
    ppm = 0.5 +/- 2% + 400 ppm + 1e-3
    span = 300 to 500
    room = 23 +/- 1
    """

  stdout = """
    PASS
    Result:     -10.6213 to -8.3787
    Tolerance:  -12.103 to -7.897
    Retake:     point (knowing it exactly would narrow the result by about 99%)
    Splits:     0
    Not used:   room

    """

  expect_report(input, 0, stdout)
}

test "a misspelt accuracy isn't ignored" with scenarios {
  input = """
    formula: shown - ref
    tolerance: 0 +/- 0.01
    accuracy: reff +/- 1%
    ref = 10
    shown = 10.006
    """

  expect_mistake(input, "line 3: no measurement is named reff")
}

test "a point that lacks a measurement is named, and there's no report" with scenarios {
  input = """
    formula: shown - ref
    tolerance: 0 +/- 0.1% of ref + 0.002
    accuracy: ref +/- 50 ppm + 0.0001
    accuracy: shown +/- 0.0005
    point: first
    ref = 1
    shown = 1.001
    point: second
    shown = 10.006
    """

  expect_mistake(
    input,
    `line 1, column 18: no measurement is named ref (for the point "second" on line 8)`,
  )
}

const not_filled_in = "needs its own tolerance, or its own measurement or accuracy for a name that "
  + "the formula or the tolerance uses"

test "a point that was never filled in is a mistake" with scenarios {
  input = """
    formula: shown - ref
    tolerance: 0 +/- 0.01
    ref = 0
    shown = 0
    point: zero
    shown = 0.001
    point: 10V
    # to do

    """

  expect_mistake(input, "line 7: the point \"10V\" {not_filled_in}")
}

test "a point whose only line is misspelt is a mistake" with scenarios {
  input = """
    formula: shown - ref
    tolerance: 0 +/- 0.01
    ref = 10
    shown = 10
    point: warm
    shwon = 10.5
    point: cold
    shown = 10.002

    """

  expect_mistake(input, "line 5: the point \"warm\" {not_filled_in}")
}

test "a carriage return ends a comment" with scenarios {
  input = "formula: shown - ref\ntolerance: 0 +/- 0.003\nref = 1\nshown = 1.003\n"
    + "# note\raccuracy: ref +/- 0.001\n"

  stdout = """
    TOO CLOSE TO CALL
    Result:     0.0019999 to 0.0040001
    Tolerance:  -0.003 to 0.003
    Retake:     ref (knowing it exactly would narrow the result by about 100%)
    Splits:     0

    """

  expect_report(input, 3, stdout)
}

test "a file with points may mix its line endings" with scenarios {
  input = "formula: shown - ref\rtolerance: 0 +/- 0.1% of span + 0.002\r\nspan = 0\r"
    + "ref = 0 +/- 1% + 0.0001\rshown = 0.001 +/- 0.0005\r"
    + "point: own tolerance\rtolerance: 0 +/- 0.1% of ref + 0.0002\r\r"
    + "point: own span  # only the tolerance uses it\rspan = 10\n"
    + "point: own accuracy\raccuracy: ref +/- 50 ppm + 0.0005\r"

  stdout = """
    FAIL
    Points:     1 pass, 1 fail, 1 too close to call, 0 no verdict

    Point:      own tolerance
    FAIL
    Result:     0.0003999 to 0.0016001
    Tolerance:  -0.0002 to 0.0002
    Retake:     shown (knowing it exactly would narrow the result by about 83%)
    Splits:     0
    Not used:   span

    Point:      own span
    PASS
    Result:     0.0003999 to 0.0016001
    Tolerance:  -0.012 to 0.012
    Retake:     shown (knowing it exactly would narrow the result by about 83%)
    Splits:     0

    Point:      own accuracy
    TOO CLOSE TO CALL
    Result:     -0.0001001 to 0.0021001
    Tolerance:  -0.002 to 0.002
    Retake:     ref (knowing it exactly would narrow the result by about 55%)
    Splits:     0

    """

  expect_report(input, 1, stdout)
}

test "a share of zero in a tolerance is a mistake" with scenarios {
  margin = each("0.1% + 50 ppm of ref", "0.1% + 0.002")
  expect_mistake(
    "formula: shown - ref\nref = 10\nshown = 10.005\ntolerance: 0 +/- {margin}\n",
    "line 4, column 18: this is a share of zero, so it adds nothing: give it its own \"of NAME\", "
      + "as in 0.1% of ref",
  )
}
