// These tests run the real main, and the real C code, on a simulated machine. This file has the
// command itself and the helpers, and runs/ has a file for each other subject.
import server/scenarios { CommandResult, run_command }

const shunt = "formula: volts / amps\nvolts = 9.998 to 10.002\namps = 0.1 +/- 0.05%\n"

// The shared lines of a file with points.
pub const voltmeter = """
  formula: shown - ref
  tolerance: 0 +/- 0.1% of ref + 0.002
  accuracy: ref +/- 50 ppm + 0.0001
  accuracy: shown +/- 0.0005
  """

pub fn with_tool(scene: fn()) {
  scenarios.run(main, autostart: false, files: [("shunt", shunt + "tolerance: 99 to 101")], scene)
}

pub fn stopped(exit_code: u8, message: Str) -> CommandResult {
  CommandResult { exit_code, stderr: "bounds: {message}\n" }
}

pub fn expect_report(input: Str, exit_code: u8, stdout: Str) {
  with_tool(() => {
    expect run_command("", input: input) == CommandResult { exit_code, stdout }
  })
}

pub fn expect_mistake(input: Str, message: Str) {
  with_tool(() => { expect run_command("", input: input) == stopped(2, message) })
}

pub fn expect_no_verdict(input: Str, reason: Str) {
  with_tool(() => {
    expect run_command("", input: input) == stopped(4, "no verdict: {reason}")
  })
}

test "a file gets a report" with scenarios {
  with_tool(() => {
    expect run_command("shunt") == CommandResult {
      stdout: """
        PASS
        Result:     99.93003 to 100.07004
        Tolerance:  99 to 101
        Retake:     amps (knowing it exactly would narrow the result by about 71%)
        Splits:     0

        """,
    }
  })
}

test "a file may be in a folder, and begin with a byte order mark" with scenarios {
  file = """
    \u{feff}# Saved with a byte order mark
    amps = 2 to 2.5
    volts = 10 to 10.5
    tolerance: 6 to 7
    formula: volts / amps  # ohms

    """

  stdout = """
    FAIL
    Result:     4 to 5.25
    Tolerance:  6 to 7
    Retake:     amps (knowing it exactly would narrow the result by about 82%)
    Splits:     0

    """

  with_tool(() => {
    scenarios.write_file("bench/shunt.txt", file)
    expect run_command("bench/shunt.txt") == CommandResult { exit_code: 1, stdout }
  })
}

test "the other verdicts have their own exit codes" with scenarios {
  with_tool(() => {
    outside = run_command("", input: shunt + "tolerance: 101 to 102")
    expect outside.exit_code == 1 and outside.stdout.starts_with("FAIL\n")

    astride = run_command("", input: shunt + "tolerance: 100 to 102")
    expect astride.exit_code == 3 and astride.stdout.starts_with("TOO CLOSE TO CALL\n")
  })
}

test "measurements that the formula leaves out are listed" with scenarios {
  with_tool(() => {
    report = run_command("", input: shunt + "tolerance: 100\nleads = 0.01\nroom = 23").stdout
    expect report.ends_with("Splits:     0\nNot used:   leads, room\n")
  })
}

test "a missing file is reported, and there's help" with scenarios {
  with_tool(() => {
    expect run_command("missing") == stopped(2, "\"missing\": no such file or folder")
    expect run_command("--help").stdout.contains("usage")
  })
}
