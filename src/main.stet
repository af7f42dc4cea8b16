// bounds [FILE]
//
// Bounds a calibration's result, and says whether it passes, fails or is too close to call.
import cli
import io
import system
import ./assessment { assess }
import ./calibration { Calibration }
import ./formula { Undefined }
import ./rounding { BadPair, Overflow }
import ./samples { StraySample }
import ./verdict { Verdict }

// Bounds a calibration's result. Exits with 0 for a pass, 1 for a fail and 3 if it's too close to
// call.
data Options {
  file: cli.File?,  // the calibration, or standard input if there's none
}

Options is cli.Cli { file as "FILE" }

table exit_code(verdict: Verdict) -> u8 {
  :pass      => 0
  :failed    => 1
  :too_close => 3
}

const bad_input_or_output: u8 = 2
const no_bounds: u8 = 4
const failed_check: u8 = 5

// Why a run ended with no verdict.
type Stop { exit_code: u8, message: Text }

fn read_calibration(file: cli.File?) -> Calibration {
  bytes = io.reader_or_stdin(file?.path()).read_all() catch e {
    fail Stop { exit_code: bad_input_or_output, message: "{e}" }
  }

  // Anything that isn't UTF-8 is harmless in a comment, and a mistake anywhere else.
  calibration.parse(bytes.utf8_lossy()) catch mistake {
    fail Stop { exit_code: bad_input_or_output, message: mistake.message }
  }
}

fn explain(undefined: Undefined) -> Text {
  match undefined.risk {
    :zero_divisor => "the divisor {undefined.operand.text} might be zero"
    :negative_root => "sqrt({undefined.operand.text}) might be the root of a negative number"
  }
}

fn no_verdict(exit_code: u8, reason: Str) -> Stop {
  Stop { exit_code, message: "no verdict: {reason}" }
}

fn run(options: Options) -> Verdict {
  calibration = read_calibration(options.file)
  assessment = assess(calibration) catch e {
    fail match e {
      Undefined(undefined) => no_verdict(no_bounds, explain(undefined))
      Overflow(_) => no_verdict(no_bounds, "a value in the formula might be too large to hold")
      StraySample(sample) =>
        no_verdict(failed_check, "the bounds miss a sampled result, at [{sample.values}]")
      BadPair(bad) => no_verdict(
        failed_check,
        "the C code rounded {bad.nearest} down to {bad.pair.down} and up to {bad.pair.up}",
      )
    }
  }

  io.write_stdout(assessment.report()) catch e {
    fail Stop { exit_code: bad_input_or_output, message: "the report is incomplete: {e}" }
  }

  assessment.verdict
}

fn main() -> u8 {
  options = cli.read<Options>("bounds") catch e { return cli.report(e) }
  verdict = run(options) catch stop {
    return io.report(stop.exit_code, "bounds: {system.unquoted_line(stop.message)}")
  }

  exit_code(verdict)
}
