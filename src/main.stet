// bounds [FILE]
//
// Bounds a calibration's result, and says whether it passes, fails or is too close to call.
import cli
import io
import system
import ./assessment { assess }
import ./calibration { Calibration, TestPoint }
import ./formula { Undefined }
import ./outcome { outcome_of, unsettled }
import ./plan { Plan, parse }
import ./points { Summary, assess_points }
import ./range { Range }
import ./verdict { Verdict }

// Bounds a calibration's result. Exits with 0 for a pass, 1 for a fail and 3 if it's too close to
// call.
data Options {
  file: cli.File?,  // the calibration, or standard input if there's none
}

Options is cli.Cli { file as "FILE" }

table exit_code(verdict: Verdict) -> u8 {
  :pass      => 0
  :failed    => 1
  :too_close => 3
}

const bad_input_or_output: u8 = 2
const no_bounds: u8 = 4
const failed_check: u8 = 5

// Why a run ended with no verdict.
type Stop { exit_code: u8, message: Text }

fn read_plan(file: cli.File?) -> Plan {
  bytes = io.reader_or_stdin(file?.path()).read_all() catch e {
    fail Stop { exit_code: bad_input_or_output, message: "{e}" }
  }

  // Anything that isn't UTF-8 is harmless in a comment or a label, and a mistake anywhere else.
  parse(bytes.utf8_lossy()) catch mistake {
    fail Stop { exit_code: bad_input_or_output, message: mistake.message }
  }
}

fn no_verdict(exit_code: u8, reason: Str) -> Stop {
  Stop { exit_code, message: "no verdict: {reason}" }
}

// Returns the exit code, once the report is printed.
fn run(options: Options) -> u8 {
  claim every run_single failed stop { fails Stop { message, .. } and message == stop.message }

  plan = read_plan(options.file)
  if plan.single is some(calibration) { run_single(calibration) } else { run_points(plan.points) }
}

fn run_single(calibration: Calibration) -> u8 {
  claim before io.write_stdout(text) {
    any assess returned made { text == made.report() }
  }

  // The user is told of a divisor or a root by its own text, and whether the work ran out on it.
  claim every assess failed problem {
    if problem is Undefined { risk, operand, ran_out_of_work } {
      trouble = match risk {
        :zero_divisor => "the divisor {operand.text} might be zero"
        :negative_root => "sqrt({operand.text}) might be the root of a negative number"
      }

      fails Stop { message, .. }
        and message == "no verdict: {trouble}{if ran_out_of_work { unsettled } else { "" }}"
    }
  }

  outcome = outcome_of(calibration) catch check { fail no_verdict(failed_check, check.reason) }
  match outcome {
    :assessed(assessment) => {
      print_report(assessment.report())
      exit_code(assessment.verdict)
    }
    :no_verdict(reason) => fail no_verdict(no_bounds, reason)
  }
}

fn run_points(points: [TestPoint]) -> u8 {
  claim before io.write_stdout(text) {
    any assess_points returned summary { text == summary.report() }
  }

  summary = assess_points(points) catch check { fail no_verdict(failed_check, check.reason) }
  print_report(summary.report())
  overall_exit_code(summary)
}

fn overall_exit_code(summary: Summary) -> u8 {
  claim result == documented_overall_code(summary)

  if summary.verdict() is some(verdict) { exit_code(verdict) } else { no_bounds }
}

fn print_report(report: Str) {
  io.write_stdout(report) catch e {
    fail Stop { exit_code: bad_input_or_output, message: "the report is incomplete: {e}" }
  }
}

// The exit code that README.md gives for a range and a tolerance.
spec fn documented_code(range: Range, tolerance: Range) -> Int {
  if range.is_all_within(tolerance) { 0 } else if range.is_all_outside(tolerance) { 1 } else { 3 }
}

// The one that it gives for a file with points.
spec fn documented_overall_code(summary: Summary) -> Int {
  opaque

  if has_code(summary, 1) { return 1 }
  if has_code(summary, 4) { return 4 }
  if has_code(summary, 3) { 3 } else { 0 }
}

spec fn has_code(summary: Summary, code: Int) -> Bool {
  any point in summary.points {
    match point.outcome {
      :assessed(made) => documented_code(made.range, made.tolerance) == code
      :no_verdict(_) => code == 4
    }
  }
}

fn main() -> u8 {
  // Apart from --help, all that it prints is one report, on the file that it read.
  claim never uses Stdout except [io.write_stdout, cli.read, cli.report]
  claim never uses io.write_stdout except [run_single, run_points]
  claim parse.calls.size <= 1, io.write_stdout.calls.size <= 1
  claim run_single.calls.size + run_points.calls.size <= 1
  claim before run_single(_) {
    any parse returned plan { plan.points.is_empty() }
  }

  claim before assess_points(given) {
    any parse returned plan { given.size > 0 and identical(given, plan.points) }
  }

  claim if run_points never called { assess.calls.size <= 1 }
  claim before assess(given) {
    any parse returned plan {
      if plan.single is some(read) { identical(given, read) }
    }
  }

  // The exit code is that of the verdict if the report was printed, and that of no verdict if not.
  claim if io.write_stdout returned _ {
    if run_points called {
      every assess_points returned summary { result == documented_overall_code(summary) }
    } else {
      every assess returned made { result == documented_code(made.range, made.tolerance) }
    }
  } else {
    cli.report called or result is 2 | 4 | 5
  }

  // In a file without points, a divisor or a root gets one message, the one from run_single.
  claim if run_points never called and assess failed Undefined { .. } {
    result == 4 and io.report.calls.size == 1
  }

  claim before io.report(_, line) {
    every run failed stop { line == "bounds: {system.unquoted_line(stop.message)}" }
  }

  options = cli.read<Options>("bounds") catch e { return cli.report(e) }
  run(options) catch stop {
    io.report(stop.exit_code, "bounds: {system.unquoted_line(stop.message)}")
  }
}
