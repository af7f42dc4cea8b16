// Takes each test point to its own outcome, and those to one verdict on the instrument.
import system
import ./assessment { assess }
import ./calibration { TestPoint }
import ./outcome { FailedCheck, Outcome, outcome_of }
import ./rounding { BadPair }
import ./samples { StraySample }
import ./verdict { Verdict }

pub data PointOutcome { label: Text, outcome: Outcome }

// The points' outcomes, in the order of the file.
pub data Summary { points: List<PointOutcome> }

pub fn assess_points(points: [TestPoint]) -> Summary {
  // Each point is reported in its place, with the outcome of its own calibration and nothing else.
  claim if succeeds {
    result.points.size == points.size and every i, point in points {
      result.points[i].label == point.label
        and result.points[i].outcome.is_outcome_of(point.calibration)
    }
  }

  // It stops exactly when a check fails, so a point with no verdict doesn't stop the others.
  claim fails == (assess failed BadPair { .. } or assess failed StraySample { .. })

  var done = List<PointOutcome>()
  for point in points {
    outcome = outcome_of(point.calibration) catch check {
      fail FailedCheck { reason: "at the point \"{point.label}\", {check.reason}" }
    }

    done.push(PointOutcome { label: point.label, outcome })
  }

  Summary { points: done }
}

// Here and below, none stands for "no verdict".
fn Summary.count(self, verdict: Verdict?) -> Int {
  @points.count(point => point.outcome.verdict() == verdict)
}

fn Summary.has(self, verdict: Verdict?) -> Bool {
  @points.any(point => point.outcome.verdict() == verdict)
}

pub fn Summary.verdict(self) -> Verdict? {
  // The instrument passes exactly when every point's range is all within its tolerance, and fails
  // exactly when some point's is all outside.
  claim (result == :pass) == every point in @points {
    point.outcome is :assessed(made) and made.range.is_all_within(made.tolerance)
  }

  claim (result == :failed) == any point in @points {
    point.outcome is :assessed(made) and made.range.is_all_outside(made.tolerance)
  }

  if @has(:failed) { return :failed }
  if @has(none) { return none }
  if @has(:too_close) { :too_close } else { :pass }
}

const no_verdict_title = "NO VERDICT"

pub fn Summary.report(self) -> Text {
  claim result.starts_with(match @verdict() {
    some(:pass) => "PASS\n"
    some(:failed) => "FAIL\n"
    some(:too_close) => "TOO CLOSE TO CALL\n"
    none => "NO VERDICT\n"
  })

  claim result.ends_with(@point_reports())

  title = @verdict()?.title else no_verdict_title
  counts = "{@count(:pass)} pass, {@count(:failed)} fail, {@count(:too_close)} too close to call, "
    + "{@count(none)} no verdict"

  "{title}\nPoints:     {counts}\n" + @point_reports()
}

fn Summary.point_reports(self) -> Text { @points.map(point => point.report()).join("") }

fn PointOutcome.report(self) -> Text {
  claim if @outcome is :assessed(made) { result == "\nPoint:      {@label}\n{made.report()}" }

  body = match @outcome {
    :assessed(assessment) => assessment.report()
    // The reason is escaped as it would be on standard error.
    :no_verdict(reason) => "{no_verdict_title}\nReason:     {system.unquoted_line(reason)}\n"
  }

  "\nPoint:      {@label}\n{body}"
}
