// Takes each test point to its own outcome, and those to one verdict on the instrument.
import system
import ./calibration { TestPoint }
import ./outcome { FailedCheck, Outcome, outcome_of }
import ./verdict { Verdict }

pub data PointOutcome { label: Text, outcome: Outcome }

// The points' outcomes, in the order of the file.
pub data Summary { points: List<PointOutcome> }

pub fn assess_points(points: [TestPoint]) -> Summary {
  var done = List<PointOutcome>()
  for point in points {
    outcome = outcome_of(point.calibration) catch check {
      fail FailedCheck { reason: "at the point \"{point.label}\", {check.reason}" }
    }

    done.push(PointOutcome { label: point.label, outcome })
  }

  Summary { points: done }
}

// Here and below, none stands for "no verdict".
fn Summary.count(self, verdict: Verdict?) -> Int {
  @points.count(point => point.outcome.verdict() == verdict)
}

fn Summary.has(self, verdict: Verdict?) -> Bool {
  @points.any(point => point.outcome.verdict() == verdict)
}

pub fn Summary.verdict(self) -> Verdict? {
  if @has(:failed) { return :failed }
  if @has(none) { return none }
  if @has(:too_close) { :too_close } else { :pass }
}

const no_verdict_title = "NO VERDICT"

pub fn Summary.report(self) -> Text {
  title = @verdict()?.title else no_verdict_title
  counts = "{@count(:pass)} pass, {@count(:failed)} fail, {@count(:too_close)} too close to call, "
    + "{@count(none)} no verdict"

  "{title}\nPoints:     {counts}\n" + @points.map(point => point.report()).join("")
}

fn PointOutcome.report(self) -> Text {
  body = match @outcome {
    :assessed(assessment) => assessment.report()
    // The reason is escaped as it would be on standard error.
    :no_verdict(reason) => "{no_verdict_title}\nReason:     {system.unquoted_line(reason)}\n"
  }

  "\nPoint:      {@label}\n{body}"
}
