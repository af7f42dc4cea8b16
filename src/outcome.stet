// What comes of one calibration, whether or not it gets a verdict.
import ./assessment { Assessment, assess }
import ./calibration { Calibration }
import ./formula { Undefined }
import ./rounding { BadPair, Overflow }
import ./samples { StraySample }
import ./verdict { Verdict }

pub type Outcome = assessed(Assessment) | no_verdict(reason: Text)

pub fn Outcome.verdict(self) -> Verdict? {
  if self is :assessed(assessment) { assessment.verdict } else { none }
}

// Whether this is what came of assessing that very calibration.
pub spec fn Outcome.is_outcome_of(self, calibration: Calibration) -> Bool {
  match self {
    :assessed(assessment) => any assess(given) returned made {
      identical(given, calibration) and identical(made, assessment)
    }
    :no_verdict(reason) => any assess(given) failed problem {
      identical(given, calibration) and match problem {
        Undefined(undefined) => tells_of(reason, undefined)
        Overflow(_) => reason == "a value in the formula might be too large to hold"
        else => false
      }
    }
  }
}

// Whether the reason names the divisor or the root by its own text, and says if the work ran out.
pub spec fn tells_of(reason: Str, undefined: Undefined) -> Bool {
  trouble = match undefined.risk {
    :zero_divisor => "the divisor {undefined.operand.text} might be zero"
    :negative_root => "sqrt({undefined.operand.text}) might be the root of a negative number"
  }

  reason == "{trouble}{if undefined.ran_out_of_work { unsettled } else { "" }}"
}

// One of the program's checks on itself failed, so none of its results can be trusted.
pub data FailedCheck { reason: Text }

pub fn outcome_of(calibration: Calibration) -> Outcome {
  claim if succeeds { result.is_outcome_of(calibration) }
  claim fails == (assess failed BadPair { .. } or assess failed StraySample { .. })
  claim assess.calls.size == 1

  assessment = assess(calibration) catch e {
    return match e {
      Undefined(undefined) => :no_verdict(explain(undefined))
      Overflow(_) => :no_verdict("a value in the formula might be too large to hold")
      StraySample(sample) => fail FailedCheck {
        reason: "the bounds miss a sampled result, at [{sample.values}]",
      }
      BadPair(bad) => fail FailedCheck {
        reason: "the C code rounded {bad.nearest} down to {bad.pair.down} and up to {bad.pair.up}",
      }
    }
  }

  :assessed(assessment)
}

pub const unsettled =
  ", but the work ran out before that was settled: try using each name once, as in a^2 for a*a"

fn explain(undefined: Undefined) -> Text {
  claim tells_of(result, undefined)

  trouble = match undefined.risk {
    :zero_divisor => "the divisor {undefined.operand.text} might be zero"
    :negative_root => "sqrt({undefined.operand.text}) might be the root of a negative number"
  }

  if undefined.ran_out_of_work { trouble + unsettled } else { trouble }
}
