import scan
import ./calibration { Calibration }
import ./formula { Formula }
import ./interval { Interval }
import ./notation
import ./plan

pub fn interval(low: F64, high: F64) -> Interval { Interval { low, high } }

// Reads a formula whose measurements are x, y and z, in that order.
pub fn formula_in(text: Str) -> Formula {
  var input = scan.new(text)
  notation.read_formula(edit input, Map.of_pairs([("x", 0), ("y", 1), ("z", 2)]))
}

// Reads a file that has no points.
pub fn calibration_in(text: Str) -> Calibration {
  plan.parse(text).single else panic("the file has points")
}

// The message about a file's first mistake, or "accepted".
pub fn complaint(text: Str) -> Text {
  _ = plan.parse(text) catch mistake { return mistake.message }
  "accepted"
}
