// Puts a file's lines together into a whole calibration, or into one for each test point from the
// shared lines and its own.
import ./calibration { Calibration, Given, Measurement, TestPoint }
import ./exact { one }
import ./lines { Accuracy, Draft, DraftPoint, Mistake, Ranges, Section, Tolerance, read_lines }
import ./margin { NamedShare }
import ./range { Range }

// What a file asks for. Each point is a whole calibration, with nothing left of how it was shared.
// As a variant, this stalls the proof of any claim about the calls of `parse`.
pub type Plan {
  pub readonly single: Calibration? = none,
  pub readonly points: List<TestPoint> = [],
}
  // It has one or the other, so no instrument passes for want of points.
  claim (@single is none) == (@points.size > 0)

pub fn parse(text: Str) -> Plan {
  draft = read_lines(text)
  if draft.points.is_empty() {
    return Plan { single: calibration_from(draft, draft.common) }
  }

  // A formula that's malformed isn't the fault of any one point.
  draft.check_formula()
  Plan { points: draft.points.map(point => test_point(draft, point)) }
}

fn test_point(draft: Draft, point: DraftPoint) -> TestPoint {
  calibration = calibration_from(draft, merged(draft.common, point.own)) catch mistake {
    fail Mistake {
      message: "{mistake.message} (for the point \"{point.label}\" on line {point.line + 1})",
    }
  }

  if not bears_on(point.own, calibration) {
    fail Mistake.about_line(
      point.line,
      "the point \"{point.label}\" needs its own tolerance, or its own measurement or accuracy for "
        + "a name that the formula or the tolerance uses",
    )
  }

  TestPoint { label: point.label, calibration }
}

// A point's own lines replace the shared ones.
fn merged(common: Section, own: Section) -> Section {
  Section {
    tolerance: own.tolerance else common.tolerance,
    ranges: overlaid(common.ranges, own.ranges),
    accuracies: overlaid(common.accuracies, own.accuracies),
  }
}

// An entry that's replaced keeps its place in the order.
fn overlaid<T: Copy>(common: Map<Text, T>, own: Map<Text, T>) -> Map<Text, T> {
  claim every name: Text {
    identical(result.get(name), own.get(name) else common.get(name))
  }

  var both = copy common
  for name, value in own { both[name] = value }
  both
}

// Whether a calibration that was made with the section's lines uses any of them.
fn bears_on(section: Section, calibration: Calibration) -> Bool {
  if section.tolerance is not none { return true }
  unused = Set.of(calibration.unused_names)
  section.ranges.any((name, _) => not unused.has(name))
    or section.accuracies.any((name, _) => not unused.has(name))
}

fn calibration_from(draft: Draft, section: Section) -> Calibration {
  // What's assessed has this section's accuracies, and all of its tolerance's shares.
  claim if succeeds {
    any with_accuracies(typed, accuracies) returned ranges {
      identical(typed, section.ranges)
        and identical(accuracies, section.accuracies)
        and (every measurement in result.measurements {
          ranges.get(measurement.name) is some(range) and identical(range, measurement.range)
        })
        and section.tolerance is some(given)
        and adds_shares(given.range.exact, given.shares, ranges, result.tolerance.exact)
    }
  }

  uses = draft.parsed_formula(section.ranges.keys()).census().uses
  tolerance = section.tolerance else fail Mistake { message: "there's no tolerance: line" }
  ranges = with_accuracies(section.ranges, section.accuracies)
  tolerance_names = Set.of(tolerance.shares.map(share => share.name))

  // Those that the formula never mentions are left out, or every split would copy them.
  var measurements = List<Measurement>(), unused_names = List<Text>()
  for index, name in ranges.keys() {
    invariant every measurement in measurements {
      ranges.get(measurement.name) is some(range) and identical(range, measurement.range)
    }

    if uses.has(index) {
      measurements.push(Measurement { name, range: ranges[name] })
    } else if not tolerance_names.has(name) {
      unused_names.push(name)
    }
  }

  formula = draft.parsed_formula(measurements.map(measurement => measurement.name))
  Calibration { formula, tolerance: limits_of(tolerance, ranges), measurements, unused_names }
}

fn with_accuracies(typed: Ranges, accuracies: Map<Text, Accuracy>) -> Ranges {
  // No accuracy is dropped, even one with a misspelt name, and no other range changes.
  claim if succeeds {
    every name: Text {
      if accuracies.get(name) is some(accuracy) {
        typed.get(name) is some(narrow)
          and result.get(name) is some(wide)
          and widens(accuracy, narrow.exact, wide.exact)
      } else {
        identical(result.get(name), typed.get(name))
      }
    }
  }

  var ranges = copy typed
  for name, accuracy in accuracies {
    ranges[name] = widened_by(accuracy, typed.get(name) else fail missing(accuracy.line, name))
  }

  ranges
}

// Whether both ends have moved out by exactly the margin, with its shares of the larger end.
spec fn widens(accuracy: Accuracy, typed: Range, wide: Range) -> Bool {
  opaque

  added = wide.high.value() - typed.high.value()
  size = max(typed.low.value().abs(), typed.high.value().abs())
  typed.low.value() - wide.low.value() == added and accuracy.margin.comes_to(added, size)
}

fn widened_by(accuracy: Accuracy, typed: Given) -> Given {
  claim if succeeds { widens(accuracy, typed.exact, result.exact) }

  typed.widened(accuracy.margin.amount(typed.exact.magnitude())) catch problem {
    fail Mistake.about_line(accuracy.line, problem.message)
  }
}

// Whether the limits are further out than the range by exactly the sum of these shares.
spec fn adds_shares(range: Range, shares: [NamedShare], ranges: Ranges, limits: Range) -> Bool {
  added = limits.high.value() - range.high.value()
  range.low.value() - limits.low.value() == added
    and (every share in shares { ranges.has(share.name) })
    and added * one() * 2_000_000 == shares.sum(share => {
      if ranges.get(share.name) is some(named) { share.scaled_value(named.exact) } else { 0 }
    })
}

fn limits_of(tolerance: Tolerance, ranges: Ranges) -> Given {
  claim if succeeds {
    adds_shares(tolerance.range.exact, tolerance.shares, ranges, result.exact)
  }

  var limits = tolerance.range
  for share in tolerance.shares {
    named = ranges.get(share.name) else fail missing(tolerance.line, share.name)
    limits = limits.widened(share.amount(named.exact)) catch problem {
      fail Mistake.about_line(tolerance.line, problem.message)
    }
  }

  limits
}

fn missing(line: Size, name: Str) -> Mistake {
  Mistake.about_line(line, "no measurement is named {name}")
}
