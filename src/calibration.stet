// A calibration, and how a file's lines are put together into one for each point.
import ./exact { Exact, NumberError, one }
import ./formula { Formula, Truth }
import ./interval { Interval }
import ./lines { Accuracy, Draft, DraftPoint, Mistake, Ranges, Section, Tolerance, read_lines }
import ./margin { NamedShare }
import ./verdict { Range }

// A range as it was typed, and the floats around it.
pub type Given { pub readonly exact: Range, pub readonly floats: Interval }
  claim @floats.encloses(@exact.low, @exact.high)

// Returns none if an end is too large for a float.
pub fn Given.new(take exact: Range) -> Given? {
  claim if result is some(given) { identical(given.exact, exact) }

  floats = try Interval.around(exact)
  Given { exact, floats }
}

// Narrows the range to its exact middle.
pub fn Given.pinned(self) -> Given {
  middle = @exact.low.add(@exact.high).multiply(Exact.of_float(0.5))
  Given.new(Range { low: middle, high: middle }) else panic("both ends are within the floats")
}

pub fn Given.can_narrow(self) -> Bool { @exact.low != @exact.high }

// Moves both ends outward. The amount is none if it had too many decimal places.
fn Given.widened(self, amount: Exact?) -> Given {
  claim if succeeds {
    amount is some(margin)
      and result.exact.low.value() == @exact.low.value() - margin.value()
      and result.exact.high.value() == @exact.high.value() + margin.value()
  }

  margin = amount else fail NumberError.too_fine
  exact = Range { low: @exact.low.subtract(margin), high: @exact.high.add(margin) }
  Given.new(exact) else fail NumberError.too_large
}

pub data Measurement { name: Text, range: Given }

pub data Calibration {
  formula: Formula,
  tolerance: Given,
  measurements: List<Measurement>,  // those that the formula uses, in the order of the file
  unused_names: List<Text>,         // those that nothing uses, which may be a sign of a slip
}

pub data TestPoint { label: Text, calibration: Calibration }

// What a file asks for. Each point is a whole calibration, with nothing left of how it was shared.
// As a variant, this stalls the proof of any claim about the calls of `parse`.
pub type Plan {
  pub readonly single: Calibration? = none,
  pub readonly points: List<TestPoint> = [],
}
  // It has one or the other, so no instrument passes for want of points.
  claim (@single is none) == (@points.size > 0)

// Whether each measurement is in its range, exactly as that was typed.
pub spec fn Calibration.allows(self, truth: Truth) -> Bool {
  truth.values.size == @measurements.size
    and every i, measurement in @measurements { measurement.range.exact.holds(truth.values[i]) }
}

pub fn Calibration.inputs(self) -> List<Interval> {
  claim every truth: Truth {
    if @allows(truth) { truth.is_in(result) }
  } by {
    prove every i, measurement in @measurements {
      measurement.range.floats.holds(truth.values[i])
    } by {
      given = measurement.range
      interval.range_is_held(truth.values[i], given.exact.low, given.exact.high, given.floats)
    }
  }

  @measurements.map(measurement => measurement.range.floats)
}

// The point without floats, and with a typed end or middle in place of a float beside it.
pub fn Calibration.as_typed(self, point: [F64]) -> List<Exact> {
  List.filled_by(point.size, i => @measurements[i].range.exact.nearest(Exact.of_float(point[i])))
}

// Whether the limits are further out than the range by exactly the sum of these shares.
spec fn adds_shares(range: Range, shares: [NamedShare], ranges: Ranges, limits: Range) -> Bool {
  added = limits.high.value() - range.high.value()
  range.low.value() - limits.low.value() == added
    and (every share in shares { ranges.has(share.name) })
    and added * one() * 2_000_000 == shares.sum(share => {
      if ranges.get(share.name) is some(named) { share.scaled_value(named.exact) } else { 0 }
    })
}

fn limits_of(tolerance: Tolerance, ranges: Ranges) -> Given {
  claim if succeeds {
    adds_shares(tolerance.range.exact, tolerance.shares, ranges, result.exact)
  }

  var limits = tolerance.range
  for share in tolerance.shares {
    named = ranges.get(share.name) else fail missing(tolerance.line, share.name)
    limits = limits.widened(share.amount(named.exact)) catch problem {
      fail Mistake.about_line(tolerance.line, problem.message)
    }
  }

  limits
}

// Whether both ends have moved out by exactly the margin, with its shares of the larger end.
spec fn widens(accuracy: Accuracy, typed: Range, wide: Range) -> Bool {
  opaque

  added = wide.high.value() - typed.high.value()
  size = max(typed.low.value().abs(), typed.high.value().abs())
  typed.low.value() - wide.low.value() == added and accuracy.margin.comes_to(added, size)
}

fn widened_by(accuracy: Accuracy, typed: Given) -> Given {
  claim if succeeds { widens(accuracy, typed.exact, result.exact) }

  typed.widened(accuracy.margin.amount(typed.exact.magnitude())) catch problem {
    fail Mistake.about_line(accuracy.line, problem.message)
  }
}

fn with_accuracies(typed: Ranges, accuracies: Map<Text, Accuracy>) -> Ranges {
  // No accuracy is dropped, even one with a misspelt name, and no other range changes.
  claim if succeeds {
    every name: Text {
      if accuracies.get(name) is some(accuracy) {
        typed.get(name) is some(narrow)
          and result.get(name) is some(wide)
          and widens(accuracy, narrow.exact, wide.exact)
      } else {
        identical(result.get(name), typed.get(name))
      }
    }
  }

  var ranges = copy typed
  for name, accuracy in accuracies {
    ranges[name] = widened_by(accuracy, typed.get(name) else fail missing(accuracy.line, name))
  }

  ranges
}

fn missing(line: Size, name: Str) -> Mistake {
  Mistake.about_line(line, "no measurement is named {name}")
}

// A point's own lines replace the shared ones.
fn merged(common: Section, own: Section) -> Section {
  Section {
    tolerance: own.tolerance else common.tolerance,
    ranges: overlaid(common.ranges, own.ranges),
    accuracies: overlaid(common.accuracies, own.accuracies),
  }
}

// Whether a calibration that was made with the section's lines uses any of them.
fn bears_on(section: Section, calibration: Calibration) -> Bool {
  if section.tolerance is not none { return true }
  unused = Set.of(calibration.unused_names)
  section.ranges.any((name, _) => not unused.has(name))
    or section.accuracies.any((name, _) => not unused.has(name))
}

// An entry that's replaced keeps its place in the order.
fn overlaid<T: Copy>(common: Map<Text, T>, own: Map<Text, T>) -> Map<Text, T> {
  claim every name: Text {
    identical(result.get(name), own.get(name) else common.get(name))
  }

  var both = copy common
  for name, value in own { both[name] = value }
  both
}

pub fn parse(text: Str) -> Plan {
  draft = read_lines(text)
  if draft.points.is_empty() {
    return Plan { single: calibration_from(draft, draft.common) }
  }

  // A formula that's malformed isn't the fault of any one point.
  draft.check_formula()
  Plan { points: draft.points.map(point => test_point(draft, point)) }
}

fn test_point(draft: Draft, point: DraftPoint) -> TestPoint {
  calibration = calibration_from(draft, merged(draft.common, point.own)) catch mistake {
    fail Mistake {
      message: "{mistake.message} (for the point \"{point.label}\" on line {point.line + 1})",
    }
  }

  if not bears_on(point.own, calibration) {
    fail Mistake.about_line(
      point.line,
      "the point \"{point.label}\" needs its own tolerance, or its own measurement or accuracy for "
        + "a name that the formula or the tolerance uses",
    )
  }

  TestPoint { label: point.label, calibration }
}

fn calibration_from(draft: Draft, section: Section) -> Calibration {
  // What's assessed has this section's accuracies, and all of its tolerance's shares.
  claim if succeeds {
    any with_accuracies(typed, accuracies) returned ranges {
      identical(typed, section.ranges)
        and identical(accuracies, section.accuracies)
        and (every measurement in result.measurements {
          ranges.get(measurement.name) is some(range) and identical(range, measurement.range)
        })
        and section.tolerance is some(given)
        and adds_shares(given.range.exact, given.shares, ranges, result.tolerance.exact)
    }
  }

  uses = draft.parsed_formula(section.ranges.keys()).census().uses
  tolerance = section.tolerance else fail Mistake { message: "there's no tolerance: line" }
  ranges = with_accuracies(section.ranges, section.accuracies)
  tolerance_names = Set.of(tolerance.shares.map(share => share.name))

  // Those that the formula never mentions are left out, or every split would copy them.
  var measurements = List<Measurement>(), unused_names = List<Text>()
  for index, name in ranges.keys() {
    invariant every measurement in measurements {
      ranges.get(measurement.name) is some(range) and identical(range, measurement.range)
    }

    if uses.has(index) {
      measurements.push(Measurement { name, range: ranges[name] })
    } else if not tolerance_names.has(name) {
      unused_names.push(name)
    }
  }

  formula = draft.parsed_formula(measurements.map(measurement => measurement.name))
  Calibration { formula, tolerance: limits_of(tolerance, ranges), measurements, unused_names }
}
