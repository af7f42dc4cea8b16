// Reads a calibration file, whose lines may come in any order:
//
//     formula: volts / amps
//     tolerance: 100 +/- 0.5%
//     volts = 9.998 to 10.002
//     amps = 0.1 +/- 0.00005  # a comment
//     accuracy: volts +/- 50 ppm + 0.0001
//
// A line such as "point: 10 V" begins a test point, whose own lines replace those above the first.
import scan { ParseError, Scanner }
import unicode
import ./exact { Exact, NumberError, one }
import ./formula { Formula, Truth }
import ./interval { Interval }
import ./margin { Margin, NamedShare, eat_plus_or_minus, read_margin, read_tolerance_margin }
import ./notation { Names, check_formula, read_formula, read_name, read_number, token_start }
import ./verdict { Range }

// A range as it was typed, and the floats around it.
pub type Given { pub readonly exact: Range, pub readonly floats: Interval }
  claim @floats.encloses(@exact.low, @exact.high)

// Returns none if an end is too large for a float.
pub fn Given.new(take exact: Range) -> Given? {
  claim if result is some(given) { identical(given.exact, exact) }

  floats = try Interval.around(exact)
  Given { exact, floats }
}

// Narrows the range to its exact middle.
pub fn Given.pinned(self) -> Given {
  middle = @exact.low.add(@exact.high).multiply(Exact.of_float(0.5))
  Given.new(Range { low: middle, high: middle }) else panic("both ends are within the floats")
}

pub fn Given.can_narrow(self) -> Bool { @exact.low != @exact.high }

// Moves both ends outward. The amount is none if it had too many decimal places.
fn Given.widened(self, amount: Exact?) -> Given {
  claim if succeeds {
    amount is some(margin)
      and result.exact.low.value() == @exact.low.value() - margin.value()
      and result.exact.high.value() == @exact.high.value() + margin.value()
  }

  margin = amount else fail NumberError.too_fine
  exact = Range { low: @exact.low.subtract(margin), high: @exact.high.add(margin) }
  Given.new(exact) else fail NumberError.too_large
}

pub data Measurement { name: Text, range: Given }

pub data Calibration {
  formula: Formula,
  tolerance: Given,
  measurements: List<Measurement>,  // those that the formula uses, in the order of the file
  unused_names: List<Text>,         // those that nothing uses, which may be a sign of a slip
}

pub data TestPoint { label: Text, calibration: Calibration }

// What a file asks for. Each point is a whole calibration, with nothing left of how it was shared.
// As a variant, this stalls the proof of any claim about the calls of `parse`.
pub type Plan {
  pub readonly single: Calibration? = none,
  pub readonly points: List<TestPoint> = [],
}
  // It has one or the other, so no instrument passes for want of points.
  claim (@single is none) == (@points.size > 0)

// Whether each measurement is in its range, exactly as that was typed.
pub spec fn Calibration.allows(self, truth: Truth) -> Bool {
  truth.values.size == @measurements.size
    and every i, measurement in @measurements { measurement.range.exact.holds(truth.values[i]) }
}

pub fn Calibration.inputs(self) -> List<Interval> {
  claim every truth: Truth {
    if @allows(truth) { truth.is_in(result) }
  } by {
    prove every i, measurement in @measurements {
      measurement.range.floats.holds(truth.values[i])
    } by {
      given = measurement.range
      interval.range_is_held(truth.values[i], given.exact.low, given.exact.high, given.floats)
    }
  }

  @measurements.map(measurement => measurement.range.floats)
}

// The point without floats, and with a typed end or middle in place of a float beside it.
pub fn Calibration.as_typed(self, point: [F64]) -> List<Exact> {
  List.filled_by(point.size, i => @measurements[i].range.exact.nearest(Exact.of_float(point[i])))
}

// A mistake in the file, with its place if it has one.
pub data Mistake { message: Text }

fn Mistake.on_line(index: Size, error: ParseError) -> Mistake {
  Mistake { message: "line {index + 1}, column {error.column}: {error.message}" }
}

// A mistake that only shows once the line is put together with others.
fn Mistake.about_line(index: Size, message: Str) -> Mistake {
  Mistake { message: "line {index + 1}: {message}" }
}

// Each measurement's range by its name, in the order of the file.
type Ranges = Map<Text, Given>

// A tolerance's line. Its shares of measurements are still to be added to its range.
data Tolerance { line: Size, range: Given, shares: List<NamedShare> }

// Whether the limits are further out than the range by exactly the sum of these shares.
spec fn adds_shares(range: Range, shares: [NamedShare], ranges: Ranges, limits: Range) -> Bool {
  added = limits.high.value() - range.high.value()
  range.low.value() - limits.low.value() == added
    and (every share in shares { ranges.has(share.name) })
    and added * one() * 2_000_000 == shares.sum(share => {
      if ranges.get(share.name) is some(named) { share.scaled_value(named.exact) } else { 0 }
    })
}

fn Tolerance.limits(self, ranges: Ranges) -> Given {
  claim if succeeds { adds_shares(@range.exact, @shares, ranges, result.exact) }

  var limits = @range
  for share in @shares {
    named = ranges.get(share.name) else fail missing(@line, share.name)
    limits = limits.widened(share.amount(named.exact)) catch problem {
      fail Mistake.about_line(@line, problem.message)
    }
  }

  limits
}

data Accuracy { line: Size, margin: Margin }

// Whether both ends have moved out by exactly the margin, with its shares of the larger end.
spec fn Accuracy.widens(self, typed: Range, wide: Range) -> Bool {
  opaque

  added = wide.high.value() - typed.high.value()
  size = max(typed.low.value().abs(), typed.high.value().abs())
  typed.low.value() - wide.low.value() == added and @margin.comes_to(added, size)
}

fn Accuracy.applied_to(self, typed: Given) -> Given {
  claim if succeeds { @widens(typed.exact, result.exact) }

  typed.widened(@margin.amount(typed.exact.magnitude())) catch problem {
    fail Mistake.about_line(@line, problem.message)
  }
}

fn with_accuracies(typed: Ranges, accuracies: Map<Text, Accuracy>) -> Ranges {
  // No accuracy is dropped, even one with a misspelt name, and no other range changes.
  claim if succeeds {
    every name: Text {
      if accuracies.get(name) is some(accuracy) {
        typed.get(name) is some(narrow)
          and result.get(name) is some(wide)
          and accuracy.widens(narrow.exact, wide.exact)
      } else {
        identical(result.get(name), typed.get(name))
      }
    }
  }

  var ranges = copy typed
  for name, accuracy in accuracies {
    ranges[name] = accuracy.applied_to(typed.get(name) else fail missing(accuracy.line, name))
  }

  ranges
}

fn missing(line: Size, name: Str) -> Mistake {
  Mistake.about_line(line, "no measurement is named {name}")
}

// The shared lines, or a point's own.
type Section {
  tolerance: Tolerance? = none,
  ranges: Ranges = Map(),
  accuracies: Map<Text, Accuracy> = Map(),
}

fn Section.replaced_by(self, own: Section) -> Section {
  Section {
    tolerance: own.tolerance else @tolerance,
    ranges: overlaid(@ranges, own.ranges),
    accuracies: overlaid(@accuracies, own.accuracies),
  }
}

// Whether a calibration that was made with these lines uses any of them.
fn Section.bears_on(self, calibration: Calibration) -> Bool {
  if @tolerance is not none { return true }
  unused = Set.of(calibration.unused_names)
  @ranges.any((name, _) => not unused.has(name))
    or @accuracies.any((name, _) => not unused.has(name))
}

// An entry that's replaced keeps its place in the order.
fn overlaid<T: Copy>(common: Map<Text, T>, own: Map<Text, T>) -> Map<Text, T> {
  claim every name: Text {
    identical(result.get(name), own.get(name) else common.get(name))
  }

  var merged = copy common
  for name, value in own { merged[name] = value }
  merged
}

type DraftPoint { label: Text, line: Size, own: Section = Section {} }

// What the lines have given so far. The formula is left unread until every name is known.
type Draft {
  formula: (Size, Scanner)? = none,
  common: Section = Section {},
  points: List<DraftPoint> = [],
  labels: Set<Text> = Set(),
}

pub fn parse(text: Str) -> Plan {
  // A lone carriage return ends a line too, which `lines` doesn't allow for.
  with_line_feeds = text.replace("\r\n", "\n").replace("\r", "\n")

  var draft = Draft {}
  for index, line in with_line_feeds.trim_prefix("\u{feff}").lines() {
    draft.read_line(index, line) catch e { fail Mistake.on_line(index, e) }
  }

  if draft.points.is_empty() { return Plan { single: draft.calibration(draft.common) } }

  // A formula that's malformed isn't the fault of any one point.
  (index, input) = draft.formula_line()
  check_formula(input) catch e { fail Mistake.on_line(index, e) }
  Plan { points: draft.points.map(point => draft.test_point(point)) }
}

fn Draft.test_point(self, point: DraftPoint) -> TestPoint {
  calibration = @calibration(@common.replaced_by(point.own)) catch mistake {
    fail Mistake {
      message: "{mistake.message} (for the point \"{point.label}\" on line {point.line + 1})",
    }
  }

  if not point.own.bears_on(calibration) {
    fail Mistake.about_line(
      point.line,
      "the point \"{point.label}\" needs its own tolerance, or its own measurement or accuracy for "
        + "a name that the formula or the tolerance uses",
    )
  }

  TestPoint { label: point.label, calibration }
}

fn Draft.calibration(self, section: Section) -> Calibration {
  // What's assessed has this section's accuracies, and all of its tolerance's shares.
  claim if succeeds {
    any with_accuracies(typed, accuracies) returned ranges {
      identical(typed, section.ranges)
        and identical(accuracies, section.accuracies)
        and (every measurement in result.measurements {
          ranges.get(measurement.name) is some(range) and identical(range, measurement.range)
        })
        and section.tolerance is some(given)
        and adds_shares(given.range.exact, given.shares, ranges, result.tolerance.exact)
    }
  }

  uses = @parsed_formula(section.ranges.keys()).census().uses
  tolerance = section.tolerance else fail Mistake { message: "there's no tolerance: line" }
  ranges = with_accuracies(section.ranges, section.accuracies)
  tolerance_names = Set.of(tolerance.shares.map(share => share.name))

  // Those that the formula never mentions are left out, or every split would copy them.
  var measurements = List<Measurement>(), unused_names = List<Text>()
  for index, name in ranges.keys() {
    invariant every measurement in measurements {
      ranges.get(measurement.name) is some(range) and identical(range, measurement.range)
    }

    if uses.has(index) {
      measurements.push(Measurement { name, range: ranges[name] })
    } else if not tolerance_names.has(name) {
      unused_names.push(name)
    }
  }

  formula = @parsed_formula(measurements.map(measurement => measurement.name))
  Calibration { formula, tolerance: tolerance.limits(ranges), measurements, unused_names }
}

fn Draft.formula_line(self) -> (Size, Scanner) {
  @formula else fail Mistake { message: "there's no formula: line" }
}

// The formula refers to each measurement by its position in `listed`.
fn Draft.parsed_formula(self, listed: [Text]) -> Formula {
  (index, unread) = @formula_line()
  var input = copy unread, names: Names = Map()
  for position, name in listed { names[name] = position }
  read_formula(edit input, names) catch e { fail Mistake.on_line(index, e) }
}

fn Draft.read_line(edit self, index: Size, line: Str) {
  from line

  var input = scan.new(line.cut('#').0)
  start = token_start(edit input)
  if input.is_at_end() { return }

  name = read_name(edit input) else ""
  if name == "formula" and input.eat_token(":") {
    if not @points.is_empty() {
      fail input.error_at(start, "a formula can't be inside a point")
    }

    if @formula is not none { fail input.error_at(start, "there's already a formula") }
    @formula = (index, input)
  } else if name == "point" and input.eat_token(":") {
    label = unicode.trim(input.rest)
    if label.is_empty() { fail input.error("expected the point's label") }
    if @labels.has(label) {
      fail input.error_at(start, "there's already a point \"{label}\"")
    }

    @labels.add(label)
    @points.push(DraftPoint { label, line: index })
  } else {
    edit section = if @points.is_empty() { @common } else { @points[@points.size - 1].own }
    section.read_line(index, start, name, edit input)
  }
}

// Reads the rest of a line that has `name` at `start`.
fn Section.read_line(edit self, index: Size, start: Size, name: Str, edit input: Scanner) {
  if name == "tolerance" and input.eat_token(":") {
    if @tolerance is not none { fail input.error_at(start, "there's already a tolerance") }
    (range, shares) = read_tolerance(edit input)
    @tolerance = Tolerance { line: index, range, shares }
  } else if name == "accuracy" and input.eat_token(":") {
    (measured, margin) = read_accuracy(edit input)
    if @accuracies.has(measured) {
      fail input.error_at(start, "there's already an accuracy for {measured}")
    }

    @accuracies[measured] = Accuracy { line: index, margin }
  } else if name != "" and input.eat_token("=") {
    if @ranges.has(name) { fail input.error_at(start, "{name} is already given") }
    @ranges[name] = read_measurement(edit input)
  } else {
    fail input.error_at(start, "expected point:, accuracy:, formula:, tolerance: or a name and =")
  }
}

const accuracy_expected = "expected an accuracy such as ref +/- 50 ppm + 0.0001"

// Reads a measurement's name and a margin, which take up the rest of the line.
fn read_accuracy(edit input: Scanner) -> (Text, Margin) {
  name = read_name(edit input) else fail input.error(accuracy_expected)
  if not eat_plus_or_minus(edit input) { fail input.error(accuracy_expected) }
  margin = read_margin(edit input)
  if input.skip_to_token() is not none { fail input.error(accuracy_expected) }
  (name, margin)
}

// Reads a range that takes up the rest of the line.
fn read_measurement(edit input: Scanner) -> Given {
  start = token_start(edit input)
  first = read_signed_number(edit input)
  if not eat_plus_or_minus(edit input) { return read_high_end(edit input, start, first) }

  margin = read_margin(edit input)
  around_middle(edit input, start, first, margin)
}

// Reads a range likewise, and the shares of measurements that are still to be added to it.
fn read_tolerance(edit input: Scanner) -> (Given, List<NamedShare>) {
  start = token_start(edit input)
  first = read_signed_number(edit input)
  if not eat_plus_or_minus(edit input) { return (read_high_end(edit input, start, first), []) }

  (margin, shares) = read_tolerance_margin(edit input, middle: first)
  (around_middle(edit input, start, first, margin), shares)
}

// With no "to", the range is one exact number. Here and below, `start` is where the range began.
fn read_high_end(edit input: Scanner, start: Size, low: Exact) -> Given {
  high = if input.eat_token("to") { read_signed_number(edit input) } else { low }
  finish_range(edit input, start, low, high)
}

fn around_middle(edit input: Scanner, start: Size, middle: Exact, margin: Margin) -> Given {
  end = input.text_since(0).trim_end().size
  amount = margin.amount(middle.abs()) else fail input.error_at(end, NumberError.too_fine.message)
  finish_range(edit input, start, middle.subtract(amount), middle.add(amount))
}

// Fails unless the line is over, and these ends make a range that floats can hold.
fn finish_range(edit input: Scanner, start: Size, take low: Exact, take high: Exact) -> Given {
  if input.skip_to_token() is not none {
    fail input.error("expected a range such as 9.9 to 10.1, 10 +/- 0.1 or 10 +/- 1%")
  }

  if not low.is_at_most(high) {
    fail input.error_at(start, "the low value is above the high one")
  }

  Given.new(Range { low, high }) else fail input.error_at(start, NumberError.too_large.message)
}

fn read_signed_number(edit input: Scanner) -> Exact {
  if input.eat_token("-") { return read_number(edit input).negate() }
  _ = input.eat_token("+")
  read_number(edit input)
}
