// Reads a calibration file, whose lines may come in any order:
//
//     formula: volts / amps
//     tolerance: 100 +/- 0.5%
//     volts = 9.998 to 10.002
//     amps = 0.1 +/- 0.00005  # a comment
//     accuracy: volts +/- 50 ppm + 0.0001
import scan { ParseError, Scanner }
import ./exact { Exact, NumberError }
import ./formula { Formula, Truth }
import ./interval { Interval }
import ./margin { Margin, NamedShare, eat_plus_or_minus, read_margin }
import ./notation { Names, read_formula, read_name, read_number, token_start }
import ./verdict { Range }

// A range as it was typed, and the floats around it.
pub type Given { pub readonly exact: Range, pub readonly floats: Interval }
  claim @floats.encloses(@exact.low, @exact.high)

// Narrows the range to its exact middle.
pub fn Given.pinned(self) -> Given {
  middle = @exact.low.add(@exact.high).multiply(Exact.of_float(0.5))
  exact = Range { low: middle, high: middle }
  Given { exact, floats: Interval.around(exact) else panic("both ends are within the floats") }
}

pub fn Given.can_narrow(self) -> Bool { @exact.low != @exact.high }

// Moves both ends outward. The amount is none if it had too many decimal places.
fn Given.widened(self, amount: Exact?) -> Given {
  margin = amount else fail NumberError.too_fine
  exact = Range { low: @exact.low.subtract(margin), high: @exact.high.add(margin) }
  Given { exact, floats: Interval.around(exact) else fail NumberError.too_large }
}

pub data Measurement { name: Text, range: Given }

pub data Calibration {
  formula: Formula,
  tolerance: Given,
  measurements: List<Measurement>,  // those that the formula uses, in the order of the file
  unused_names: List<Text>,         // those that nothing uses, which may be a sign of a slip
}

pub data TestPoint { label: Text, calibration: Calibration }

// Whether each measurement is in its range, exactly as that was typed.
pub spec fn Calibration.allows(self, truth: Truth) -> Bool {
  truth.values.size == @measurements.size
    and every i, measurement in @measurements { measurement.range.exact.holds(truth.values[i]) }
}

pub fn Calibration.inputs(self) -> List<Interval> {
  claim every truth: Truth {
    if @allows(truth) { truth.is_in(result) }
  } by {
    prove every i, measurement in @measurements {
      measurement.range.floats.holds(truth.values[i])
    } by {
      given = measurement.range
      interval.range_is_held(truth.values[i], given.exact.low, given.exact.high, given.floats)
    }
  }

  @measurements.map(measurement => measurement.range.floats)
}

// The point without floats, and with a typed end or middle in place of a float beside it.
pub fn Calibration.as_typed(self, point: [F64]) -> List<Exact> {
  List.filled_by(point.size, i => @measurements[i].range.exact.nearest(Exact.of_float(point[i])))
}

// A mistake in the file, with its place if it has one.
pub data Mistake { message: Text }

fn Mistake.on_line(index: Size, error: ParseError) -> Mistake {
  Mistake { message: "line {index + 1}, column {error.column}: {error.message}" }
}

// A mistake that only shows once the line is put together with others.
fn Mistake.about_line(index: Size, message: Str) -> Mistake {
  Mistake { message: "line {index + 1}: {message}" }
}

// Each measurement's range by its name, in the order of the file.
type Ranges = Map<Text, Given>

// A tolerance's line. Its shares of measurements are still to be added to its range.
data Tolerance { line: Size, range: Given, shares: List<NamedShare> }

fn Tolerance.limits(self, ranges: Ranges) -> Given {
  var limits = @range
  for share in @shares {
    named = ranges.get(share.name) else fail missing(@line, share.name)
    limits = limits.widened(share.amount(named.exact)) catch problem {
      fail Mistake.about_line(@line, problem.message)
    }
  }

  limits
}

data Accuracy { line: Size, margin: Margin }

fn Accuracy.applied_to(self, typed: Given) -> Given {
  typed.widened(@margin.amount(typed.exact.magnitude())) catch problem {
    fail Mistake.about_line(@line, problem.message)
  }
}

fn with_accuracies(typed: Ranges, accuracies: Map<Text, Accuracy>) -> Ranges {
  var ranges = copy typed
  for name, accuracy in accuracies {
    ranges[name] = accuracy.applied_to(typed.get(name) else fail missing(accuracy.line, name))
  }

  ranges
}

fn missing(line: Size, name: Str) -> Mistake {
  Mistake.about_line(line, "no measurement is named {name}")
}

// What the lines have given so far. The formula is left unread until every name is known.
type Draft {
  formula: (Size, Scanner)? = none,
  tolerance: Tolerance? = none,
  ranges: Ranges = Map(),
  accuracies: Map<Text, Accuracy> = Map(),
}

pub fn parse(text: Str) -> Calibration {
  var draft = Draft {}
  for index, line in text.trim_prefix("\u{feff}").lines() {
    draft.read_line(index, line) catch e { fail Mistake.on_line(index, e) }
  }

  draft.calibration()
}

fn Draft.calibration(self) -> Calibration {
  uses = @parsed_formula(@ranges.keys()).census().uses
  tolerance = @tolerance else fail Mistake { message: "there's no tolerance: line" }
  ranges = with_accuracies(@ranges, @accuracies)
  tolerance_names = Set.of(tolerance.shares.map(share => share.name))

  // Those that the formula never mentions are left out, or every split would copy them.
  var measurements = List<Measurement>(), unused_names = List<Text>()
  for index, entry in ranges.entry_list() {
    if uses.has(index) {
      measurements.push(Measurement { name: entry.key, range: entry.value })
    } else if not tolerance_names.has(entry.key) {
      unused_names.push(entry.key)
    }
  }

  formula = @parsed_formula(measurements.map(measurement => measurement.name))
  Calibration { formula, tolerance: tolerance.limits(ranges), measurements, unused_names }
}

// The formula refers to each measurement by its position in `listed`.
fn Draft.parsed_formula(self, listed: [Text]) -> Formula {
  (index, unread) = @formula else fail Mistake { message: "there's no formula: line" }
  var input = copy unread, names: Names = Map()
  for position, name in listed { names[name] = position }
  read_formula(edit input, names) catch e { fail Mistake.on_line(index, e) }
}

fn Draft.read_line(edit self, index: Size, line: Str) {
  from line

  var input = scan.new(line.cut('#').0)
  start = token_start(edit input)
  if input.is_at_end() { return }

  name = read_name(edit input) else ""
  if name == "formula" and input.eat_token(":") {
    if @formula is not none { fail input.error_at(start, "there's already a formula") }
    @formula = (index, input)
  } else if name == "tolerance" and input.eat_token(":") {
    if @tolerance is not none { fail input.error_at(start, "there's already a tolerance") }
    (range, shares) = read_given(edit input, is_tolerance: true)
    @tolerance = Tolerance { line: index, range, shares }
  } else if name == "accuracy" and input.eat_token(":") {
    (measured, margin) = read_accuracy(edit input)
    if @accuracies.has(measured) {
      fail input.error_at(start, "there's already an accuracy for {measured}")
    }

    @accuracies[measured] = Accuracy { line: index, margin }
  } else if name != "" and input.eat_token("=") {
    if @ranges.has(name) { fail input.error_at(start, "{name} is already given") }
    @ranges[name] = read_given(edit input, is_tolerance: false).0
  } else {
    fail input.error_at(start, "expected accuracy:, formula:, tolerance: or a name and =")
  }
}

const accuracy_expected = "expected an accuracy such as ref +/- 50 ppm + 0.0001"

// Reads a measurement's name and a margin, which take up the rest of the line.
fn read_accuracy(edit input: Scanner) -> (Text, Margin) {
  name = read_name(edit input) else fail input.error(accuracy_expected)
  if not eat_plus_or_minus(edit input) { fail input.error(accuracy_expected) }
  (margin, _) = read_margin(edit input, is_tolerance: false)
  if input.skip_to_token() is not none { fail input.error(accuracy_expected) }
  (name, margin)
}

// Reads a range that takes up the rest of the line. Only a tolerance has shares left over.
fn read_given(edit input: Scanner, is_tolerance: Bool) -> (Given, List<NamedShare>) {
  start = token_start(edit input)
  (low, high, shares) = read_ends(edit input, is_tolerance)
  if input.skip_to_token() is not none {
    fail input.error("expected a range such as 9.9 to 10.1, 10 +/- 0.1 or 10 +/- 1%")
  }

  if not low.is_at_most(high) {
    fail input.error_at(start, "the low value is above the high one")
  }

  exact = Range { low, high }
  floats = Interval.around(exact) else fail input.error_at(start, NumberError.too_large.message)
  (Given { exact, floats }, shares)
}

fn read_ends(edit input: Scanner, is_tolerance: Bool) -> (Exact, Exact, List<NamedShare>) {
  first = read_signed_number(edit input)
  if input.eat_token("to") { return (first, read_signed_number(edit input), []) }
  if not eat_plus_or_minus(edit input) { return (first, first, []) }

  (margin, shares) = read_margin(edit input, is_tolerance)
  amount = margin.amount(first.abs()) else fail input.error(NumberError.too_fine.message)
  (first.subtract(amount), first.add(amount), shares)
}

fn read_signed_number(edit input: Scanner) -> Exact {
  if input.eat_token("-") { return read_number(edit input).negate() }
  _ = input.eat_token("+")
  read_number(edit input)
}
