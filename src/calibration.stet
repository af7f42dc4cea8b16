// Reads a calibration file, whose lines may come in any order:
//
//     formula: volts / amps
//     tolerance: 100 +/- 0.5%
//     volts = 9.998 to 10.002
//     amps = 0.1 +/- 0.00005  # a comment
import scan { ParseError, Scanner }
import ./exact { Exact, NumberError }
import ./formula { Formula, Truth }
import ./interval { Interval }
import ./margin { eat_plus_or_minus, read_margin }
import ./notation { Names, read_formula, read_name, read_number, token_start }
import ./verdict { Range }

// A range as it was typed, and the floats around it.
pub type Given { pub readonly exact: Range, pub readonly floats: Interval }
  claim @floats.encloses(@exact.low, @exact.high)

// Narrows the range to its exact middle.
pub fn Given.pinned(self) -> Given {
  middle = @exact.low.add(@exact.high).multiply(Exact.of_float(0.5))
  exact = Range { low: middle, high: middle }
  Given { exact, floats: Interval.around(exact) else panic("both ends are within the floats") }
}

pub fn Given.can_narrow(self) -> Bool { @exact.low != @exact.high }

pub data Measurement { name: Text, range: Given }

pub data Calibration {
  formula: Formula,
  tolerance: Given,
  measurements: List<Measurement>,  // those that the formula uses, in the order of the file
  unused_names: List<Text>,         // the others, which may be a sign of a slip in the formula
}

// Whether each measurement is in its range, exactly as that was typed.
pub spec fn Calibration.allows(self, truth: Truth) -> Bool {
  truth.values.size == @measurements.size
    and every i, measurement in @measurements { measurement.range.exact.holds(truth.values[i]) }
}

pub fn Calibration.inputs(self) -> List<Interval> {
  claim every truth: Truth {
    if @allows(truth) { truth.is_in(result) }
  } by {
    prove every i, measurement in @measurements {
      measurement.range.floats.holds(truth.values[i])
    } by {
      given = measurement.range
      interval.range_is_held(truth.values[i], given.exact.low, given.exact.high, given.floats)
    }
  }

  @measurements.map(measurement => measurement.range.floats)
}

// The point without floats, and with a typed end or middle in place of a float beside it.
pub fn Calibration.as_typed(self, point: [F64]) -> List<Exact> {
  List.filled_by(point.size, i => @measurements[i].range.exact.nearest(Exact.of_float(point[i])))
}

// A mistake in the file, with its place if it has one.
pub data Mistake { message: Text }

fn Mistake.on_line(index: Size, error: ParseError) -> Mistake {
  Mistake { message: "line {index + 1}, column {error.column}: {error.message}" }
}

// What the lines have given so far. The formula is left unread until every name is known.
type Draft {
  formula: (Size, Scanner)? = none,
  tolerance: Given? = none,
  measurements: List<Measurement> = [],
  names: Names = Map(),
}

pub fn parse(text: Str) -> Calibration {
  var draft = Draft {}
  for index, line in text.trim_prefix("\u{feff}").lines() {
    draft.read_line(index, line) catch e { fail Mistake.on_line(index, e) }
  }

  unused_names = draft.remove_unused()
  formula = draft.parsed_formula()
  tolerance = draft.tolerance else fail Mistake { message: "there's no tolerance: line" }
  Calibration { formula, tolerance, measurements: draft.measurements, unused_names }
}

fn Draft.parsed_formula(self) -> Formula {
  (index, unread) = @formula else fail Mistake { message: "there's no formula: line" }
  var input = copy unread
  read_formula(edit input, @names) catch e { fail Mistake.on_line(index, e) }
}

// Removes the measurements that the formula never mentions, or every split would copy them, and
// returns their names. The rest get new positions.
fn Draft.remove_unused(edit self) -> List<Text> {
  uses = @parsed_formula().census().uses
  listed = replace(edit @measurements, [])
  @names.clear()

  var unused_names = List<Text>()
  for index, measurement in listed {
    if uses.has(index) { @add(measurement) } else { unused_names.push(measurement.name) }
  }

  unused_names
}

fn Draft.add(edit self, take measurement: Measurement) {
  @names[measurement.name] = @measurements.size
  @measurements.push(measurement)
}

fn Draft.read_line(edit self, index: Size, line: Str) {
  from line

  var input = scan.new(line.cut('#').0)
  start = token_start(edit input)
  if input.is_at_end() { return }

  name = read_name(edit input) else ""
  if name == "formula" and input.eat_token(":") {
    if @formula is not none { fail input.error_at(start, "there's already a formula") }
    @formula = (index, input)
  } else if name == "tolerance" and input.eat_token(":") {
    if @tolerance is not none { fail input.error_at(start, "there's already a tolerance") }
    @tolerance = read_given(edit input)
  } else if name != "" and input.eat_token("=") {
    if @names.has(name) { fail input.error_at(start, "{name} is already given") }
    @add(Measurement { name, range: read_given(edit input) })
  } else {
    fail input.error_at(start, "expected formula:, tolerance: or a name and =")
  }
}

// Reads a range that takes up the rest of the line.
fn read_given(edit input: Scanner) -> Given {
  start = token_start(edit input)
  (low, high) = read_ends(edit input)
  if input.skip_to_token() is not none {
    fail input.error("expected a range such as 9.9 to 10.1, 10 +/- 0.1 or 10 +/- 1%")
  }

  if not low.is_at_most(high) {
    fail input.error_at(start, "the low value is above the high one")
  }

  exact = Range { low, high }
  floats = Interval.around(exact) else fail input.error_at(start, NumberError.too_large.message)
  Given { exact, floats }
}

fn read_ends(edit input: Scanner) -> (Exact, Exact) {
  first = read_signed_number(edit input)
  if input.eat_token("to") { return (first, read_signed_number(edit input)) }
  if not eat_plus_or_minus(edit input) { return (first, first) }

  margin = read_margin(edit input)
  amount = margin.amount(first.abs()) else fail input.error(NumberError.too_fine.message)
  (first.subtract(amount), first.add(amount))
}

fn read_signed_number(edit input: Scanner) -> Exact {
  if input.eat_token("-") { return read_number(edit input).negate() }
  _ = input.eat_token("+")
  read_number(edit input)
}
