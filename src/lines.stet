// Reads the lines of a calibration file, which may come in any order:
//
//     formula: volts / amps
//     tolerance: 100 +/- 0.5%
//     volts = 9.998 to 10.002
//     amps = 0.1 +/- 0.00005  # a comment
//     accuracy: volts +/- 50 ppm + 0.0001
//
// A line such as "point: 10 V" begins a test point, whose own lines replace those above the first.
// Each line is read by itself here, and plan.stet puts them together.
import scan { ParseError, Scanner }
import unicode
import ./calibration { Given }
import ./exact { Exact, NumberError }
import ./formula { Formula }
import ./margin { Margin, NamedShare, eat_plus_or_minus, read_margin, read_tolerance_margin }
import ./notation { Names, check_formula, read_formula, read_name, read_number, token_start }
import ./range { Range }

// A mistake in the file, with its place if it has one.
pub data Mistake { message: Text }

fn Mistake.on_line(index: Size, error: ParseError) -> Mistake {
  Mistake { message: "line {index + 1}, column {error.column}: {error.message}" }
}

// A mistake that only shows once the line is put together with others.
pub fn Mistake.about_line(index: Size, message: Str) -> Mistake {
  Mistake { message: "line {index + 1}: {message}" }
}

// Each measurement's range by its name, in the order of the file.
pub type Ranges = Map<Text, Given>

// A tolerance's line. Its shares of measurements are still to be added to its range.
pub data Tolerance { line: Size, range: Given, shares: List<NamedShare> }

// An accuracy's line. Its measurement may be on a later one, or in a point.
pub data Accuracy { line: Size, margin: Margin }

// The shared lines, or a point's own.
pub data Section {
  tolerance: Tolerance? = none,
  ranges: Ranges = Map(),
  accuracies: Map<Text, Accuracy> = Map(),
}

pub data DraftPoint { label: Text, line: Size, own: Section = Section {} }

// What the lines have given. The formula is left unread until every name is known.
pub type Draft {
  formula: (Size, Scanner)? = none,
  pub readonly common: Section = Section {},
  pub readonly points: List<DraftPoint> = [],
  labels: Set<Text> = Set(),
}

pub fn read_lines(text: Str) -> Draft {
  var draft = Draft {}, index = 0
  for up_to_line_feed in text.trim_prefix("\u{feff}").lines() {
    // A lone carriage return ends a line too, which `lines` doesn't allow for.
    for line in up_to_line_feed.split('\r') {
      draft.read_line(index, line) catch e { fail Mistake.on_line(index, e) }
      index += 1
    }
  }

  draft
}

fn Draft.formula_line(self) -> (Size, Scanner) {
  @formula else fail Mistake { message: "there's no formula: line" }
}

// Fails if the formula is malformed, whichever measurements there turn out to be.
pub fn Draft.check_formula(self) {
  (index, input) = @formula_line()
  check_formula(input) catch e { fail Mistake.on_line(index, e) }
}

// The formula refers to each measurement by its position in `listed`.
pub fn Draft.parsed_formula(self, listed: [Text]) -> Formula {
  (index, unread) = @formula_line()
  var input = copy unread, names: Names = Map()
  for position, name in listed { names[name] = position }
  read_formula(edit input, names) catch e { fail Mistake.on_line(index, e) }
}

fn Draft.read_line(edit self, index: Size, line: Str) {
  from line

  var input = scan.new(line.cut('#').0)
  start = token_start(edit input)
  if input.is_at_end() { return }

  name = read_name(edit input) else ""
  if name == "formula" and input.eat_token(":") {
    if not @points.is_empty() {
      fail input.error_at(start, "a formula can't be inside a point")
    }

    if @formula is not none { fail input.error_at(start, "there's already a formula") }
    @formula = (index, input)
  } else if name == "point" and input.eat_token(":") {
    label = unicode.trim(input.rest)
    if label.is_empty() { fail input.error("expected the point's label") }
    if @labels.has(label) {
      fail input.error_at(start, "there's already a point \"{label}\"")
    }

    @labels.add(label)
    @points.push(DraftPoint { label, line: index })
  } else {
    edit section = if @points.is_empty() { @common } else { @points[@points.size - 1].own }
    section.read_line(index, start, name, edit input)
  }
}

// Reads the rest of a line that has `name` at `start`.
fn Section.read_line(edit self, index: Size, start: Size, name: Str, edit input: Scanner) {
  if name == "tolerance" and input.eat_token(":") {
    if @tolerance is not none { fail input.error_at(start, "there's already a tolerance") }
    (range, shares) = read_tolerance(edit input)
    @tolerance = Tolerance { line: index, range, shares }
  } else if name == "accuracy" and input.eat_token(":") {
    (measured, margin) = read_accuracy(edit input)
    if @accuracies.has(measured) {
      fail input.error_at(start, "there's already an accuracy for {measured}")
    }

    @accuracies[measured] = Accuracy { line: index, margin }
  } else if name != "" and input.eat_token("=") {
    if @ranges.has(name) { fail input.error_at(start, "{name} is already given") }
    @ranges[name] = read_measurement(edit input)
  } else {
    fail input.error_at(start, "expected point:, accuracy:, formula:, tolerance: or a name and =")
  }
}

const accuracy_expected = "expected an accuracy such as ref +/- 50 ppm + 0.0001"

// Reads a measurement's name and a margin, which take up the rest of the line.
fn read_accuracy(edit input: Scanner) -> (Text, Margin) {
  name = read_name(edit input) else fail input.error(accuracy_expected)
  if not eat_plus_or_minus(edit input) { fail input.error(accuracy_expected) }
  margin = read_margin(edit input)
  if input.skip_to_token() is not none { fail input.error(accuracy_expected) }
  (name, margin)
}

// Reads a range that takes up the rest of the line.
fn read_measurement(edit input: Scanner) -> Given {
  start = token_start(edit input)
  first = read_signed_number(edit input)
  if not eat_plus_or_minus(edit input) { return read_high_end(edit input, start, first) }

  margin = read_margin(edit input)
  around_middle(edit input, start, first, margin)
}

// Reads a range likewise, and the shares of measurements that are still to be added to it.
fn read_tolerance(edit input: Scanner) -> (Given, List<NamedShare>) {
  start = token_start(edit input)
  first = read_signed_number(edit input)
  if not eat_plus_or_minus(edit input) { return (read_high_end(edit input, start, first), []) }

  (margin, shares) = read_tolerance_margin(edit input, middle: first)
  (around_middle(edit input, start, first, margin), shares)
}

// With no "to", the range is one exact number. Here and below, `start` is where the range began.
fn read_high_end(edit input: Scanner, start: Size, low: Exact) -> Given {
  high = if input.eat_token("to") { read_signed_number(edit input) } else { low }
  finish_range(edit input, start, low, high)
}

fn around_middle(edit input: Scanner, start: Size, middle: Exact, margin: Margin) -> Given {
  end = input.text_since(0).trim_end().size
  amount = margin.amount(middle.abs()) else fail input.error_at(end, NumberError.too_fine.message)
  finish_range(edit input, start, middle.subtract(amount), middle.add(amount))
}

// Fails unless the line is over, and these ends make a range that floats can hold.
fn finish_range(edit input: Scanner, start: Size, take low: Exact, take high: Exact) -> Given {
  if input.skip_to_token() is not none {
    fail input.error("expected a range such as 9.9 to 10.1, 10 +/- 0.1 or 10 +/- 1%")
  }

  if not low.is_at_most(high) {
    fail input.error_at(start, "the low value is above the high one")
  }

  Given.new(Range { low, high }) else fail input.error_at(start, NumberError.too_large.message)
}

fn read_signed_number(edit input: Scanner) -> Exact {
  if input.eat_token("-") { return read_number(edit input).negate() }
  _ = input.eat_token("+")
  read_number(edit input)
}
