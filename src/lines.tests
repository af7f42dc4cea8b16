import ./calibration { TestPoint }
import ./helpers { calibration_in, complaint, interval }
import ./plan { parse }

test "a file may have comments, blank lines and any order" {
  calibration = calibration_in(
    "\u{feff}# Shunt\r\nformula: volts / amps # ohms\r\n\r\n amps = 2\r\nvolts=4 to 8\r\ntolerance: 3"
  )

  expect calibration.measurements.map(measurement => measurement.name) == ["amps", "volts"]
  expect calibration.formula.range_over(calibration.inputs()) == interval(2.0, 4.0)
  expect "{calibration.tolerance.exact}" == "3 to 3"
}

test complaint {
  ""                                 => "there's no formula: line"
  "formula: 1"                       => "there's no tolerance: line"
  "formula: 1\nformula: 2"           => "line 2, column 1: there's already a formula"
  "tolerance: 1\ntolerance: 2"       => "line 2, column 1: there's already a tolerance"
  "x = 1\nx = 1"                     => "line 2, column 1: x is already given"
  "x = 1 +/- 1% of x"                => "line 1, column 14: only a tolerance can have a share of a measurement"
  "accuracy: x ± 1\naccuracy: x ± 1" => "line 2, column 1: there's already an accuracy for x"
  "x: 1"                             => "line 1, column 1: expected point:, accuracy:, formula:, tolerance: or a name and ="
  "= 1"                              => "line 1, column 1: expected point:, accuracy:, formula:, tolerance: or a name and ="
  "x = 1\n\nformula: x + y"          => "line 3, column 14: no measurement is named y"
}

table Ending | text: Str {
  lf         | "\n"
  cr         | "\r"
  cr_lf      | "\r\n"
}

// The plan, or the message about a mistake.
fn read_as(text: Str) -> (List<TestPoint>, Text) {
  plan = parse(text) catch mistake { return ([], mistake.message) }
  (plan.points, "accepted")
}

test "a file is read the same way, whichever line endings it has" (endings: [Ending; 9]) {
  lines = [
    "# a comment",
    "accuracy: x ± 1",
    "formula: x + y",
    "",
    "tolerance: 1 # another",
    "point: a label",
    "x = 1",
    each("y = 2", "y = ?", "# y is missing"),
    "",
  ]

  var mixed = ""
  for index, line in lines {
    // Around an empty line, these two would be the one ending CR LF.
    is_pair = mixed.ends_with("\r") and line == "" and endings[index] == :lf
    mixed.add(line + if is_pair { "\r\n" } else { endings[index].text })
  }

  expect read_as(mixed) == read_as(lines.join("\n"))
}

test "each ending counts as one line" (endings: List<Ending>) {
  comments = endings.map(ending => "#{ending.text}").join("")
  expect complaint(comments + "?").starts_with("line {endings.size + 1}, column 1:")
}

test "nothing else ends a comment or a label" {
  other = each("\u{0}", "\u{b}", "\u{c}", "\u{1c}", "\u{1e}", "\u{85}", "\u{2028}", "\u{2029}")
  plan = parse("formula: 1 #{other}?\npoint: a{other}b\ntolerance: 1")
  expect plan.points.map(point => point.label) == ["a{other}b"]
}

// Random text rarely gets far into the parser, so it's built from these.
table Fragment | text: Str {
  formula      | "\nformula:"
  tolerance    | "\ntolerance:"
  measurement  | "\nx ="
  accuracy     | "\naccuracy: x ±"
  test_point   | "\npoint:"
  variable     | "x"
  digit        | "9"
  point        | "."
  exponent     | "e"
  huge         | "9223372036854775807"
  minus        | "-"
  over         | "/"
  power        | "^"
  root         | "sqrt("
  close        | ")"
  to           | " to "
  margin       | "±"
  percent      | "%"
  ppm          | "ppm"
  of           | " of "
  plus         | "+"
  comment      | "#"
}

test "any text is read, or is refused with its place" (fragments: List<Fragment>) {
  rest = fragments.map(fragment => fragment.text).join("")
  outcome =
    complaint(each("x = 1\ntolerance: 1\nformula: ", "formula: x\nx = 1\ntolerance: ") + rest)
  expect outcome == "accepted" or outcome.starts_with("line ")
}
