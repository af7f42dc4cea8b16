import ./helpers { calibration_in, complaint }

test "later stages get the same calibration with or without the unused lines" (used: [Bool; 8]) {
  var formula = "0", all_lines = "", used_lines = ""
  for index, is_used in used {
    line = "m{index} = {index} to 9\n"
    all_lines.add(line)
    if is_used {
      formula = "m{index} - {formula}"
      used_lines.add(line)
    }
  }

  padded = calibration_in("formula: {formula}\ntolerance: 0\n{all_lines}")
  bare = calibration_in("formula: {formula}\ntolerance: 0\n{used_lines}")
  expect padded.formula == bare.formula and padded.measurements == bare.measurements
}

test "a measurement that only the tolerance uses is neither split nor listed" {
  calibration = calibration_in("formula: x\ntolerance: 0 +/- 1% of span\nspan = 1\nroom = 2\nx = 3")
  expect calibration.measurements.map(measurement => measurement.name) == ["x"]
  expect calibration.unused_names == ["room"]
}

test "a mistake in a file with points has its line, and the point that lacks something" {
  top = "formula: x\ntolerance: 1\nx = 1\n"
  expect complaint(top + "point:  # none") == "line 4, column 7: expected the point's label"
  expect complaint(top + "point: a\npoint: b\npoint:a ")
    == `line 6, column 1: there's already a point "a"`
  expect complaint("point: a\nformula: 1") == "line 2, column 1: a formula can't be inside a point"
  expect complaint("point: a") == "there's no formula: line"
  expect complaint("formula: x y\npoint: a") == "line 1, column 12: expected an operator"
  expect complaint(top + "point: a\nx = 1\nx = 1") == "line 6, column 1: x is already given"
  expect complaint(top + "point: a\ntolerance: 1\ntolerance: 1")
    == "line 6, column 1: there's already a tolerance"
  expect complaint(top + "point: a\naccuracy: x ± 1\naccuracy: x ± 1")
    == "line 6, column 1: there's already an accuracy for x"
  expect complaint("formula: 1\ntolerance: 2 to 1\npoint: a\ntolerance: 1")
    == "line 2, column 12: the low value is above the high one"

  expect complaint("formula: 1\npoint: a\ntolerance: 1\npoint: b")
    == `there's no tolerance: line (for the point "b" on line 4)`
  expect complaint(top + "accuracy: y ± 1\npoint: a\nx = 1\ny = 1\npoint: b")
    == `line 4: no measurement is named y (for the point "b" on line 8)`
  expect complaint(top + "point: a\nx = 1\ny = 1\npoint: b\naccuracy: y ± 1")
    == `line 8: no measurement is named y (for the point "b" on line 7)`
  expect complaint(top + "point: a\nx = 1\ny = 1\npoint: b\ntolerance: 0 ± 1% of y")
    == `line 8: no measurement is named y (for the point "b" on line 7)`
}

fn alone(label: Str, lines: Str) -> TestPoint {
  TestPoint { label, calibration: calibration_in("formula: point + accuracy\n{lines}") }
}

test "a point's own lines replace the shared ones, for that point alone" {
  plan = parse("""
    formula: point + accuracy
    tolerance: 0 +/- 1% of span
    accuracy: point +/- 1
    point = 10
    span = 100
    point :\u{a0}µ: x = 1\t# a comment
    accuracy = 1
    point = 20
    tolerance: 5
    point: second
    accuracy: point +/- 2
    accuracy = 2
    span = 200
    point: third
    accuracy = 3
    """)

  expect plan.points == [
    alone("µ: x = 1", "tolerance: 5\npoint = 19 to 21\nspan = 100\naccuracy = 1"),
    alone("second", "tolerance: -2 to 2\npoint = 8 to 12\naccuracy = 2"),
    alone("third", "tolerance: -1 to 1\npoint = 9 to 11\naccuracy = 3"),
  ]
}

// What a point may have, below a formula of x, a tolerance of span, and readings of those and room.
table OwnLine   | text: Str           | fills_it_in: Bool {
  nothing       | ""                  | false
  comment       | "# x = 2"           | false
  tolerance     | "tolerance: 2"      | true
  reading       | "x = 2"             | true
  same_reading  | "x = 1"             | true
  accuracy      | "accuracy: x ± 1"   | true
  span          | "span = 2"          | true
  span_accuracy | "accuracy: span ±1" | true
  room          | "room = 2"          | false
  room_accuracy | "accuracy: room ±1" | false
  misspelt      | "X = 2"             | false
}

test "a file is accepted exactly when each point has a line of its own that counts" (
  points: [List<OwnLine>; 2],
) {
  var file = "formula: x\ntolerance: 0 ± 1% of span\nx = 1\nspan = 1\nroom = 1\naccuracy: x ± 2\n"
  var unfilled = List<Text>()
  for number, drawn in points {
    // A point may give each thing only once.
    own = OwnLine.all.filter(line => {
      drawn.has(line) and not (line == :same_reading and drawn.has(:reading))
    })

    if not own.any(line => line.fills_it_in) {
      unfilled.push("line {file.count("\n") + 1}: the point \"p{number}\" needs its own")
    }

    file.add("point: p{number}\n")
    for line in own { file.add("{line.text}\n") }
  }

  expect complaint(file).starts_with(unfilled.first() else "accepted")
}
