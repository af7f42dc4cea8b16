import ./helpers { calibration_in }

// What x has to be for 1 / x to get each outcome against 0 to 1.
table Reading | range: Str | title: Str {
  good        | "2"        | "PASS"
  bad         | "0.5"      | "FAIL"
  astride     | "0.5 to 2" | "TOO CLOSE TO CALL"
  unsafe      | "-1 to 1"  | "NO VERDICT"
}

fn point(label: Str, formula: Str, x: Str) -> TestPoint {
  TestPoint { label, calibration: calibration_in("formula: {formula}\ntolerance: 0 to 1\nx = {x}") }
}

test "the title is the first of fail, no verdict, too close and pass that any point has" {
  readings = [each(Reading.all), each(Reading.all), each(Reading.all)]
  lines =
    assess_points(readings.map(reading => point(reading.name, "1 / x", reading.range))).report()

  ranked: List<Reading> = [:bad, :unsafe, :astride, :good]
  first = ranked.first_where(reading => readings.has(reading)) else panic("there are three")
  [good, bad, astride, unsafe] =
    Reading.all.map(kind => readings.count(it => it == kind)) else panic("there are four kinds")

  expect lines.starts_with(
    "{first.title}\nPoints:     {good} pass, {bad} fail, {astride} too close to call, {unsafe} no verdict\n"
  )
}

test "a point with no verdict gives its reason, and doesn't stop the others" {
  summary = assess_points([
    point("divisor", "1 / (x -\u{c}2)", "2"),
    point("root", "sqrt(x)", "-1"),
    point("large", "x^2000", "2"),
    point("sound", "x", "0.5"),
  ])

  expect summary.report() == """
    NO VERDICT
    Points:     1 pass, 0 fail, 0 too close to call, 3 no verdict

    Point:      divisor
    NO VERDICT
    Reason:     the divisor (x -\\x0c2) might be zero

    Point:      root
    NO VERDICT
    Reason:     sqrt(x) might be the root of a negative number

    Point:      large
    NO VERDICT
    Reason:     a value in the formula might be too large to hold

    Point:      sound
    PASS
    Result:     0.5 to 0.5
    Tolerance:  0 to 1
    Retake:     nothing, since no one measurement would narrow the result
    Splits:     0

    """
}
