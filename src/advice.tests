import ./helpers { calibration_in }
import ./search { tighten }

fn retake_for(file: Str, work: Size = default_work) -> Retake {
  read = calibration_in(file)

  // The advice has to be right however loose the bounds are.
  bounds = tighten(read.formula, read.inputs(), read.tolerance.floats, work: 0)
  worth_retaking(read, bounds, work)
}

fn advice_for(file: Str, work: Size = default_work) -> Advice? { retake_for(file, work).advice }

fn advice(formula: Str, x: Str, y: Str) -> Text {
  chosen = advice_for("formula: {formula}\ntolerance: 1e9\nx = {x}\ny = {y}") else return "none"
  "{chosen.name} {chosen.gain.to_fixed(2)}"
}

test "the measurement that matters most is named, and not the widest" {
  expect advice("x + y", "0 to 3", "0 to 1") == "x 0.75"
  expect advice("x + 9 * y", "0 to 3", "0 to 1") == "y 0.75"
}

test "a measurement that cancels out, or isn't used, isn't named" {
  expect advice("x + y - x", "0 to 100", "0 to 1") == "y 1.00"
  expect advice("y", "0 to 100", "0 to 1") == "y 1.00"
}

test "measurements that aren't used don't take the work from those that are" {
  var file = "formula: 100 * x * (x - 1) * (x + 1) + y\ntolerance: 1e9\nx = -1 to 1\ny = 0 to 1\n"
  for number in 0..1000 { file.add("spare{number} = 1\n") }
  expect advice_for(file, work: 10_000)?.name == "x"
}

test "an effect that peaks inside a range is seen" {
  expect advice("100 * x * (x - 1) * (x + 1) + y", "-1 to 1", "0 to 1") == "x 0.99"
}

test "a tie goes to the first measurement" {
  expect advice("y + x", "0.1 to 0.3", "0.7 to 0.9") == "x 0.50"
  expect advice("x * y", "0 +/- 1", "0 +/- 1") == "x 1.00"
}

test "nothing is named if nothing would help" {
  expect advice("x / y", "0.1", "0.3") == "none"
  expect advice("0 * x", "0 to 1", "0 to 1") == "none"
}

test "rounding doesn't pass for a gain" {
  expect advice("x / 3 * 3 - x", "1 to 3", "0") == "none"
  expect advice("x / 3 * 3 - x", "0.1 +/- 1e-20", "0") == "none"
}

test "a measurement is named even if its whole range is between two floats" {
  // These are optical frequencies in hertz, where floats are 0.0625 apart.
  expect advice("x - y", "429228004229873.15 +/- 0.02", "429228004229873 +/- 0.001") == "x 0.95"
  expect advice("abs(x - y)", "0.1 +/- 1e-20", "0.1 +/- 2e-20") == "y 0.67"
}

type Digit = Int where 1 <= it <= 9
type Fineness = Int where 10 <= it <= 30
data Reading { tenths: Digit, margin: Digit }

test "each term's gain is its share of the margins, however fine they are" (
  x: Reading,
  y: Reading,
  places: Fineness,
) {
  name = if x.margin >= y.margin { "x" } else { "y" }
  share = F64(max(x.margin, y.margin)) / F64(x.margin + y.margin)
  file = """
    formula: x - y
    tolerance: 1e9
    x = 0.{x.tenths} +/- {x.margin}e-{places}
    y = 0.{y.tenths} +/- {y.margin}e-{places}
    """

  expect advice_for(file) is some(chosen)
    and chosen.name == name
    and chosen.gain.is_near(share, 1e-9)
}

test "rounding doesn't break a tie" {
  formula = each("x - y", "abs(x - y)", "sqrt(abs(x - y))")
  (x, y) =
    each(("1e7", "10000000.0003"), ("10000000.0003", "1e7"), ("1", "1.0003"), ("1.0003", "1"))
  expect advice(formula, "{x} +/- 0.001", "{y} +/- 0.001").starts_with("x ")
}

test "a near tie isn't a tie" {
  expect advice("x / y", "1 +/- 0.1%", "1 +/- 0.1%") == "y 0.50"
}

test "nothing is named if the others can still reach both extremes, but a small gain is" {
  expect advice("abs(abs(x) - abs(y))", "0 +/- 0.3", "0 +/- 0.3") == "none"
  expect advice("abs(abs(x) - abs(y))", "0 +/- 0.3", "0 +/- 0.300001") == "y 0.00"
}

test "when the work runs out, there's still an estimate" {
  file = "formula: abs(x - y) / y\ntolerance: 1\nx = 9.998 +/- 0.003\ny = 10 +/- 0.005"
  expect advice_for(file, work: 0) is some(chosen) and 0.0 < chosen.gain <= 1.0
}

fn is_sure(formula: Str, x: Str = "0 to 1", y: Str = "0 to 1", work: Size = 400_000) -> Bool {
  retake_for("formula: {formula}\ntolerance: 1e9\nx = {x}\ny = {y}", work).is_sure
}

test "advice is sure once its search is complete, and not before" {
  formula = "x + 2 / (1 + 1e6 * (x - 0.1)^2) + 1.5 * y"
  expect is_sure(formula) and not is_sure(formula, work: 0)
}

test "advice isn't sure if the search for what would remain was cut short" {
  // The whole range has its ends at corners. The peak in y only counts once x is at its middle.
  formula = "x * (20 + y) + (1 - x^2) / (1 + 1e6 * (y - 0.1)^2)"
  expect is_sure(formula, x: "-1 to 1") and not is_sure(formula, x: "-1 to 1", work: 0)
}

test "a peak that was missed leaves doubt only if it moves the gain by over a point" {
  // The search misses the peak, and gives x 67%. The truth is 67.2%, and then 68.3%.
  formula = "(1 + 1e-20 * (2 * x + y + HEIGHT / (1 + 1e6 * (x - 0.1)^2))) - 1"
  expect is_sure(formula.replace("HEIGHT", "1.85"), work: default_work)
  expect not is_sure(formula.replace("HEIGHT", "1.95"), work: default_work)
}

test "it isn't sure that nothing would help, if it may have missed a peak" {
  spike = "(1 - 1000 * abs(x - 0.1) + abs(1 - 1000 * abs(x - 0.1)))"
  beside = each("0", "abs(abs(x - 0.5) - abs(y - 0.5))")
  file = "formula: (1 + 1e-20 * ({spike} + {beside})) - 1\ntolerance: 1\nx = 0 to 1\ny = 0 to 1"
  expect retake_for(file, work: 400_000) == Retake { advice: none, is_sure: false }
}

test "it can be sure that nothing would help" {
  expect is_sure("abs(abs(x) - abs(y))", "0 +/- 0.3", "0 +/- 0.3")
  expect is_sure(each("0 * x", "x - x", "(x + 2) - x"))
}

test "exact measurements leave no doubt, whatever the formula and the work" {
  formula = each("sqrt(abs(x - y))", "(1 + 1e-20 * x * y) - 1", "x / 3 * 3 - y")
  expect is_sure(formula, "0.1", "0.1", work: 0)
}

test "floats that are too coarse don't leave doubt by themselves" {
  expect is_sure("x - y", "429228004229873.15 +/- 0.02", "429228004229873 +/- 0.001")
  expect is_sure("(1 + 1e-20 * (x * (1 - x) + y)) - 1")
}

// Two gauges' expansions, whose ratio is 1 to more digits than a float has.
fn advice_on_expansion(a: Str, b: Str, t: Str) -> Text {
  formula = "abs((1 + a * (t - 20)) / (1 + b * (t - 20)) - 1)"
  chosen =
    advice_for("formula: {formula}\ntolerance: 1\na = {a}\nb = {b}\nt = {t}") else return "none"
  "{chosen.name} {chosen.gain.to_fixed(2)}"
}

// The gains were worked out in fractions. Floats alone gave a 0.77, b 1.00 and none.
test "a change that's too fine for the floats inside the formula is still seen" {
  expect advice_on_expansion(
    "1.150000115e-5 +/- 9.2e-12",
    "1.149999655e-5 +/- 4.6e-12",
    "20.00001 +/- 8e-6",
  ) == "a 0.50"
  expect advice_on_expansion(
    "1.149999999195e-5 +/- 5.75e-15",
    "1.14999999425e-5 +/- 5.75e-14",
    "19.999999998 +/- 1.8e-8",
  ) == "t 0.90"
  expect advice_on_expansion(
    "1.15000000092e-5 +/- 8.05e-15",
    "1.149999999977e-5 +/- 9.2e-16",
    "19.999999988 +/- 6e-9",
  ) == "a 0.59"
}

// The rest checks the advice against a model, on formulas whose true range is easy to work out.
// Each is a function of a ratio that only rises or only falls as any one measurement moves, so the
// ratio's extremes are at corners. Which corners depends on the other measurements.
type Small = Int where -4 <= it <= 4
type Shape = plain | size | root | square | arch
data Drawn { shape: Shape, terms: [Small; 7], tilt: Small, ranges: [(Small, Small); 3] }

const names: List<Text> = ["x", "y", "z"]

fn Drawn.file(self) -> Text {
  [a, b, c, d, e, f, g] = @terms
  top = "({a} + {b} * x + {c} * y + {d} * z + {e} * x * y + {f} * x * z + {g} * y * z)"
  bottom = "(40 + {@tilt} * (x - y))"
  formula = match @shape {
    :plain => "{top} / {bottom}"
    :size => "abs({top}) / {bottom}"
    :root => "sqrt(abs({top} / {bottom}))"
    :square => "{top} * {top} / {bottom}^2"
    :arch => "{top} / {bottom} * (0.2 - {top} / {bottom})"
  }

  var file = "formula: {formula}\ntolerance: 1e9\n"
  for index, (one, other) in @ranges {
    file.add("{names[index]} = {min(one, other)} to {max(one, other)}\n")
  }

  file
}

fn Drawn.true_width(self, ends: [[F64; 2]]) -> F64 {
  [a, b, c, d, e, f, g] = @terms.map(term => F64(term)) else panic("there are seven")
  ratios = ends[0]
    .flat_map(x => ends[1].flat_map(y => ends[2].map(z => {
      (a + b * x + c * y + d * z + e * x * y + f * x * z + g * y * z)
        / (40.0 + F64(@tilt) * (x - y))
    })))
    .sorted()

  // Every shape has its extremes at the ratio's own, or where it turns, which is at 0 or 0.1.
  (low, high) = (ratios[0], ratios[7])
  results = [low, high, F64(0).clamp(low, high), F64(0.1).clamp(low, high)]
    .map(ratio => match @shape {
      :plain => ratio
      :size => ratio.abs()
      :root => ratio.abs().sqrt()
      :square => ratio * ratio
      :arch => ratio * (0.2 - ratio)
    })
    .sorted()

  results[3] - results[0]
}

// The share of the width that goes when each measurement is known exactly.
fn Drawn.true_gains(self) -> List<F64> {
  ends = @ranges.map(((one, other)) => [F64(one), F64(other)])
  whole = @true_width(ends)
  List.filled_by(3, index => {
    var pinned = copy ends
    pinned[index] = [(ends[index][0] + ends[index][1]) / 2.0; 2]
    if whole == 0.0 { 0.0 } else { 1.0 - @true_width(pinned) / whole }
  })
}

test "the advice is the first measurement that really narrows the result most" (drawn: Drawn) {
  set_time_limit(120s)
  gains = drawn.true_gains()
  most = gains.max() else panic("there are three")
  retake = retake_for(drawn.file())
  advised = retake.advice
  expect retake.is_sure or drawn.shape is :square | :arch or most < 1e-9
  expect (advised is none) == (most < 1e-9)
  if advised is some(chosen) {
    expect names.find(chosen.name) == gains.find_where(gain => gain > most - 1e-9)

    // Rounding to a whole percentage can add half a point more.
    expect chosen.gain.is_near(most, 0.005)
  }
}

type LittleWork = Int where 0 <= it <= 20_000

test "advice that's sure is right to one point, however little work there is" (
  drawn: Drawn,
  work: LittleWork,
) {
  retake = retake_for(drawn.file(), work)
  if not retake.is_sure { return }

  gains = drawn.true_gains()
  var gain = 0.0
  if retake.advice is some(chosen) {
    gain = gains[names.find(chosen.name) else panic("it's one of the three")]
    expect chosen.percent().is_near(100.0 * gain, 1.0)
  }

  expect gains.all(other => other <= gain + 0.01)
}
