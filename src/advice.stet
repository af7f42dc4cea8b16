// Picks the measurement that's most worth taking again. This is an estimate, and has no part in the
// bounds or the verdict.
import ./calibration { Calibration }
import ./exact { Exact }
import ./rounding { BadPair, has_refused_a_pair }
import ./samples { checked_sample }
import ./search { Bounds }
import ./width { Width, most_blur }

// `gain` is the share of the result's range that would go if the measurement were known exactly.
pub data Advice { name: Text, gain: F64 }

// The percentage that's shown.
pub fn Advice.percent(self) -> F64 { (100.0 * @gain).round() }

// There's no advice if no measurement narrows the result. Unless it `is_sure`, either is a guess.
pub data Retake { advice: Advice?, is_sure: Bool }

// How far from the truth a sure gain may be, which is one percentage point.
const max_error = 0.01

const smallest_float = 5e-324

// Gains are a tie if rounding could account for their difference, which is taken to be at least
// this much, and at most `most_blur`.
const least_noise = 1e-9

// How many steps of the formula all of the searches together may spend on splits. What a
// search leaves may go on confirming it.
const default_work = 8_000_000

pub fn worth_retaking(
  calibration: Calibration,
  bounds: Bounds,
  work: Size = default_work,
) -> Retake {
  claim if succeeds { checked_sample never failed }
  claim if has_refused_a_pair() { fails BadPair }

  // Every gain depends on the whole width, so that gets a quarter of the work.
  whole = Width.of(calibration, bounds, work / 4)

  // A width that's below every float may be just the rounding of the last decimal places.
  if whole.rough() == 0.0 {
    return Retake { advice: none, is_sure: whole.is_surely_within(Exact.of_float(smallest_float)) }
  }

  candidates = measure_candidates(calibration, whole, work / 4 * 3)
  chosen = choose(candidates, whole)
  Retake { advice: chosen?.advice, is_sure: is_confirmed(chosen, candidates, whole) }
}

// A measurement that could be retaken, and the width that would remain.
type Candidate { advice: Advice, remaining: Width }

// Pins each measurement that has a range in turn, with an equal share of the work.
fn measure_candidates(calibration: Calibration, whole: Width, work: Size) -> List<Candidate> {
  claim if succeeds { checked_sample never failed }

  measurements = calibration.measurements
  positions = List.filled_by(measurements.size, index => index)
  ranged = positions.filter(index => measurements[index].range.can_narrow())

  var candidates = List<Candidate>()
  for index in ranged {
    remaining = whole.with_pinned(index, work / ranged.size)
    gain = 1.0 - (remaining.exact().share_of(whole.exact()) else F64.max_value())
    advice = Advice { name: measurements[index].name, gain }
    candidates.push(Candidate { advice, remaining })
  }

  candidates
}

// The first whose gain ties with the largest, of those that are more than noise.
fn choose(candidates: [Candidate], whole: Width) -> read Candidate? {
  var blur = whole.blur
  for candidate in candidates { blur = max(blur, candidate.remaining.blur) }
  noise = (blur / whole.rough()).clamp(least_noise, most_blur)

  most = with_most_gain(candidates).advice.gain
  candidates.first_where(each => each.advice.gain > noise and each.advice.gain + noise >= most)
}

fn with_most_gain(candidates: [Candidate]) -> read Candidate {
  candidates.max_by(candidate => candidate.advice.gain)
    else panic("only a measurement can give the result a width")
}

// Whether the choice, even of nothing, is right to within `max_error`. A width can only be too
// small, so a gain is more than it seems only if the whole is wider, and less only if what remains
// is.
fn is_confirmed(choice: read Candidate?, candidates: [Candidate], whole: Width) -> Bool {
  top = with_most_gain(candidates)
  chosen = choice else return whole.surely_loses_at_most(max_error, top.remaining)

  // Its true gain has to be near the percentage that's shown, and not far below any other's.
  shown = chosen.advice.percent() / 100.0
  least_gain = max(shown, top.advice.gain) - max_error
  most_remaining = whole.exact().multiply(Exact.of_float(1.0 - least_gain))
  whole.surely_loses_at_most(shown + max_error, chosen.remaining)
    and chosen.remaining.is_surely_within(most_remaining)
}
