// Takes a calibration to its verdict.
import ./calibration { Calibration }
import ./pieces { defined_pieces, hull }
import ./verdict { Range, Verdict, judge, shortened }

const max_splits = 2000

pub type Assessment {
  pub readonly range: Range,
  pub readonly tolerance: Range,
  pub readonly verdict: Verdict,
}
  // The verdict is about the very range that's shown.
  claim @verdict == judge(@range, @tolerance)

pub fn assess(calibration: Calibration) -> Assessment {
  claim if succeeds { result.tolerance == calibration.tolerance.exact }

  bounds = hull(defined_pieces(calibration.formula, calibration.inputs(), max_splits))
  tolerance = calibration.tolerance.exact
  range = shortened(bounds.to_range(), tolerance)
  Assessment { range, tolerance, verdict: judge(range, tolerance) }
}

pub fn Assessment.report(self) -> Text {
  """
    {@verdict.title}
    Result:     {@range}
    Tolerance:  {@tolerance}

    """
}
