// A calibration as the advice searches it: as it was read, or as if one measurement were known
// exactly. It borrows the calibration, since a copy for each of thousands of measurements is slow.
import ./calibration { Calibration, Given }
import ./exact { Exact }
import ./inputs { Inputs }

pub type WhatIf { pub readonly calibration: read Calibration, pin: Pin? = none }

// A measurement's position, and the exact middle that stands in for its range.
type Pin { index: Size, middle: Given }

pub fn WhatIf.unchanged(calibration: Calibration) -> WhatIf { WhatIf { calibration } }

pub fn WhatIf.pinned(calibration: Calibration, index: Size) -> WhatIf {
  WhatIf { calibration, pin: Pin { index, middle: calibration.measurements[index].range.pinned() } }
}

pub fn WhatIf.range(self, index: Size) -> read Given {
  if @pin is some(pin) and pin.index == index { return pin.middle }
  @calibration.measurements[index].range
}

pub fn WhatIf.ranges(self) -> List<read Given> {
  List.filled_by(@calibration.measurements.size, index => @range(index))
}

pub fn WhatIf.inputs(self) -> Inputs {
  List.filled_by(@calibration.measurements.size, index => @range(index).floats)
}

// The values without floats, and with a typed end or middle in place of a float beside it.
pub fn WhatIf.as_typed(self, values: [F64]) -> List<Exact> {
  List.filled_by(values.size, i => @range(i).exact.nearest(Exact.of_float(values[i])))
}
