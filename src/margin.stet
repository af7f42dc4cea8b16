// What comes after +/-: a sum of terms, such as 50 ppm + 0.1% + 0.002.
import scan { Scanner }
import ./exact { Exact, one }
import ./notation { eat_word, read_name, read_number, token_start }
import ./verdict { Range }

pub data Margin {
  fixed: Exact = Exact.zero(),  // the sum of the plain numbers
  ppm: Exact = Exact.zero(),    // the sum of the shares that have no "of", in parts per million
  first_share: Size? = none,    // where the first of those starts in its line
}

// A term such as 0.1% of ref. It's kept apart, since it has to wait for that measurement.
pub data NamedShare { ppm: Exact, name: Text }

const ppm_in_percent = 10_000
const ppm_in_whole = 1_000_000

// Whether the margin is exactly this amount, when its shares are of this size. Both are values.
pub spec fn Margin.comes_to(self, amount: Int, size: Int) -> Bool {
  (amount - @fixed.value()) * one() * 1_000_000 == @ppm.value() * size
}

// The margin when its shares are of this size, or none if that has too many decimal places.
pub fn Margin.amount(self, size: Exact) -> Exact? {
  claim if result is some(amount) { @comes_to(amount.value(), size.value()) }

  @fixed.add(try @ppm.parts_of(size, ppm_in_whole))
}

// Twice the share's value, counted in millionths and times `one()`, so that nothing is divided.
pub spec fn NamedShare.scaled_value(self, range: Range) -> Int {
  @ppm.value() * (range.low.value() + range.high.value()).abs()
}

// The share of the range's middle, or none if that has too many decimal places.
pub fn NamedShare.amount(self, range: Range) -> Exact? {
  claim if result is some(amount) { amount.value() * one() * 2_000_000 == @scaled_value(range) }

  // The halving comes last, since the middle itself may need one more place than there is.
  @ppm.parts_of(range.low.add(range.high).abs(), 2 * ppm_in_whole)
}

pub fn eat_plus_or_minus(edit input: Scanner) -> Bool {
  input.eat_token("+/-") or input.eat_token("±")
}

pub fn read_margin(edit input: Scanner, is_tolerance: Bool) -> (Margin, List<NamedShare>) {
  var margin = Margin {}, shares = List<NamedShare>()
  loop {
    start = token_start(edit input)
    number = read_number(edit input)
    if read_unit(edit input) is some(ppm_each) {
      ppm = number.times(ppm_each)
      match read_of(edit input, is_tolerance) {
        some(name) => shares.push(NamedShare { ppm, name })
        none => {
          margin.ppm = margin.ppm.add(ppm)
          margin.first_share = margin.first_share else start
        }
      }
    } else {
      margin.fixed = margin.fixed.add(number)
    }

    if not input.eat_token("+") { return (margin, shares) }
  }
}

// Reads % or ppm, and returns how many parts per million that is.
fn read_unit(edit input: Scanner) -> Int? {
  if input.eat_token("%") { ppm_in_percent } else if eat_word(edit input, "ppm") { 1 } else { none }
}

// Reads "of NAME" if that's next, and returns the name.
fn read_of(edit input: Scanner, is_tolerance: Bool) -> Text? {
  start = token_start(edit input)
  if not eat_word(edit input, "of") { return none }
  if not is_tolerance {
    fail input.error_at(start, "only a tolerance can have a share of a measurement")
  }

  read_name(edit input) else fail input.error("expected a measurement's name")
}
