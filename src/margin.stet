// What comes after +/-: a sum of terms, such as 50 ppm + 0.1% + 0.002.
import scan { Scanner }
import ./exact { Exact }
import ./notation { eat_word, read_number }

// The sum of the plain numbers, and the sum of the shares in parts per million.
pub data Margin { fixed: Exact = Exact.zero(), ppm: Exact = Exact.zero() }

const ppm_in_percent = 10_000
const ppm_in_whole = 1_000_000

// The margin when its shares are of this size, or none if that has too many decimal places.
pub fn Margin.amount(self, size: Exact) -> Exact? {
  @fixed.add(try @ppm.parts_of(size, ppm_in_whole))
}

pub fn eat_plus_or_minus(edit input: Scanner) -> Bool {
  input.eat_token("+/-") or input.eat_token("±")
}

pub fn read_margin(edit input: Scanner) -> Margin {
  var margin = Margin {}
  loop {
    number = read_number(edit input)
    if read_unit(edit input) is some(ppm_each) {
      margin.ppm = margin.ppm.add(number.times(ppm_each))
    } else {
      margin.fixed = margin.fixed.add(number)
    }

    if not input.eat_token("+") { return margin }
  }
}

// Reads % or ppm, and returns how many parts per million that is.
fn read_unit(edit input: Scanner) -> Int? {
  if input.eat_token("%") { ppm_in_percent } else if eat_word(edit input, "ppm") { 1 } else { none }
}
