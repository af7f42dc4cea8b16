// What comes after +/-: a sum of terms, such as 50 ppm + 0.1% + 0.002.
import scan { Scanner }
import ./exact { Exact, one }
import ./notation { eat_word, read_name, read_number, token_start }
import ./range { Range }

pub data Margin {
  fixed: Exact = Exact.zero(),  // the sum of the plain numbers
  ppm: Exact = Exact.zero(),    // the sum of the shares that have no "of", in parts per million
}

// A term such as 0.1% of ref. It's kept apart, since it has to wait for that measurement.
pub data NamedShare { ppm: Exact, name: Text }

const ppm_in_percent = 10_000
const ppm_in_whole = 1_000_000

// Whether the margin is exactly this amount, when its shares are of this size. Both are values.
pub spec fn Margin.comes_to(self, amount: Int, size: Int) -> Bool {
  (amount - @fixed.value()) * one() * 1_000_000 == @ppm.value() * size
}

// The margin when its shares are of this size, or none if that has too many decimal places.
pub fn Margin.amount(self, size: Exact) -> Exact? {
  claim if result is some(amount) { @comes_to(amount.value(), size.value()) }

  @fixed.add(try @ppm.parts_of(size, ppm_in_whole))
}

// Twice the share's value, counted in millionths and times `one()`, so that nothing is divided.
pub spec fn NamedShare.scaled_value(self, range: Range) -> Int {
  @ppm.value() * (range.low.value() + range.high.value()).abs()
}

// The share of the range's middle, or none if that has too many decimal places.
pub fn NamedShare.amount(self, range: Range) -> Exact? {
  claim if result is some(amount) { amount.value() * one() * 2_000_000 == @scaled_value(range) }

  // The halving comes last, since the middle itself may need one more place than there is.
  @ppm.parts_of(range.low.add(range.high).abs(), 2 * ppm_in_whole)
}

pub fn eat_plus_or_minus(edit input: Scanner) -> Bool {
  input.eat_token("+/-") or input.eat_token("±")
}

// Reads the margin of a measurement or an accuracy.
pub fn read_margin(edit input: Scanner) -> Margin {
  var margin = Margin {}
  loop {
    term = read_term(edit input)
    after_term = token_start(edit input)
    if term is :share(_) and eat_word(edit input, "of") {
      fail input.error_at(after_term, "only a tolerance can have a share of a measurement")
    }

    margin.add(term)
    if not input.eat_token("+") { return margin }
  }
}

const share_of_zero =
  `this is a share of zero, so it adds nothing: give it its own "of NAME", as in 0.1% of ref`

// Reads the margin around a tolerance's middle, and its shares of measurements. Any other share is
// of that middle, so it's a mistake if the middle is zero.
pub fn read_tolerance_margin(edit input: Scanner, middle: Exact) -> (Margin, List<NamedShare>) {
  var margin = Margin {}, shares = List<NamedShare>(), first_share_of_middle: Size? = none
  loop {
    start = token_start(edit input)
    term = read_term(edit input)
    if term is :share(ppm) and eat_word(edit input, "of") {
      name = read_name(edit input) else fail input.error("expected a measurement's name")
      shares.push(NamedShare { ppm, name })
    } else {
      margin.add(term)
      if term is :share(_) and first_share_of_middle is none { first_share_of_middle = start }
    }

    if not input.eat_token("+") { break }
  }

  // If there's more on the line, that's the mistake to name, since it may be a misspelt "of".
  is_whole_line = input.skip_to_token() is none
  if is_whole_line and middle == Exact.zero() and first_share_of_middle is some(start) {
    fail input.error_at(start, share_of_zero)
  }

  (margin, shares)
}

// A number and its unit, without any "of NAME" after them.
type Term = fixed(Exact) | share(ppm: Exact)

fn read_term(edit input: Scanner) -> Term {
  number = read_number(edit input)
  if input.eat_token("%") { return :share(number.times(ppm_in_percent)) }
  if eat_word(edit input, "ppm") { :share(number) } else { :fixed(number) }
}

fn Margin.add(edit self, term: Term) {
  match term {
    :fixed(number) => @fixed = @fixed.add(number)
    :share(ppm) => @ppm = @ppm.add(ppm)
  }
}
