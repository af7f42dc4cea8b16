// Reads a formula. From the loosest to the tightest, its operators are + and -, then * and /, then
// a sign, and then ^.
import scan { Scanner }
import ./exact { Exact }
import ./formula { Formula, Number, Operand }
import ./interval { Exponent }

// A formula's tree is walked by recursion, and this keeps its depth within the stack.
pub const max_formula_size = 10_000

const digits = ascii_set("0123456789")
const mantissa_bytes = ascii_set("0123456789.")
const name_bytes = ascii_set_where(byte => byte is 'a'..='z' | 'A'..='Z' | '0'..='9' | '_')
const other_bytes = ascii_set_where(byte => not name_bytes.has(byte))

// Each measurement's position, by its name.
pub type Names = Map<Text, Size>

// Reads the rest of the input.
pub fn read_formula(edit input: Scanner, names: Names) -> Formula {
  start = token_start(edit input)
  if input.rest.trim_end().size > max_formula_size {
    fail input.error("a formula can't be longer than {max_formula_size} characters")
  }

  formula = read_sum(edit input, names) catch TooDeep(_) {
    fail input.error_at(start, "the formula is nested too deeply")
  }

  if input.skip_to_token() is not none { fail input.error("expected an operator") }
  formula
}

// Fails unless the rest of the input would be a formula if all of its names were measurements.
pub fn check_formula(start: Scanner) {
  var input = copy start, names: Names = Map()
  for word in start.rest.split_in(other_bytes) { names[word] = 0 }
  _ = read_formula(edit input, names)
}

// Skips to the next token, and returns its offset.
pub fn token_start(edit input: Scanner) -> Size {
  _ = input.skip_to_token()
  input.offset()
}

pub fn read_name(edit input: Scanner) -> Text? {
  if (try input.skip_to_token()).is_digit() { return none }
  name = input.eat_while(name_bytes)
  if name.is_empty() { none } else { name }
}

// Takes the word if it's next, and isn't just the start of a longer one.
pub fn eat_word(edit input: Scanner, word: Str) -> Bool { input.eat_keyword(word, name_bytes) }

// Reads a number that has no sign.
pub fn read_number(edit input: Scanner) -> Exact {
  start = token_start(edit input)
  input.skip_while(mantissa_bytes)
  if input.eat("e") or input.eat("E") {
    _ = input.eat("-") or input.eat("+")
    input.skip_while(digits)
  }

  Exact.parse(input.text_since(start)) catch problem { fail input.error_at(start, problem.message) }
}

fn read_sum(edit input: Scanner, names: Names) -> Formula {
  var sum = read_product(edit input, names)
  loop {
    if input.eat_token("+") {
      sum = :add(sum, read_product(edit input, names))
    } else if input.eat_token("-") {
      sum = :subtract(sum, read_product(edit input, names))
    } else {
      return sum
    }
  }
}

fn read_product(edit input: Scanner, names: Names) -> Formula {
  var product = read_signed(edit input, names)
  loop {
    if input.eat_token("*") {
      product = :multiply(product, read_signed(edit input, names))
    } else if input.eat_token("/") {
      start = token_start(edit input)
      divisor = read_signed(edit input, names)
      product = :divide(product, Operand { formula: divisor, text: input.text_since(start).trim() })
    } else {
      return product
    }
  }
}

fn read_signed(edit input: Scanner, names: Names) -> Formula {
  max_depth 200

  if input.eat_token("-") { return :negate(read_signed(edit input, names)) }
  if input.eat_token("+") { return read_signed(edit input, names) }
  base = read_term(edit input, names)
  if input.eat_token("^") { :power(base, read_exponent(edit input)) } else { base }
}

fn read_exponent(edit input: Scanner) -> Exponent {
  start = token_start(edit input)
  number = input.eat_while(mantissa_bytes).to_int()
  if number is some(whole) and whole >= 1 { return whole }
  fail input.error_at(start, "expected a whole number, 1 or more, after ^")
}

fn read_term(edit input: Scanner, names: Names) -> Formula {
  if input.eat_token("(") { return read_to_parenthesis(edit input, names).formula }
  if input.skip_to_token() is some(byte) and mantissa_bytes.has(byte) {
    number = Number.new(read_number(edit input))
    return :number(number else panic("a number that was read is within the floats"))
  }

  start = input.offset()
  name = read_name(edit input) else fail input.error("expected a number, a name or (")
  if not input.eat_token("(") {
    index = names.get(name) else fail input.error_at(start, "no measurement is named {name}")
    return :measurement(index)
  }

  match name {
    "sqrt" => :square_root(read_to_parenthesis(edit input, names))
    "abs" => :abs(read_to_parenthesis(edit input, names).formula)
    else => fail input.error_at(start, "the only functions are sqrt and abs")
  }
}

fn read_to_parenthesis(edit input: Scanner, names: Names) -> Operand {
  start = token_start(edit input)
  formula = read_sum(edit input, names)
  text: Text = input.text_since(start).trim()
  if not input.eat_token(")") { fail input.error("expected an operator or )") }
  Operand { formula, text }
}
