// Reads the sides of an equation, such as `kappa * (d2T/dx2 + d2T/dy2)`.
import big { Integer }
import scan { Scanner }
import system
import ./fraction { Fraction }
import ./linear { AlgebraError, Derivative, Sum, max_digits }
import ./operands { Addends, Operand }
import ./stencil { Count }
import ./whole_sums { KnownSums }

const digits = ascii_set("0123456789")
const spaces = ascii_set(" \t")
pub const name_characters = ascii_set_where(c => c is 'a'..='z' | 'A'..='Z' | '0'..='9' | '_')

// Time is written like an axis in a derivative, but has no grid.
pub const time = "t"

// The names that have been declared so far. `parameters` holds what each one stands for, and
// `sums` what their factors, the spacings' and the current statement's refer to.
pub data Scope {
  axes: List<Text> = [],
  fields: List<Text> = [],
  parameters: Map<Text, Operand> = Map(),
  sums: KnownSums = KnownSums(),
}

pub data ParsedDerivative { in_space: Derivative, time_order: Size }

// No sum may hold a derivative in time. What to tell the user depends on the statement, so that's
// left to the caller. `start` is the derivative's offset.
pub data TimeInSum { start: Size }

pub fn Scope.undifferentiated(self, field: Str) -> Derivative {
  Derivative { field, orders: List.filled(@axes.size, Size(0)) }
}

// Skips blanks and comments, and returns the offset of what follows, for use in an error.
pub fn token_start(edit input: Scanner) -> Size {
  _ = input.skip_to_token()
  input.offset()
}

pub fn read_name(edit input: Scanner, expected: Str) -> Text {
  if input.skip_to_token() is some(first) and first.is_letter() {
    return input.eat_while(name_characters)
  }

  fail input.error("expected {expected}")
}

pub fn read_count(edit input: Scanner, expected: Str) -> Count {
  start = token_start(edit input)
  written = input.eat_while(digits)
  if written.trim_chars("0").is_empty() or input.rest.starts_with(".") {
    fail input.error_at(start, "expected {expected}, as a whole number above 0")
  }

  if written.to_int() is some(number) and Count.of(number) is some(count) { return count }
  fail input.error_at(start, "this number is too large")
}

// An i16 is far more than the statements' doubles can take.
fn read_exponent(edit input: Scanner) -> i16 {
  start = input.offset()
  _ = input.eat("-") or input.eat("+")
  if input.eat_while(digits).is_empty() or input.rest.starts_with(".") {
    fail input.error_at(start, "expected a whole number as the exponent")
  }

  if input.text_since(start).to_int() is some(number) and i16.of(number) is some(exponent) {
    return exponent
  }

  fail input.error_at(start, "this exponent is too large")
}

// The number that's `written` times 10^exponent.
fn decimal(written: Str, exponent: Int) -> Sum {
  last = written.bytes.find_last_where(digit => digit != '0') else return Sum.zero()
  figures = written[..last + 1].trim_chars("0")
  shift = exponent + (written.size - 1 - last)

  // Reducing a long decimal is slow. It only cancels 2s or only 5s, which can't save one this long.
  if max(figures.size, shift.abs()) > 4 * max_digits { fail AlgebraError.huge_number }
  number = Integer.parse_decimal(figures, system.no_limit) else panic("they're all digits")
  ten = Integer.from_int(10)
  Sum.number(Fraction(number.mul(ten.pow(max(shift, 0))), ten.pow(max(-shift, 0))))
}

// A decimal such as 2.5e-3 is read exactly.
fn read_number(edit input: Scanner) -> Sum {
  start = input.offset()
  whole: Text = input.eat_while(digits)
  decimals: Text = if input.eat(".") { input.eat_while(digits) } else { "" }
  exponent = if input.eat("e") or input.eat("E") { Int(read_exponent(edit input)) } else { 0 }
  decimal(whole + decimals, exponent - decimals.size) catch e {
    fail input.error_at(start, e.message)
  }
}

// Reads the 2 of `d2`, `d^2`, `dx2` or `dx^2`, and returns 1 if there's none.
fn read_order(edit input: Scanner) -> Count {
  has_order = input.eat("^") or input.peek_byte() is some(next) and next.is_digit()
  if has_order { read_count(edit input, "the derivative's order") } else { 1 }
}

// Reads up to the / of a derivative. If there's none here, it returns none and reads nothing.
fn read_numerator(edit input: Scanner, scope: Scope) -> (Text, Count)? {
  start = token_start(edit input)
  var ahead = input
  if not ahead.eat("d") { return none }
  order = read_order(edit ahead) catch _ { return none }
  ahead.skip_while(spaces)
  field: Text = ahead.eat_while(name_characters)
  word: Text = ahead.text_since(start)
  if not scope.fields.has(field) or not ahead.eat_token("/") or ahead.skip_to_token() != 'd' {
    return none
  }

  if scope.fields.has(word) or scope.parameters.has(word) {
    fail input.error("{word} is both a name and the start of a derivative of {field}: rename one")
  }

  input = ahead
  (field, order)
}

// Whether `word` begins with the whole of this name, and not with a longer one. Only an order and
// the d of another axis may follow it.
fn begins_with_axis(word: Str, name: Str, names: [Text], may_go_on: Bool) -> Bool {
  after = word.strip_prefix(name) else return false
  rest = after[after.skip(0, digits)..]
  next = rest.strip_prefix("d") else return rest.is_empty()
  may_go_on or names.any(other => next.starts_with(other))
}

// Our best guess at the undeclared name in a word such as `theta2` or `thetadx`, for a message.
fn undeclared_axis(word: Str, names: [Text], orders_left: Int) -> Str {
  if orders_left == 1 { return word }
  var end = word.size
  for at in reverse 1..word.size {
    if word[at] == 'd' and names.any(name => begins_with_axis(word[at + 1..], name, names, false)) {
      end = at
    }
  }

  ends_in_order = word[end - 1].to_digit(10) is some(order) and 2 <= order <= orders_left
  guess = word[..if ends_in_order { end - 1 } else { end }]
  if names.has(guess) { word } else { guess }
}

// Reads the name that follows a d below the /, and returns its position in `names`.
fn read_axis(edit input: Scanner, names: [Text], orders_left: Int) -> Size {
  word: Text = input.rest[..input.rest.skip(0, name_characters)]
  name = names.filter(name => word.starts_with(name)).max_by(name => name.size)
    else fail input.error("expected the name of an axis, or t")
  if not begins_with_axis(word, name, names, orders_left > 1) {
    fail input.error("{undeclared_axis(word, names, orders_left)} isn't a declared axis")
  }

  _ = input.eat(name)
  names.find(name) else panic("it came from there")
}

// Reads a derivative such as `du/dt`, `d2u/dx2` or `d^3u/dx^2 dy`, if one comes next.
pub fn read_derivative(edit input: Scanner, scope: Scope) -> ParsedDerivative? {
  start = token_start(edit input)
  (field, order) = try read_numerator(edit input, scope)
  names = scope.axes + [time]
  var orders = List.filled(names.size, Size(0)), total = 0
  while total < order {
    input.skip_while(spaces)
    if not input.eat("d") { break }
    axis = read_axis(edit input, names, order - total)
    part = read_order(edit input)
    orders[axis] += part
    total += part
  }

  if total != order {
    fail input.error_at(start, "this derivative has order {order} above the / and {total} below it")
  }

  time_order = orders.pop() else panic("time is always there")
  ParsedDerivative { in_space: Derivative { field, orders }, time_order }
}

fn read_operand(edit input: Scanner, edit scope: Scope) -> Operand {
  start = token_start(edit input)
  if input.peek_byte() is some(first) and first.is_digit() {
    return operands.plain(read_number(edit input))
  }

  if input.eat("(") {
    inner = read_whole(edit input, edit scope)
    input.expect_token(")")
    return inner
  }

  if read_derivative(edit input, scope) is some(parsed) {
    if parsed.time_order > 0 { fail TimeInSum { start } }
    return operands.plain(Sum.derivative(parsed.in_space))
  }

  name = read_name(edit input, "a number, a name or a derivative")
  if scope.fields.has(name) {
    return operands.plain(Sum.derivative(scope.undifferentiated(name)))
  }

  if scope.parameters.get(name) is some(value) { return value }
  hint = if name.starts_with("d") { ", or a derivative of a declared field" } else { "" }
  fail input.error_at(start, "{name} isn't a declared field or parameter{hint}")
}

fn read_power(edit input: Scanner, edit scope: Scope) -> Operand {
  base = read_operand(edit input, edit scope)
  at = token_start(edit input)
  if not input.eat("^") { return base }
  input.skip_while(spaces)
  exponent = Int(read_exponent(edit input))
  operands.power(base, exponent) catch e { fail input.error_at(at, e.message) }
}

fn read_signed(edit input: Scanner, edit scope: Scope) -> Operand {
  if input.eat_token("-") { return operands.negated(read_power(edit input, edit scope)) }
  _ = input.eat_token("+")
  read_power(edit input, edit scope)
}

fn read_product(edit input: Scanner, edit scope: Scope) -> Operand {
  var product = read_signed(edit input, edit scope)
  loop {
    at = token_start(edit input)
    divides = input.eat("/")
    if not divides and not input.eat("*") { return product }
    operand = read_signed(edit input, edit scope)
    product = operands.times(
      product,
      if divides { operands.inverse(operand) } else { operand },
    ) catch e {
      fail input.error_at(at, e.message)
    }
  }
}

// It goes on over line breaks, for as long as an operator follows.
pub fn read_sum(edit input: Scanner, edit scope: Scope) -> Addends {
  max_depth 1000

  var sum = operands.start_sum(read_product(edit input, edit scope))
  loop {
    at = token_start(edit input)
    subtracts = input.eat("-")
    if not subtracts and not input.eat("+") { return sum }
    operand = read_product(edit input, edit scope)
    operands.add(edit sum, if subtracts { operands.negated(operand) } else { operand }) catch e {
      fail input.error_at(at, e.message)
    }
  }
}

// Reads a sum that's used as one operand.
pub fn read_whole(edit input: Scanner, edit scope: Scope) -> Operand {
  start = token_start(edit input)
  inside = operands.total(read_sum(edit input, edit scope))
  scope.sums.enclose(inside) catch e { fail input.error_at(start, e.message) }
}
